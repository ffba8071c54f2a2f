// Small views that several screens share.
import fields
import icons { Icon }
import extra/data_table
import ../desk
import ./portrait { Portrait }

// Stepping round the color wheel by the golden angle keeps neighboring titles far apart in hue.
pub fn hue_of(id: Int) -> Int { (id.floor_mod(360) * 137 + 90) % 360 }

// The key for a row that has no id and can be removed. By its position alone, the next row would
// take over its button, and so the rest of a double click, which the page drops for a new button.
pub fn row_key(at: Int, rows: Int) -> (Int, Int) { (at, rows) }

pub view RemoveButton(label: Str, on.remove) {
  <button
    type="button"
    class="ghost icon small"
    aria-label={label}
    data-tip={label}
    on.click={on.remove()}
  >
    <Icon name={icons.x}/>
  </button>
}

pub view MadeUpMark() {
  <span class="badge danger">"Made-up votes"</span>
}

// A small round portrait, in the color of the title round it if there is one.
pub view Face(student: Int) {
  <span class="face"><Portrait look={desk.book.vote.student(student).look}/></span>
}

// A table that's any smaller is quicker to scan than to search.
const searchable_size = 16

// The field stays while it has a search in it, or rows that it hid couldn't be brought back.
pub view SearchField<T: fields.Fields + Owned + Copy>(table: data_table.table<T>, label: Str) {
  if table.records.size >= searchable_size or table.shown_query.is_filtered() {
    <data_table.Search table={table} label={label}/>
  }
}
