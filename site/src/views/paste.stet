// A dialog for pasting tallies from a spreadsheet.
import icons { Icon }
import widgets/dialog
import ../desk
import ../pasted { Line }

type Reading = lines(List<Line>) | problem(Text)

// The text outlasts the dialog and its tab, so that a stray click or a look at the class loses
// nothing.
var text = ""

fn reading_of(typed: Str) -> Reading {
  :lines(pasted.read(typed) catch bad { return :problem("Line {bad.number} {bad.reason}.") })
}

fn use_lines(lines: [Line]) { desk.change(book => pasted.apply(edit book, lines)) }

pub view PasteButton() {
  var is_open = false
  live reading = reading_of(@text)
  live lines = if @reading is :lines(found) { found } else { List<Line>() }

  fn submit() {
    use_lines(@lines)
    (@is_open, @text) = (false, "")
  }

  <button on.click={@is_open = true}><Icon name={icons.clipboard_paste}/>"Paste tallies"</button>
  if @is_open {
    <dialog.Dialog aria-labelledby="paste-heading" on.close={@is_open = false}>
      <form on.submit={submit()}>
        <h2 id="paste-heading">"Paste tallies"</h2>
        <label>
          "Lines from a spreadsheet"
          <textarea
            aria-label="Lines from a spreadsheet"
            rows="7"
            autofocus
            placeholder="Funniest, Ana Reyes, 31, Seniors\nFunniest, Sam Cole, 24"
            value={edit @text}
          ></textarea>
          <small>
            "Give a title, a student and their votes on each line, and then any groups that the student is in, each in a cell of its own."
          </small>
        </label>
        <div class="preview" role="status">
          if @reading is :problem(message) { <p class="danger">{message}</p> }
          for sentence in pasted.preview(desk.book, @lines) { <p>{sentence}</p> }
        </div>
        <footer>
          <button type="button" on.click={@is_open = false}>"Cancel"</button>
          <button class="primary" disabled={@lines.is_empty()}>"Use these tallies"</button>
        </footer>
      </form>
    </dialog.Dialog>
  }
}
