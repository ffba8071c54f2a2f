// The class: who is in which group, and which title each student would rather keep.
import fields
import extra/data_table
import widgets/combobox { MultiSelect, Option }
import ../desk
import ../naming
import ../rules/vote { Student }
import ./names { AddForm, DeleteButton, NameField }
import ./parts { Face, SearchField, hue_of }
import ./paste { PasteClassButton }

data Row { id: Int, name: Text, groups: Text }
Row is fields.Fields

fn redraw(student: Int) { desk.change(book => book.redraw(student)) }

fn set_groups(student: Int, chosen: [Option]) {
  desk.change(book => book.set_groups(student, chosen.map(option => option.value)))
}

fn set_wish(student: Int, title: Int?) { desk.change(book => book.set_wish(student, title)) }

pub view Roster() {
  // The newest student comes first, where whoever has just added them can fill in the rest.
  live rows = desk.book.vote.students.reversed()
    .map(student => Row { id: student.id, name: student.name, groups: student.groups.join(", ") })

  live columns = [
    data_table.column("name", "Student"),
    data_table.column("groups", "Groups"),
    data_table.column("wish", "Asked to keep", has_data: false),
    data_table.actions_column("Remove"),
  ]
  live table = data_table.table(@rows, row => "{row.id}", @columns)

  <div class="tools">
    <AddForm kind={:student} on.add={@table.show(data_table.Query {})}/>
    <SearchField table={@table} label="Find a student"/>
    <PasteClassButton/>
  </div>
  <p class="hint">
    "Clauses on eligibility go by groups. Type a new group’s name and press Enter to make one."
  </p>
  <data_table.Table
    class="roster in-pane"
    table={@table}
    label="The class"
    empty="Nobody is in the class yet."
  >
    view cell(row, field) {
      student = desk.book.vote.students.first_where(it => it.id == row.id) else return
      match field {
        "name" => <Person student={student}/>
        "groups" => <Groups student={student}/>
        "wish" => <Wish student={student}/>
        else => <DeleteButton kind={:student} id={student.id} name={student.name}/>
      }
    }
  </data_table.Table>
  if @table.page_count > 1 { <data_table.Footer table={@table}/> }
}

view Person(student: Student) {
  <span class="person" style.--hue={hue_of(student.id)}>
    <button
      class="plain"
      aria-label="Redraw {student.name}"
      data-tip="Draw another portrait"
      on.click={redraw(student.id)}
    >
      <Face student={student.id}/>
    </button>
    <NameField kind={:student} id={student.id} name={student.name}/>
  </span>
}

view Groups(student: Student) {
  var typed = ""
  live groups = desk.book.groups()
  live matches = @groups.filter(
    name => not student.groups.has(name)
      and naming.identity_key(name).contains(naming.identity_key(@typed))
  )

  // Enter takes the list's first option, so that has to be what was typed. MultiSelect would leave
  // it out if the student were in that group, but for the space, which set_groups trims.
  live known = @groups.first_where(name => naming.is_same_name(name, @typed))
  live as_typed = Option { value: " {@typed}", label: @known else @typed.trim() }
  live suggestions = @matches.filter(name => name != @known).map(option_for)

  <MultiSelect
    aria-label="Groups of {student.name}"
    allows_custom={true}
    chosen={student.groups.map(option_for)}
    options={if @matches.is_empty() { [] } else { [@as_typed] + @suggestions }}
    on.search={@typed = value}
    on.change={set_groups(student.id, value)}
  >
    view row(option) {
      if option != @as_typed or @known is not none {
        {option.label}
      } else if naming.is_blank(@typed) {
        <span class="muted">"Type a name, or pick one"</span>
      } else {
        "New group “{option.label}”"
      }
    }
  </MultiSelect>
}

fn option_for(name: Text) -> Option { Option { value: name, label: name } }

view Wish(student: Student) {
  <select
    aria-label="Title that {student.name} asked to keep"
    value={student.wish}
    on.change={set_wish(student.id, value)}
  >
    <option value="">"No preference"</option>
    for title in desk.book.vote.titles { <option value="{title.id}">{title.name}</option> }
  </select>
}
