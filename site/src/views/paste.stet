// The dialogs for pasting from a spreadsheet.
import icons { Icon }
import widgets/dialog
import ../desk
import ../pastes/ballots { Disputed }
import ../pastes/class_list
import ../pastes/form { Ballots, Column }
import ../pastes/tally_list
import ../rules/vote { TooManyVotes }

// What the text in a dialog comes to, first when it's read and then when it's previewed.
type Reading<T> = blank | problem(Text) | ready(T)

// Each text outlasts its dialog and its tab, so that a stray click or a look at another tab loses
// nothing.
var tallies_text = ""
var class_text = ""
var ballots_text = ""

// A column stays unticked while the sheet is corrected, so long as it keeps its place and heading.
var unticked = List<Column>()

fn read_tallies(typed: Str) -> Reading<List<tally_list.Line>> {
  lines = tally_list.read(typed) catch bad { return :problem(bad.message()) }
  if lines.is_empty() { :blank } else { :ready(lines) }
}

pub view PasteTalliesButton() {
  <PasteButton
    name="Paste tallies"
    label="Lines from a spreadsheet"
    example="Funniest, Ana Reyes, 31, Seniors\nFunniest, Sam Cole, 24"
    hint="Give a title, a student and their votes on each line, and then any groups that the student is in, each in a cell of its own."
    accept="Use these tallies"
    text={edit @tallies_text}
    read={read_tallies}
    preview={lines => :ready(tally_list.preview(desk.book, lines))}
    on.accept={desk.change(book => tally_list.apply(edit book, value))}
  />
}

fn read_class(typed: Str) -> Reading<List<class_list.Line>> {
  lines = class_list.read(typed) catch bad { return :problem(bad.message()) }
  if lines.is_empty() { :blank } else { :ready(lines) }
}

pub view PasteClassButton() {
  <PasteButton
    name="Paste a class list"
    label="Students and their groups"
    example="Ana Reyes, Seniors, Band\nSam Cole"
    hint="Give a student on each line, and then any groups that they’re in, each in a cell of its own. Nobody is removed."
    accept="Add to the class"
    text={edit @class_text}
    read={read_class}
    preview={lines => :ready(class_list.preview(desk.book, lines))}
    on.accept={desk.change(book => class_list.apply(edit book, value))}
  />
}

fn read_ballots(typed: Str) -> Reading<Ballots> {
  if typed.is_blank() { return :blank }
  :ready(form.read(typed).ballots(@unticked) catch bad { return :problem(bad.message()) })
}

// Of the three pastes, only this one can be read and then refused.
fn ballots_preview(found: Ballots) -> Reading<List<Text>> {
  sentences = ballots.preview(desk.book, found) catch refusal {
    return :problem(match refusal {
      Disputed(disputed) => disputed.message()
      TooManyVotes(excess) => excess.message()
    })
  }

  :ready(sentences)
}

fn use_ballots(found: Ballots) {
  desk.change(book => ballots.apply(edit book, found))
  @unticked.clear()
}

pub view PasteBallotsButton() {
  <PasteButton
    name="Paste ballots"
    icon={icons.vote}
    label="Rows from your voting form"
    example="Timestamp, Email, Funniest, Kindest\n9:01, pat@example.com, Ana Reyes, Sam Cole"
    hint="Give the headings, and then a row for each ballot. A column headed Email Address, Email or Voter is used to drop repeats, and isn’t saved."
    accept="Count these ballots"
    text={edit @ballots_text}
    read={read_ballots}
    preview={ballots_preview}
    on.accept={use_ballots(value)}
  >
    <TitleColumns/>
  </PasteButton>
}

fn tick(column: Column, is_ticked: Bool) {
  if is_ticked { @unticked.retain(other => other != column) } else { @unticked.push(column) }
}

view TitleColumns() {
  live titles = form.titles_in(@ballots_text)

  if not @titles.is_empty() {
    <fieldset class="titles">
      <legend>"Columns to count as titles"</legend>
      for column in @titles {
        <label>
          <input
            type="checkbox"
            checked={not @unticked.has(column)}
            on.change={tick(column, checked)}
          />
          {column.heading}
        </label>
      }
    </fieldset>
  }
}

// A button, and the dialog that it opens. Any children go between the text and its preview.
view PasteButton<T: Owned + Copy>(
  name: Str,
  label: Str,
  example: Str,
  hint: Str,
  accept: Str,
  edit text: Text,
  read: fn(Str) -> Reading<T>,
  preview: fn(T) -> Reading<List<Text>>,
  on.accept: T,
  icon: icons.Drawing = icons.clipboard_paste,
  children: view() = view() {},
) {
  var is_open = false

  // Only the open dialog reads these, so a text that's left waiting doesn't slow other changes.
  live reading = read(@text)
  live previewed: Reading<List<Text>> = match @reading {
    :blank => :blank
    :problem(message) => :problem(message)
    :ready(found) => preview(found)
  }

  live is_ready = @previewed is :ready(_)

  fn submit() {
    if not @is_ready { return }
    if @reading is :ready(found) { on.accept(found) }
    @text = ""
    @is_open = false
  }

  <button on.click={@is_open = true}><Icon name={icon}/>{name}</button>
  if @is_open {
    <dialog.Dialog aria-labelledby="paste-heading" on.close={@is_open = false}>
      <form on.submit={submit()}>
        <h2 id="paste-heading">{name}</h2>
        <label>
          {label}
          <textarea
            aria-label={label}
            rows="7"
            autofocus
            placeholder={example}
            value={edit @text}
          ></textarea>
          <small>{hint}</small>
        </label>
        children()
        <div class="preview" role="status">
          match @previewed {
            :blank => {}
            :problem(message) => <p class="danger">{message}</p>
            :ready(sentences) => for sentence in sentences { <p>{sentence}</p> }
          }
        </div>
        <footer>
          <button type="button" on.click={@is_open = false}>"Cancel"</button>
          <button class="primary" disabled={not @is_ready}>{accept}</button>
        </footer>
      </form>
    </dialog.Dialog>
  }
}
