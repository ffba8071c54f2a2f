// The dialogs for pasting from a spreadsheet.
import icons { Icon }
import widgets/dialog
import ../desk
import ../pastes/ballots { Disputed }
import ../pastes/class_list
import ../pastes/form { Ballots, Column }
import ../pastes/tally_list
import ../rules/vote { TooManyVotes }
import ../yearbook { Yearbook }

type Reading<T> = lines(List<T>) | problem(Text)

fn Reading.lines_or_none<T: Copy>(self) -> List<T> {
  if self is :lines(found) { found } else { [] }
}

// Each text outlasts its dialog and its tab, so that a stray click or a look at another tab loses
// nothing.
var tallies_text = ""
var class_text = ""
var ballots_text = ""

// A column stays unticked while the sheet is corrected, so long as it keeps its place and heading.
var unticked = List<Column>()

fn read_tallies(typed: Str) -> Reading<tally_list.Line> {
  :lines(tally_list.read(typed) catch bad { return :problem(bad.message()) })
}

fn use_tallies(lines: [tally_list.Line]) { desk.change(book => tally_list.apply(edit book, lines)) }

pub view PasteTalliesButton() {
  var is_open = false
  live reading = read_tallies(@tallies_text)
  live lines = @reading.lines_or_none()

  <button on.click={@is_open = true}><Icon name={icons.clipboard_paste}/>"Paste tallies"</button>
  if @is_open {
    <PasteDialog
      heading="Paste tallies"
      label="Lines from a spreadsheet"
      example="Funniest, Ana Reyes, 31, Seniors\nFunniest, Sam Cole, 24"
      hint="Give a title, a student and their votes on each line, and then any groups that the student is in, each in a cell of its own."
      accept="Use these tallies"
      is_ready={not @lines.is_empty()}
      text={edit @tallies_text}
      on.accept={use_tallies(@lines)}
      on.close={@is_open = false}
    >
      <div class="preview" role="status">
        if @reading is :problem(message) { <p class="danger">{message}</p> }
        for sentence in tally_list.preview(desk.book, @lines) { <p>{sentence}</p> }
      </div>
    </PasteDialog>
  }
}

fn read_class(typed: Str) -> Reading<class_list.Line> {
  :lines(class_list.read(typed) catch bad { return :problem(bad.message()) })
}

fn use_class(lines: [class_list.Line]) { desk.change(book => class_list.apply(edit book, lines)) }

pub view PasteClassButton() {
  var is_open = false
  live reading = read_class(@class_text)
  live lines = @reading.lines_or_none()

  <button on.click={@is_open = true}>
    <Icon name={icons.clipboard_paste}/>"Paste a class list"
  </button>
  if @is_open {
    <PasteDialog
      heading="Paste a class list"
      label="Students and their groups"
      example="Ana Reyes, Seniors, Band\nSam Cole"
      hint="Give a student on each line, and then any groups that they’re in, each in a cell of its own. Nobody is removed."
      accept="Add to the class"
      is_ready={not @lines.is_empty()}
      text={edit @class_text}
      on.accept={use_class(@lines)}
      on.close={@is_open = false}
    >
      <div class="preview" role="status">
        if @reading is :problem(message) { <p class="danger">{message}</p> }
        for sentence in class_list.preview(desk.book, @lines) { <p>{sentence}</p> }
      </div>
    </PasteDialog>
  }
}

type Count = blank | problem(Text) | ready(Ballots, preview: List<Text>)

fn count_of(typed: Str, left_out: [Column], book: Yearbook) -> Count {
  if typed.is_blank() { return :blank }
  found = form.read(typed).ballots(left_out) catch bad { return :problem(bad.message()) }
  preview = ballots.preview(book, found) catch refusal {
    return :problem(match refusal {
      Disputed(disputed) => disputed.message()
      TooManyVotes(excess) => excess.message()
    })
  }

  :ready(found, preview)
}

fn tick(column: Column, is_ticked: Bool) {
  if is_ticked { @unticked.retain(other => other != column) } else { @unticked.push(column) }
}

fn use_ballots(count: Count) {
  :ready(found, _) = count else return
  desk.change(book => ballots.apply(edit book, found))
  @unticked.clear()
}

pub view PasteBallotsButton() {
  var is_open = false
  live titles = form.titles_in(@ballots_text)
  live count = count_of(@ballots_text, @unticked, desk.book)

  <button on.click={@is_open = true}><Icon name={icons.vote}/>"Paste ballots"</button>
  if @is_open {
    <PasteDialog
      heading="Paste ballots"
      label="Rows from your voting form"
      example="Timestamp, Email, Funniest, Kindest\n9:01, pat@example.com, Ana Reyes, Sam Cole"
      hint="Give the headings, and then a row for each ballot. A column headed Email Address, Email or Voter is used to drop repeats, and isn’t saved."
      accept="Count these ballots"
      is_ready={@count is :ready(_, _)}
      text={edit @ballots_text}
      on.accept={use_ballots(@count)}
      on.close={@is_open = false}
    >
      if not @titles.is_empty() {
        <fieldset class="titles">
          <legend>"Columns to count as titles"</legend>
          for column in @titles {
            <label>
              <input
                type="checkbox"
                checked={not @unticked.has(column)}
                on.change={tick(column, checked)}
              />
              {column.heading}
            </label>
          }
        </fieldset>
      }
      <div class="preview" role="status">
        match @count {
          :blank => {}
          :problem(message) => <p class="danger">{message}</p>
          :ready(_, preview) => for sentence in preview { <p>{sentence}</p> }
        }
      </div>
    </PasteDialog>
  }
}

// The children are the preview.
view PasteDialog(
  heading: Str,
  label: Str,
  example: Str,
  hint: Str,
  accept: Str,
  is_ready: Bool,
  edit text: Text,
  children: view(),
  on.accept,
  on.close,
) {
  fn submit() {
    on.accept()
    @text = ""
    on.close()
  }

  <dialog.Dialog aria-labelledby="paste-heading" on.close={on.close()}>
    <form on.submit={submit()}>
      <h2 id="paste-heading">{heading}</h2>
      <label>
        {label}
        <textarea
          aria-label={label}
          rows="7"
          autofocus
          placeholder={example}
          value={edit @text}
        ></textarea>
        <small>{hint}</small>
      </label>
      children()
      <footer>
        <button type="button" on.click={on.close()}>"Cancel"</button>
        <button class="primary" disabled={not is_ready}>{accept}</button>
      </footer>
    </form>
  </dialog.Dialog>
}
