// One title at a time: its votes, which can be edited, and what became of it.
import browser
import extra/data_table
import ../desk
import ../rules/vote { Title, Votes }
import ../story
import ../tally { Row }
import ../words
import ./checking { Checking }
import ./handovers { MoveCard }
import ./names { AddForm, DeleteButton, NameField }
import ./parts { Face, MadeUpMark, hue_of }
import ./paste { PasteBallotsButton, PasteTalliesButton }
import ./screens

// A class that's any smaller is quicker to scan than to search.
pub const searchable_size = 16

var chosen: Int? = none

pub fn choose(title: Int) { @chosen = title }

fn take_as_real(title: Int) { desk.change(book => book.take_as_real(title)) }

fn discard_removed_votes(title: Int) { desk.change(book => book.discard_removed_votes(title)) }

// A tally as its own fields last left it, the place of each student's row, and the standing that
// the current search went by.
data Corrected { tally: Map<Int, Votes>, places: Map<Int, Int>, searched: Map<Int, Text> }

fn Corrected.hold(self, rows: [Row]) -> List<Row> {
  rows
    .sorted_by(row => @places.get(row.id) else @places.size)
    .map(row => Row { ..row, searched_status: @searched.get(row.id) else row.status })
}

pub view Tallies() {
  live titles = desk.book.vote.titles
  live shown = @titles.first_where(title => title.id == @chosen) else @titles.first()

  <div class="tools">
    <AddForm kind={:title} on.add={choose(value)}/>
    <div class="row"><PasteBallotsButton/><PasteTalliesButton/></div>
  </div>
  <Checking/>
  <div class="chips" role="group" aria-label="Titles">
    for title in @titles {
      <button
        class="small"
        aria-pressed={title.id == @shown?.id}
        style.--hue={hue_of(title.id)}
        on.click={choose(title.id)}
      >
        {title.name}
      </button>
    }
  </div>
  if @shown is some(title) {
    <Tally key={title.id} title={title}/>
  } else {
    <p class="empty">"Add a title, such as Funniest, and then enter its votes."</p>
  }
}

view Tally(title: Title) {
  // The rows stay put while counts are corrected, or the next press would land on someone else.
  // So nothing above the last row may change its size with the counts (see tallies.css).
  var corrected: Corrected? = none
  live by_votes = tally.rows(desk.outcome, title.id)
  live rows = if @corrected is some(last) and last.tally == title.tally {
    last.hold(@by_votes)
  } else {
    @by_votes
  }

  live needed = tally.votes_needed(desk.outcome, title)
  live scale = max(@needed, @by_votes.first()?.votes else 0)
  live columns = [
    data_table.column("name", "Student"),
    data_table.column("votes", "Votes", sortable: false, searchable: false),
    data_table.column(
      "share",
      "Share",
      sortable: false,
      hidden: screens.is_narrow,
      searchable: false,
    ),
    data_table.column("searched_status", "Standing", sortable: false),
  ]
  live table = data_table.table(@rows, row => "{row.id}", @columns, on.query: search_afresh())

  fn search_afresh() {
    if edit @corrected is some(last) { last.searched.clear() }
  }

  fn set_votes(student: Int, votes: Votes?) {
    var places = Map<Int, Int>()
    for at, row in @rows { places[row.id] = at }
    searched = Map.of(@rows, row => (row.id, row.searched_status))
    id = title.id
    desk.change(book => book.set_votes(id, student, votes else 0))
    @corrected = Corrected { tally: desk.book.vote.title(id).tally, places, searched }
  }

  <section class="tally" style.--hue={hue_of(title.id)} aria-label="Tally for {title.name}">
    <header>
      <NameField kind={:title} id={title.id} name={title.name}/>
      <DeleteButton kind={:title} id={title.id} name={title.name}/>
    </header>
    if title.is_made_up {
      <p class="row remark">
        <MadeUpMark/>
        <button class="small" on.click={take_as_real(title.id)}>"These are the real votes"</button>
      </p>
    }
    <p class="facts">
      <span>"{words.votes(title.total())} cast."</span>
      " A winner needs at least {@needed}"
      if screens.is_narrow { "." } else { ", which is the mark on each bar." }
    </p>
    if title.unchecked_votes() > 0 {
      <p class="remark">"Unchecked votes: {title.unchecked_votes().with_commas()}"</p>
    }
    if title.votes_for_nobody() > 0 {
      <p class="remark">"Votes for nobody: {title.votes_for_nobody().with_commas()}"</p>
    }
    if title.removed_votes() > 0 {
      <p class="row remark removed">
        <span>"Votes for removed students: {title.removed_votes().with_commas()}"</span>
        <button class="small" on.click={discard_removed_votes(title.id)}>
          "Discard these votes"
        </button>
      </p>
    }
    if @rows.size >= searchable_size or @table.shown_query.is_filtered() {
      <data_table.Search table={@table} label="Find a student"/>
    }
    <data_table.Table
      table={@table}
      label="Votes for {title.name}"
      empty="Add some students in the Class tab first."
      cards={false}
    >
      view cell(row, field) {
        match field {
          "name" => <span class="person"><Face student={row.id}/>{row.name}</span>
          "votes" => <Count row={row} on.enter={set_votes(row.id, value)}/>
          "share" => <Bar row={row} needed={@needed} scale={@scale}/>
          else => <span class="standing {row.tone.name}">{row.status}</span>
        }
      }
    </data_table.Table>
    if @table.page_count > 1 { <data_table.Footer table={@table}/> }
    <History title={title.id}/>
  </section>
}

view Count(row: Row, on.enter: Votes?) {
  var is_typed = false

  // Typing the count that's already there is no change to the browser, but it still replaces the
  // votes that came from choices.
  fn confirm(text: Str) {
    if replace(edit @is_typed, false) and text.to_int() == row.votes { on.enter(row.votes) }
  }

  // The field's own on.input would put its text back after every key.
  <span on.input={@is_typed = true}>
    <input
      type="number"
      min="0"
      aria-label="Votes for {row.name}"
      value={some(row.votes)}
      on.change={
        @is_typed = false
        on.enter(value)
      }
      on.keydown.enter={confirm(value)}
      on.blur={confirm(value)}
      on.mousedown={focus_in_place(event)}
    />
  </span>
}

// A press on an arrow would otherwise scroll a field that's partly out of sight.
fn focus_in_place(press: PointerEvent) {
  if browser.event_of(press.handle)?.target?.as<HTMLElement>() is some(field) {
    field.focus(prevent_scroll: true)
  }
}

view Bar(row: Row, needed: Int, scale: Int) {
  <span class="share">
    <span class="track">
      <span class="bar {row.tone.name}" style.width="{row.votes * 100 / scale}%"></span>
      <span class="mark" style.left="{needed * 100 / scale}%"></span>
    </span>
    <span class="percent">{row.share}</span>
  </span>
}

view History(title: Int) {
  <div class="history">
    for round in 0..=desk.outcome.last_round() {
      move = story.move_in(desk.outcome, round, title) else continue
      <MoveCard move={move} heading={story.heading(desk.outcome, round)}/>
    }
  </div>
}
