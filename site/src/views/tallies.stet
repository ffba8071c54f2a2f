// One title at a time: its votes, which can be edited, and what became of it.
import extra/data_table
import ../desk
import ../english
import ../rules/vote { Title, Votes }
import ../story
import ../tally { Row }
import ./checking { Checking }
import ./handovers { MoveCard }
import ./names { AddForm, DeleteButton, NameField }
import ./parts { Face, MadeUpMark, SearchField, hue_of }
import ./paste { PasteBallotsButton, PasteTalliesButton }
import ./screens
import ./steady

var chosen: Int? = none

pub fn choose(title: Int) { @chosen = title }

fn take_as_real(title: Int) { desk.change(book => book.take_as_real(title)) }

fn discard_removed_votes(title: Int) { desk.change(book => book.discard_removed_votes(title)) }

pub view Tallies() {
  live titles = desk.book.vote.titles
  live shown = @titles.first_where(title => title.id == @chosen) else @titles.first()

  <div class="tools">
    <AddForm kind={:title} on.add={choose(value)}/>
    <div class="row"><PasteBallotsButton/><PasteTalliesButton/></div>
  </div>
  <Checking/>
  <div class="chips" role="group" aria-label="Titles">
    for title in @titles {
      <button
        class="small"
        aria-pressed={title.id == @shown?.id}
        style.--hue={hue_of(title.id)}
        on.click={choose(title.id)}
      >
        {title.name}
      </button>
    }
  </div>
  if @shown is some(title) {
    <Tally key={title.id} title={title}/>
  } else {
    <p class="empty">"Add a title, such as Funniest, and then enter its votes."</p>
  }
}

// The history grows and shrinks with the counts, so it's below them (see steady.stet).
view Tally(title: Title) {
  live needed = tally.votes_needed(desk.outcome, title)

  <section class="tally" style.--hue={hue_of(title.id)} aria-label="Tally for {title.name}">
    <header>
      <NameField kind={:title} id={title.id} name={title.name}/>
      <DeleteButton kind={:title} id={title.id} name={title.name}/>
    </header>
    <Remarks title={title} needed={@needed}/>
    <Counts title={title} needed={@needed}/>
    <History title={title.id}/>
  </section>
}

view Remarks(title: Title, needed: Int) {
  if title.is_made_up {
    <p class="row remark">
      <MadeUpMark/>
      <button class="small" on.click={take_as_real(title.id)}>"These are the real votes"</button>
    </p>
  }
  <steady.Line class="facts" lead="{english.votes(title.total())} cast.">
    " A winner needs at least {needed}"
    if screens.is_narrow { "." } else { ", which is the mark on each bar." }
  </steady.Line>
  if title.unchecked_votes() > 0 {
    <p class="remark">"Unchecked votes: {title.unchecked_votes().with_commas()}"</p>
  }
  if title.votes_for_nobody() > 0 {
    <p class="remark">"Votes for nobody: {title.votes_for_nobody().with_commas()}"</p>
  }
  if title.removed_votes() > 0 {
    <p class="row remark removed">
      <span>"Votes for removed students: {title.removed_votes().with_commas()}"</span>
      <button class="small" on.click={discard_removed_votes(title.id)}>
        "Discard these votes"
      </button>
    </p>
  }
}

view Counts(title: Title, needed: Int) {
  live by_votes = tally.rows(desk.outcome, title.id)
  live held = steady.held_rows(@by_votes, title.tally)
  live scale = max(needed, @by_votes.first()?.votes else 0)
  live columns = [
    data_table.column("current.name", "Student"),
    data_table.column("current.votes", "Votes", sortable: false, searchable: false),
    data_table.column(
      "current.share",
      "Share",
      sortable: false,
      hidden: screens.is_narrow,
      searchable: false,
    ),
    data_table.column("searched_status", "Standing", sortable: false),
  ]
  live table = data_table.table(
    @held.rows,
    row => "{row.current.id}",
    @columns,
    on.query: @held.search_afresh(),
  )

  fn set_votes(student: Int, votes: Votes?) {
    (id, shown) = (title.id, @held.rows)
    desk.change(book => book.set_votes(id, student, votes else 0))
    @held.hold(shown, desk.book.vote.title(id).tally)
  }

  <SearchField table={@table} label="Find a student"/>
  <data_table.Table
    table={@table}
    label="Votes for {title.name}"
    empty="Add some students in the Class tab first."
    cards={false}
  >
    view cell(listed, field) {
      row = listed.current
      match field {
        "current.name" => <span class="person"><Face student={row.id}/>{row.name}</span>
        "current.votes" => <Count row={row} on.enter={set_votes(row.id, value)}/>
        "current.share" => <Bar row={row} needed={needed} scale={@scale}/>
        else => <steady.Cell class="standing {row.tone.name}">{row.status}</steady.Cell>
      }
    }
  </data_table.Table>
  if @table.page_count > 1 { <data_table.Footer table={@table}/> }
}

view Count(row: Row, on.enter: Votes?) {
  var is_typed = false

  // Typing the count that's already there is no change to the browser, but it still replaces the
  // votes that came from choices.
  fn confirm(text: Str) {
    if replace(edit @is_typed, false) and text.to_int() == row.votes { on.enter(row.votes) }
  }

  // The field's own on.input would put its text back after every key.
  <span on.input={@is_typed = true}>
    <input
      type="number"
      min="0"
      aria-label="Votes for {row.name}"
      value={some(row.votes)}
      on.change={
        @is_typed = false
        on.enter(value)
      }
      on.keydown.enter={confirm(value)}
      on.blur={confirm(value)}
      on.mousedown={steady.focus_in_place(event)}
    />
  </span>
}

view Bar(row: Row, needed: Int, scale: Int) {
  <span class="share">
    <span class="track">
      <span class="bar {row.tone.name}" style.width="{row.votes * 100 / scale}%"></span>
      <span class="mark" style.left="{needed * 100 / scale}%"></span>
    </span>
    <span class="percent">{row.share}</span>
  </span>
}

view History(title: Int) {
  <div class="history">
    for round in 0..=desk.outcome.last_round() {
      move = story.move_in(desk.outcome, round, title) else continue
      <MoveCard move={move} heading={story.heading(desk.outcome, round)}/>
    }
  </div>
}
