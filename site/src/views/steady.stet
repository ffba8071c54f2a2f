// Keeps a count, or a minimum, at one spot on the screen while it's changed. People press a field's
// arrow several times without moving the mouse, and each press changes the results. If that moved
// the field, the next press would be lost, or would change someone else's votes.
//
// Each piece below stops one way in which a field could move, with the help of steady.css. One rule
// is left to the tally's own markup: whatever grows with the counts goes below its table.
import browser
import fields
import ../rules/vote { Votes }
import ../tally

// How far the page was scrolled at the latest change to the yearbook.
var scrolled = 0.0

// A change can make the results shorter, and then the browser would scroll back. So the frame stays
// long enough for where the page was scrolled to.
pub view Frame(children: view(), ...div) {
  <div class="frame" style.--scrolled="{@scrolled}px" ...>children()</div>
}

pub fn hold_scroll() { @scrolled = window.scroll_y }

// This gives up the spare room at the page's foot, once the fields that needed it have gone.
pub fn release_scroll() { @scrolled = 0.0 }

// A tally's row, and the standing that a search goes by.
pub data HeldRow { current: tally.Row, searched_status: Text }
pub HeldRow is fields.Fields

// A tally as its own fields last left it, the place of each student's row, and the standing that
// the current search went by.
data Held { counts: Map<Int, Votes>, places: Map<Int, Int>, searched: Map<Int, Text> }

// A tally is in order of votes, so a correction would sort its rows again. It can also change a
// standing, which would take a row out of a search for "tied". So the rows are held as they were,
// until the counts are changed from somewhere else.
pub helper held_rows(by_votes: [tally.Row], counts: Map<Int, Votes>) {
  var held: Held? = none

  pub live rows: List<HeldRow> = if @held is some(last) and last.counts == counts {
    by_votes.sorted_by(row => last.places.get(row.id) else last.places.size).map(row => HeldRow {
      current: row,
      searched_status: last.searched.get(row.id) else row.status,
    })
  } else {
    by_votes.map(row => HeldRow { current: row, searched_status: row.status })
  }

  // Takes the rows that were shown before a correction, and the counts after it.
  pub fn hold(shown: [HeldRow], corrected: Map<Int, Votes>) {
    var places = Map<Int, Int>()
    for at, row in shown { places[row.current.id] = at }
    searched = Map.of(shown, row => (row.current.id, row.searched_status))
    @held = Held { counts: corrected, places, searched }
  }

  pub fn search_afresh() {
    if edit @held is some(last) { last.searched.clear() }
  }
}

// A longer number could wrap a line above the counts, and push them down. So where there may not be
// room for one line, this always takes two, with the lead on the first.
pub view Line(lead: Str, children: view(), ...p) {
  <p class="steady-line" ...><span>{lead}</span>children()</p>
}

// A longer standing could widen its column or wrap in its row. So these words have a fixed room.
pub view Cell(children: view(), ...span) {<span class="steady-cell" ...>children()</span>}

// A press on an arrow would scroll a field that's partly out of sight, as it took the focus.
pub fn focus_in_place(press: PointerEvent) {
  if browser.event_of(press.handle)?.target?.as<HTMLElement>() is some(field) {
    field.focus(prevent_scroll: true)
  }
}
