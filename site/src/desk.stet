// The yearbook that the committee is working on. It's saved in the browser, and every change to it
// goes through `change`, so that each can be undone.
import storage
import extra/undo { History }
import ./example
import ./results { Results }
import ./saved
import ./views/steady
import ./yearbook { Yearbook }

var history = History<Yearbook>.new(max_steps: 200)

// How the vote stood before the latest change, so that the page can point out what moved.
pub var previous: Results? = none

live store = storage.slot(
  "yearbook",
  example.yearbook(),
  from_text: saved.read,
  on.outside_change: forget_history(),
)

pub live book = @store.value
pub live outcome = Results(@book)
pub live moved = if @previous is some(before) { @outcome.moved_since(before) } else { List<Int>() }
pub live is_unreadable = @store.is_unreadable
pub live can_undo = @history.can_undo()
pub live can_redo = @history.can_redo()

// Each edit is proved to keep the ids distinct. This also covers what a view changes by itself.
tested claim saved.is_sound(@book)

pub fn change<R: Owned, E>(make_change: pure fn(edit Yearbook) -> R fails E) -> R fails E {
  before = copy @outcome
  made = @store.change(make_change)
  if @book != before.book {
    @history.record(before.book)
    @previous = before
    steady.hold_scroll()
  }

  made
}

// Nearly everything moves when the whole vote is replaced, so none of it is pointed out.
pub fn start_from(fresh: Yearbook) {
  change(book => book = fresh)
  @previous = none
}

pub fn undo() {
  var restored = copy @book
  if @history.undo(edit restored) { restore(restored) }
}

pub fn redo() {
  var restored = copy @book
  if @history.redo(edit restored) { restore(restored) }
}

fn restore(version: Yearbook) {
  @previous = none
  @store.set(version)
}

// Undoing after another tab has saved would erase that tab's work.
fn forget_history() {
  @history.clear()
  @previous = none
}
