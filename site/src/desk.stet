// The yearbook that the committee is working on. It's saved in the browser, and every change to it
// goes through `change`, so that each can be undone.
import storage
import extra/undo { History }
import ./example
import ./results { Results }
import ./saved
import ./yearbook { Yearbook }

var history = History<Yearbook>.new(max_steps: 200)

// Undoing after another tab has saved would erase that tab's work.
live store = storage.slot(
  "yearbook",
  example.yearbook(),
  from_text: saved.read,
  on.outside_change: @history.clear(),
)

pub live book = @store.value
pub live outcome = Results(@book)
pub live is_unreadable = @store.is_unreadable
pub live can_undo = @history.can_undo()
pub live can_redo = @history.can_redo()

pub fn change<R: Owned, E>(make_change: pure fn(edit Yearbook) -> R fails E) -> R fails E {
  before = copy @book
  made = @store.change(make_change)
  if @book != before { @history.record(before) }
  made
}

pub fn start_from(fresh: Yearbook) { change(book => book = fresh) }

pub fn undo() {
  var restored = copy @book
  if @history.undo(edit restored) { @store.set(restored) }
}

pub fn redo() {
  var restored = copy @book
  if @history.redo(edit restored) { @store.set(restored) }
}
