// The yearbook that the committee is working on.
import ./example
import ./results { Results }
import ./yearbook { Yearbook }

pub var book = example.yearbook()
pub live outcome = Results(@book)

pub fn change(make_change: pure fn(edit Yearbook)) { make_change(edit @book) }
