// The yearbook that the committee is working on.
import ./example
import ./results { Results }

pub var book = example.yearbook()
pub live outcome = Results(@book)
