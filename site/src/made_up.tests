import ./example
import ./results { Results }
import ./saved

test "a made-up vote counts every voter once in each title, and leaves the rules alone" (
  seed: Int,
  has_removal: Bool,
) {
  var book = example.yearbook()
  if has_removal { book.remove_student(1) }
  recount(edit book, seed)
  expect book.vote.titles.all(title => title.total() == voters) and saved.is_sound(book)
  expect book.rules == example.yearbook().rules
}

test "nearly every made-up vote has a chain to follow" {
  chains = List.filled_by(50, seed => {
    var book = example.yearbook()
    recount(edit book, seed)
    Results(book).handovers.size
  })

  expect chains.count(handovers => handovers >= 2) >= 45
}
