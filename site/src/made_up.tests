import ./example
import ./results { Results }
import ./saved

test "a made-up vote counts every voter once in each title, and leaves the rules alone" (
  seed: Int,
  has_removal: Bool,
) {
  var book = example.yearbook()
  if has_removal { book.remove_student(1) }
  recount(edit book, seed)
  expect book.vote.titles.all(title => title.total() == voters) and saved.is_sound(book)
  expect book.rules == example.yearbook().rules
}

test "nearly every made-up vote has a chain to follow" {
  chains = List.filled_by(50, seed => {
    var book = example.yearbook()
    recount(edit book, seed)
    Results(book).handovers.size
  })

  expect chains.count(handovers => handovers >= 2) >= 45
}

test "the notice reads well for a single title" {
  var book = Yearbook {}
  _ = book.add_student("Ana")
  _ = book.add_title("Funniest")
  recount(edit book, 1)
  expect notice(book.vote) == "1 of 1 title has made-up votes. Don’t publish these results."
}
