import ./example

test "a keep clause is needed if it keeps a student in a tie, though it decides no handover" {
  // Marcus has more votes for Most Athletic, where he's tied, but a bigger lead in Best Singer.
  var book = example.yearbook()
  book.vote.titles.retain(title => title.name is "Most Athletic" | "Best Singer")
  before = Results(book)
  _ = book.rules.keeps.remove(0)
  expect before.awards.ties.size == 1 and Results(book).awards.ties.is_empty()
  expect of_keep(before, 0) != no_effect
}
