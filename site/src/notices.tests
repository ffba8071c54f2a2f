import ./made_up
import ./yearbook { Yearbook }

test "the notice of made-up votes reads well for a single title" {
  var book = Yearbook {}
  _ = book.add_student("Ana")
  _ = book.add_title("Funniest")
  made_up.recount(edit book, 1)
  expect of_made_up(book.vote) == "1 of 1 title has made-up votes. Don’t publish these results."
}
