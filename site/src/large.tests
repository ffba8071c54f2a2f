// A whole year group, far bigger than the example.
import json
import test_tabs { css }
import ./helpers { enter, open_saved, open_screen, winners }
import ./yearbook { Yearbook }

// 300 students and 40 titles, with the same 40 students in the same order in every title. That
// makes the longest chain there can be, since each title has to pass through all who won an earlier
// one.
fn year_group() -> Yearbook {
  var book = Yearbook {}
  book.rules.keeps = [:most_votes, :biggest_share, :biggest_lead]
  for number in 0..300 { _ = book.add_student("Student {number}") }
  for number in 0..40 {
    title = book.add_title("Title {number}")
    for place in 0..40 { book.set_votes(title, place + 1, 100 - place - number) }
  }

  book
}

test "the longest chain through a large class is followed to its end" with test_tabs {
  set_time_limit(2m)
  tab = open_saved(json.encode(year_group()))
  expect winners(tab) == List.filled_by(40, number => "Student {number}")
  expect tab.texts(css("[role=tab] .badge")) == ["780"]

  open_screen(tab, "tallies")
  tab.type("Find a student", "Student 299")
  enter(tab, "Votes for Student 299", "500")
  open_screen(tab, "winners")
  expect winners(tab)[..2] == ["Student 299", "Student 0"]
}
