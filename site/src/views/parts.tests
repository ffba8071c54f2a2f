import test_tabs
import ../helpers { count_ballots, open_blank, paste_class }

with test_tabs

test "a table has a search field once it has 16 rows" {
  (size, has_search) = each((15, false), (16, true))
  tab = open_blank()
  paste_class(tab, List.filled_by(size, at => "Kid {at}").join("\n"))
  expect tab.is_visible("Find a student") == has_search
  count_ballots(tab, "Funniest\n{List.filled_by(size, at => "Zed {at}").join("\n")}")
  expect tab.is_visible("Find a student") == has_search
  expect tab.is_visible("Search names to check") == has_search
}
