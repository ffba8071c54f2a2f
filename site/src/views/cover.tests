import test_tabs { css, open_tab }
import ../helpers { enter, open_screen, rule, winners }

with test_tabs

test "a made-up vote replaces the tallies and the rulings, until it's undone" {
  tab = open_tab("/")
  rule(tab, "Pick Lucy Tran")
  before = winners(tab)
  tab.click("Make up a vote")
  expect winners(tab) != before and tab.count(css(".rulings")) == 0
  tab.click("Undo")
  expect winners(tab) == before and tab.count(css(".rulings")) == 1
}

test "one press of Make up a vote doesn't cost the committee its real count" {
  tab = open_tab("/")
  open_screen(tab, "tallies")
  enter(tab, "Votes for Ben Carter", "777")
  tab.click("Make up a vote")
  tab.reload()
  open_screen(tab, "tallies")
  expect tab.value("Votes for Ben Carter") == "777"
}
