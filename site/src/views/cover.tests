import test_tabs { css, open_tab }
import ../helpers { rule, winners }

with test_tabs

test "a made-up vote replaces the tallies and the rulings, until it's undone" {
  tab = open_tab("/")
  rule(tab, "Pick Lucy Tran")
  before = winners(tab)
  tab.click("Make up a vote")
  expect winners(tab) != before and tab.count(css(".rulings")) == 0
  tab.click("Undo")
  expect winners(tab) == before and tab.count(css(".rulings")) == 1
}
