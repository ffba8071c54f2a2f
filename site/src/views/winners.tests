import test_tabs { css, open_tab }
import ../helpers { rule, winners }

with test_tabs

test "the example's winners are the ones worked out by hand" {
  tab = open_tab("/")
  expect winners(tab) == [
    "Maya Okafor", "Theo Lindqvist", "Omar Haddad", "Sofia Marquez", "Hana Sato", "Priya Raman",
    "Lucy Tran and Marcus Bell", "Marcus Bell", "Jonah Weiss", "Left empty",
  ]

  expect tab.texts(css(".award .caption")) == [
    "48 votes",
    "33 votes, passed on by Maya Okafor",
    "15 votes, passed on by Maya Okafor and Priya Raman",
    "26 votes, passed on by Theo Lindqvist",
    "19 votes, passed on by Sofia Marquez",
    "44 votes",
    "35 votes each",
    "27 votes",
    "30 votes",
    "Nobody else qualifies",
  ]

  expect tab.texts(css(".award:nth-child(7) .stamp")) == ["Tied"]
  expect tab.texts(css(".award:nth-child(8) .stamp")) == ["Could change"]
  expect tab.count(css(".stamp")) == 2
}

test "the page sums up the vote, and points out what the last change moved" {
  tab = open_tab("/")
  expect tab.texts(css(".standing-line"))
    == ["8 of 10 titles awarded, 1 waiting on a ruling and 1 left empty."]
  rule(tab, "Pick Marcus Bell")
  expect tab.texts(css(".standing-line"))
    == ["9 of 10 titles awarded and 1 left empty. Your last change moved 2 titles."]
  expect tab.texts(css(".was")) == ["Was tied", "Was Marcus Bell"]
  tab.click("Remove clause 1.1")
  expect tab.texts(css(".was")) == ["Was empty"]
  tab.click("Undo")
  expect tab.count(css("mark")) == 0
}
