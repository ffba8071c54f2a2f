import test_tabs { css, open_tab }
import ../helpers { winners }

with test_tabs

test "the example's winners are the ones worked out by hand" {
  tab = open_tab("/")
  expect winners(tab) == [
    "Maya Okafor", "Theo Lindqvist", "Omar Haddad", "Sofia Marquez", "Hana Sato", "Priya Raman",
    "Lucy Tran and Marcus Bell", "Marcus Bell", "Jonah Weiss", "Left empty",
  ]

  expect tab.texts(css(".award .caption")) == [
    "48 votes",
    "33 votes, passed on by Maya Okafor",
    "15 votes, passed on by Maya Okafor and Priya Raman",
    "26 votes, passed on by Theo Lindqvist",
    "19 votes, passed on by Sofia Marquez",
    "44 votes",
    "35 votes each",
    "27 votes",
    "30 votes",
    "Nobody else qualifies",
  ]

  expect tab.texts(css(".award:nth-child(7) .stamp")) == ["Tied"]
  expect tab.texts(css(".award:nth-child(8) .stamp")) == ["Could change"]
  expect tab.count(css(".stamp")) == 2
}
