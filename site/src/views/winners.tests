import json
import test_tabs { css, open_blank_tab, open_tab }
import ../example
import ../helpers { rule, winners }

with test_tabs

test "the example's winners are the ones worked out by hand" {
  tab = open_tab("/")
  expect winners(tab) == [
    "Maya Okafor", "Theo Lindqvist", "Omar Haddad", "Sofia Marquez", "Hana Sato", "Priya Raman",
    "Lucy Tran and Marcus Bell", "Marcus Bell", "Jonah Weiss", "Left empty",
  ]

  expect tab.texts(css(".award .caption")) == [
    "48 votes",
    "33 votes, passed on by Maya Okafor",
    "15 votes, passed on by Maya Okafor and Priya Raman",
    "26 votes, passed on by Theo Lindqvist",
    "19 votes, passed on by Sofia Marquez",
    "44 votes",
    "35 votes each",
    "27 votes",
    "30 votes",
    "Nobody else qualifies",
  ]

  expect tab.texts(css(".award:nth-child(7) .stamp")) == ["Tied"]
  expect tab.texts(css(".award:nth-child(8) .stamp")) == ["Could change"]
  expect tab.count(css(".stamp")) == 2
}

test "the page sums up the vote, and points out what the last change moved" {
  tab = open_tab("/")
  expect tab.texts(css(".standing-line"))
    == ["8 of 10 titles awarded, 1 waiting on a ruling and 1 left empty."]
  rule(tab, "Pick Marcus Bell")
  expect tab.texts(css(".standing-line"))
    == ["9 of 10 titles awarded and 1 left empty. Your last change moved 2 titles."]
  expect tab.texts(css(".was")) == ["Was tied", "Was Marcus Bell"]
  tab.click("Remove clause 1.1")
  expect tab.texts(css(".was")) == ["Was empty"]
  tab.click("Undo")
  expect tab.count(css("mark")) == 0
}

test "the minutes have the winners, the open tie, the rulebook and the handovers" {
  tab = open_tab("/")
  tab.click("Copy the minutes")
  copied = tab.copied() else panic("nothing was copied")
  lines = copied.lines()
  expect lines[..3]
    == ["WINNERS", "Funniest: Maya Okafor (48 votes)", "Best Dressed: Theo Lindqvist (33 votes)"]
  expect lines[7..24] == [
    "Most Athletic: tied between Lucy Tran and Marcus Bell",
    "Best Singer: Marcus Bell (27 votes), unless a ruling moves it",
    "Biggest Bookworm: Jonah Weiss (30 votes)",
    "Always Late: left empty",
    "",
    "TIES TO BREAK",
    "Who gets Most Athletic? Lucy Tran and Marcus Bell have 35 votes each, and no clause separates them.",
    "",
    "RULEBOOK",
    "1.1 Every title is open only to Seniors.",
    "1.2 Every title is closed to Yearbook staff.",
    "2.1 Every title needs at least 10 votes.",
    "3.1 Nobody holds more than 1 award.",
    "4.1 Which title a winner keeps: The one with the most votes.",
    "4.2 Which title a winner keeps: The one with the biggest lead.",
    "",
    "HOW THE TITLES MOVED",
  ]

  expect lines.count(line => line.contains("gives it up")) == 6
}

test "a tie of four names all four, though the frame only has room for three" {
  var book = example.yearbook()
  book.set_votes(27, 6, 35)
  book.set_votes(27, 10, 35)
  tab = open_blank_tab()
  tab.store(:local, "yearbook", json.encode(book))
  tab.visit("/")
  expect winners(tab)[6] == "Dev Patel, Lucy Tran, Marcus Bell and Omar Haddad"
  expect tab.texts(css(".choice strong"))
    == ["Pick Dev Patel", "Pick Lucy Tran", "Pick Marcus Bell", "Pick Omar Haddad"]
}

test "the minutes don't give a student titles that they still have to choose between" {
  tab = open_tab("/")
  tab.click("Remove clause 4.1")
  tab.click("Remove clause 4.1")
  tab.click("Copy the minutes")
  copied = tab.copied() else panic("nothing was copied")
  expect copied.lines()[1..4] == [
    "Funniest: waiting on a ruling about Maya Okafor",
    "Best Dressed: waiting on a ruling about Maya Okafor",
    "Most Likely to Travel the World: waiting on a ruling about Maya Okafor",
  ]
}
