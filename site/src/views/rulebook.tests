import test_tabs { css, open_tab }
import ../helpers { choose_tally, enter, saved_book, winner_of, winners }

with test_tabs

test "a higher limit lets the popular senior keep more" {
  tab = open_tab("/")
  enter(tab, "Awards per student", "2")
  expect winners(tab)[..3] == ["Maya Okafor", "Maya Okafor", "Priya Raman"]
  enter(tab, "Awards per student", "3")
  expect winners(tab)[..3] == ["Maya Okafor", "Maya Okafor", "Maya Okafor"]
}

test "a limit or a minimum that makes no sense changes nothing" {
  text = each("0", "-1", "1.5", "", "100000")
  tab = open_tab("/")
  before = winners(tab)
  enter(tab, "Awards per student", text)
  if text != "0" { enter(tab, "Amount in clause 2.1", text) }
  tab.click(css("h1"))
  expect winners(tab) == before
  expect tab.value("Awards per student") == "1" and tab.value("Amount in clause 2.1") == "10"
}

test "the minimum decides whether the last title is filled" {
  tab = open_tab("/")
  enter(tab, "Amount in clause 2.1", "7")
  expect winner_of(tab, "Always Late") == "Dev Patel"
  enter(tab, "Amount in clause 2.1", "8")
  expect winner_of(tab, "Always Late") == "Left empty"
}

test "a minimum can be a percentage, and can cover just one title" {
  tab = open_tab("/")
  tab.click("Add a minimum")
  tab.type("Title in clause 2.2", "Most Likely to Travel the World")
  tab.type("Unit in clause 2.2", "% of its votes")

  // Omar has 15 of the 112 votes, which is 13.4%.
  enter(tab, "Amount in clause 2.2", "13")
  expect winners(tab)[2] == "Omar Haddad"
  enter(tab, "Amount in clause 2.2", "14")
  expect winners(tab)[2] == "Left empty"
  enter(tab, "Amount in clause 2.2", "90")
  expect winners(tab)[..3] == ["Maya Okafor", "Theo Lindqvist", "Left empty"]
}

test "removing a clause removes that one, and renumbers the next" {
  tab = open_tab("/")
  tab.click("Remove clause 1.1")
  expect winner_of(tab, "Always Late") == "Ben Carter" and winners(tab)[2] == "Omar Haddad"
  tab.click("Remove clause 1.1")
  expect winners(tab)[2] == "Ivy Chen" and tab.is_visible("Anyone can win any title.")
}

test "a double click removes one clause, and one Undo brings it back" {
  tab = open_tab("/")
  tab.double_click("Remove clause 1.1")
  expect tab.texts(css("[data-article=eligibility] .effect")) == ["Rules out Ivy Chen"]
  expect winner_of(tab, "Most Likely to Travel the World") == "Omar Haddad"
  tab.click("Undo")
  expect tab.count(css("[data-article=eligibility] .clause")) == 2 and tab.is_disabled("Undo")

  tab.click("Add a minimum")
  tab.double_click("Remove clause 2.1")
  expect tab.value("Amount in clause 2.1") == "5"
}

test "a new eligibility clause does nothing until it's filled in" {
  tab = open_tab("/")
  before = winners(tab)
  tab.click("Add an eligibility clause")
  tab.click("Add an eligibility clause")
  tab.type("Title in clause 1.3", "Funniest")
  expect winners(tab) == before and not tab.is_visible("Who in clause 1.4")
  tab.type("Who in clause 1.3", "Maya Okafor")
  expect winners(tab)[..2] == ["Jonah Weiss", "Maya Okafor"]
  expect tab.is_focused("Who in clause 1.3")

  tab.type("Who in clause 1.3", "Drama club")
  expect winners(tab)[0] == "Left empty"
  tab.type("Access in clause 1.3", "open only to")
  expect winners(tab) == before

  tab.click("Add an eligibility clause")
  tab.click("Remove clause 1.4")
  expect tab.count(css("[data-article=eligibility] .clause")) == 3
}

test "an unfinished clause whose title is removed is about every title, and still isn't saved" {
  tab = open_tab("/")
  tab.click("Add an eligibility clause")
  tab.type("Title in clause 1.3", "Funniest")
  choose_tally(tab, "Funniest")
  tab.click("Remove Funniest")
  expect tab.value("Title in clause 1.3") == ""  // That's the value of "Every title".
  expect saved_book(tab).rules.eligibility.size == 2
  tab.type("Who in clause 1.3", "Varsity")
  expect saved_book(tab).rules.eligibility[2].scope == :every_title
}

test "typing a student's name in a new clause bars that student" {
  tab = open_tab("/")
  tab.click("Add an eligibility clause")
  tab.focus("Who in clause 1.3")
  for letter in "sofia".chars { tab.press("{letter}") }
  expect tab.texts(css("[data-article=eligibility] .effect"))[2] == "Rules out Sofia Marquez"
}

test "whatever is typed for who, a new clause ends up as one that was already there does" {
  set_time_limit(2m)
  typed = each("jonah", "hana", "dev", "marc", "varsity", "year")
  tab = open_tab("/")
  tab.click("Add an eligibility clause")
  for number in ["1.3", "1.2"] {
    tab.focus("Who in clause {number}")
    for letter in typed.chars { tab.press("{letter}") }
  }

  expect tab.value("Who in clause 1.3") == tab.value("Who in clause 1.2")
}

test "each clause says what it's doing to this vote" {
  tab = open_tab("/")
  tab.click("Add a clause on level votes")
  tab.click("Whoever qualifies for the fewest titles")
  tab.click("Add a clause on level votes")
  tab.click("Whoever has the most votes across all titles")
  expect tab.texts(css(".effect")) == [
    "Rules out Ben Carter",
    "Rules out Ivy Chen",
    "8 nominations fall short",
    "Decides 6 handovers",
    "Not needed in this vote",
    "Separates students in 1 title",
    "Not needed in this vote",
  ]
}
