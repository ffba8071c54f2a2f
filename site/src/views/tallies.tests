import test_tabs { css, open_tab }
import ../helpers { enter, open_screen, open_tally, rule, winner_of, winners }

with test_tabs

test "a portrait opens its title's tally, with everyone's standing" {
  tab = open_tab("/")
  open_tally(tab, "Most Likely to Travel the World")
  expect tab.texts(css(".facts"))
    == ["112 votes cast. A winner needs at least 10, which is the mark on each bar."]
  expect tab.texts(css(".person"))[..6]
    == ["Maya Okafor", "Ivy Chen", "Priya Raman", "Omar Haddad", "Lucy Tran", "Ben Carter"]
  expect tab.texts(css(".percent"))[..6] == ["33%", "26%", "21%", "13%", "6%", "0%"]
  expect tab.texts(css(".standing"))[..6] == [
    "Gave it up",
    "Not eligible (1.2)",
    "Gave it up",
    "Winner",
    "Below the minimum (2.1)",
    "No votes",
  ]
  expect tab.value("Votes for Omar Haddad") == "15"
  expect tab.texts(css(".history h4")) == ["Round 1", "Round 2"]

  // The bars are measured against Maya's 37 votes.
  expect tab.count(css(`.bar.winning[style*="40%"]`)) == 1
  expect tab.count(css(`.mark[style*="27%"]`)) == 12

  tab.click("Best Singer")
  expect tab.texts(css(".standing"))[..2] == ["Winner, for now", "In line"]
  tab.click("Most Athletic")
  expect tab.texts(css(".standing"))[..3] == ["Tied", "Tied", "In line"]
}

test "a corrected count moves the titles, a blank is no votes, and nonsense is refused" {
  tab = open_tab("/")
  open_tally(tab, "Best Dressed")
  enter(tab, "Votes for Maya Okafor", "49")
  enter(tab, "Votes for Theo Lindqvist", "")
  enter(tab, "Votes for Sofia Marquez", "-4")
  tab.click(css("h1"))
  expect tab.has_text(css(".facts"), "87 votes cast")
  open_screen(tab, "winners")
  expect winners(tab)[..2] == ["Jonah Weiss", "Maya Okafor"]
}

test "a count that's typed but not entered goes to its own title" {
  tab = open_tab("/")
  open_tally(tab, "Best Dressed")
  tab.type("Votes for Maya Okafor", "5")
  tab.click("Funniest")
  expect tab.value("Votes for Maya Okafor") == "48"
  tab.click("Best Dressed")
  expect tab.value("Votes for Maya Okafor") == "5"
}

test "a third student in a tie reopens it" {
  tab = open_tab("/")
  rule(tab, "Pick Lucy Tran")
  open_tally(tab, "Most Athletic")
  enter(tab, "Votes for Dev Patel", "35")
  open_screen(tab, "winners")
  expect winner_of(tab, "Most Athletic") == "Dev Patel, Lucy Tran and Marcus Bell"
  expect tab.count(css(".lapsed")) == 1
}

test "a title can be added, renamed and removed, but not given a name that's taken" {
  tab = open_tab("/")
  open_screen(tab, "tallies")
  enter(tab, "New title", "best smile")
  expect tab.is_visible("There’s already a title called Best Smile.")
  enter(tab, "New title", "Best Laugh")
  enter(tab, "Votes for Dev Patel", "12")
  enter(tab, "Name of Best Laugh", " ")
  expect tab.is_visible("A title needs a name.") and tab.value("Name of Best Laugh") == "Best Laugh"
  enter(tab, "Name of Best Laugh", "Loudest Laugh")
  open_screen(tab, "winners")
  expect winner_of(tab, "Loudest Laugh") == "Dev Patel"

  tab.type("Title in clause 1.2", "Loudest Laugh")
  open_tally(tab, "Loudest Laugh")
  tab.click("Remove Loudest Laugh")
  expect tab.is_visible("Removed Loudest Laugh, and 1 clause about that title.")
  expect tab.is_visible("Name of Funniest") and not tab.is_visible("Remove clause 1.2")
}

test "the strictest minimum is the one that's needed, until it's removed" {
  tab = open_tab("/")
  open_tally(tab, "Funniest")
  tab.click("Add a minimum")
  tab.type("Unit in clause 2.2", "% of its votes")
  enter(tab, "Amount in clause 2.2", "15")

  // 15% of 114 is 17.1, so Dev's 17 votes aren't enough.
  expect tab.has_text(css(".facts"), "needs at least 18,")
  expect tab.texts(css(".standing"))[2] == "Below the minimum (2.2)"
  tab.click("Remove clause 2.2")
  expect tab.has_text(css(".facts"), "needs at least 10,")
}
