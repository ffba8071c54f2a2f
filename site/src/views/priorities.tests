import test_tabs { css, open_tab }
import ../helpers { remove_both_keep_clauses, winner_of, winners }

with test_tabs

test "a new keep clause comes last, and takes over when it's moved to the top" {
  tab = open_tab("/")
  tab.click("Add a clause on which title is kept")
  tab.click("The one they asked to keep")
  expect winners(tab)[..3] == ["Maya Okafor", "Theo Lindqvist", "Omar Haddad"]
  tab.focus(css("[data-article=keep] li:nth-child(3) > button"))
  for key in ["space", "up", "up", "space"] { tab.press(key) }
  expect tab.texts(css("[data-article=keep] .number")) == ["4.1", "4.2", "4.3"]
  expect winners(tab)[..3] == ["Jonah Weiss", "Theo Lindqvist", "Maya Okafor"]
}

test "a particular title can be kept ahead of the rest" {
  tab = open_tab("/")
  remove_both_keep_clauses(tab)
  expect tab.count(css(".stamp", text: "Needs a ruling")) == 3
  tab.click("Add a clause on which title is kept")
  tab.click("A particular title")
  tab.click(css("[role=menuitem]", text: "Best Dressed"))
  expect winners(tab)[..2] == ["Jonah Weiss", "Maya Okafor"]
}

test "a clause on level votes settles the tie, and can't be added twice" {
  tab = open_tab("/")
  tab.click("Add a clause on level votes")
  tab.click("Whoever has the most votes across all titles")
  expect winner_of(tab, "Most Athletic") == "Marcus Bell"
  expect winner_of(tab, "Best Singer") == "Dev Patel"
  tab.click("Add a clause on level votes")
  expect tab.is_disabled(
    css("[role=menuitem]", text: "Whoever has the most votes across all titles")
  )
  tab.click("Whoever qualifies for the fewest titles")
  tab.click("Remove clause 5.1")
  expect winner_of(tab, "Most Athletic") == "Lucy Tran"
}

test "a group that both students are in settles nothing" {
  tab = open_tab("/")
  tab.click("Add a clause on level votes")
  tab.click("Whoever is in a group")
  tab.click(css("[role=menuitem]", text: "Varsity"))
  expect tab.is_visible("Remove clause 5.1")
  expect winner_of(tab, "Most Athletic") == "Lucy Tran and Marcus Bell"
}

test "the order of the clauses on level votes decides which one settles the tie" {
  tab = open_tab("/")
  for clause in [
    "Whoever has the most votes across all titles",
    "Whoever qualifies for the fewest titles",
  ] {
    tab.click("Add a clause on level votes")
    tab.click(clause)
  }

  expect winner_of(tab, "Most Athletic") == "Marcus Bell"
  tab.focus("Move Whoever qualifies for the fewest titles")
  for key in ["space", "up", "space"] { tab.press(key) }
  expect winner_of(tab, "Most Athletic") == "Lucy Tran"
}
