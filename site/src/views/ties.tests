import test_tabs { BrowserTab, css, open_tab }
import ../helpers {
  choose_tally, enter, open_saved, open_screen, open_with, paste_tallies, remove_both_keep_clauses,
  rule, winner_of, winners,
}

with test_tabs

test "a ruling does what its forecast said, and withdrawing it reopens the tie" {
  tab = open_tab("/")
  expect tab.texts(css(".tie h3")) == ["Who gets Most Athletic?"]
  expect tab.texts(css(".tie p"))
    == ["Lucy Tran and Marcus Bell have 35 votes each, and no clause separates them."]
  expect tab.texts(css(".choice small"))
    == ["Nothing else moves.", "Then Best Singer goes to Dev Patel."]

  rule(tab, "Pick Marcus Bell")
  expect winners(tab)[6..8] == ["Marcus Bell", "Dev Patel"]
  expect tab.count(css(".tie")) == 0 and tab.count(css(".stamp")) == 0
  expect tab.texts(css(".rulings li p"))
    == ["Marcus Bell goes ahead of Lucy Tran for Most Athletic."]

  tab.reload()
  tab.click("Withdraw ruling 1")
  rule(tab, "Pick Lucy Tran")
  expect winners(tab)[6..8] == ["Lucy Tran", "Marcus Bell"]
}

test "a ruling is set aside while its tie is gone, and applies again when it's back" {
  tab = open_tab("/")
  rule(tab, "Pick Marcus Bell")
  tab.click("Add a clause on level votes")
  tab.click("Whoever qualifies for the fewest titles")
  expect winner_of(tab, "Most Athletic") == "Lucy Tran" and tab.count(css(".lapsed")) == 1
  tab.click("Remove clause 5.1")
  expect winner_of(tab, "Most Athletic") == "Marcus Bell" and tab.count(css(".lapsed")) == 0
}

test "with room for two of three titles, nothing is ruled until two are ticked" {
  tab = open_tab("/")
  enter(tab, "Awards per student", "2")
  remove_both_keep_clauses(tab)
  expect tab.texts(css(".tie h3"))
    == ["Who gets Most Athletic?", "Which 2 titles does Maya Okafor keep?"]
  rule(tab, "Keep Funniest")
  rule(tab, "Keep Funniest")
  rule(tab, "Keep Best Dressed")
  expect tab.count(css(".choice[aria-pressed=true]")) == 1 and tab.count(css(".rulings")) == 0
  rule(tab, "Keep Most Likely to Travel the World")
  expect winners(tab)[..3] == ["Jonah Weiss", "Maya Okafor", "Maya Okafor"]
  expect tab.texts(css(".rulings li p"))
    == ["Maya Okafor keeps Best Dressed and Most Likely to Travel the World rather than Funniest."]
}

test "a double click makes one ruling" {
  tab = open_tab("/")
  remove_both_keep_clauses(tab)
  tab.double_click(css(".choice strong", text: "Pick Lucy Tran"))
  expect tab.count(css(".rulings li")) == 1
}

test "a forecast warns of an empty title, and of another ruling" {
  tab = open_tab("/")
  enter(tab, "Amount in clause 2.1", "21")
  expect tab.texts(css(".choice small"))[1] == "Then Best Singer is left empty."
  remove_both_keep_clauses(tab)
  expect tab.texts(css(".choice small"))[1] == "Then 2 titles need another ruling."
}

test "withdrawing one ruling leaves the others" {
  tab = open_tab("/")
  remove_both_keep_clauses(tab)
  rule(tab, "Pick Lucy Tran")
  rule(tab, "Keep Funniest")
  tab.click("Withdraw ruling 2")
  expect tab.texts(css(".rulings li p"))
    == ["Lucy Tran goes ahead of Marcus Bell for Most Athletic."]
  expect tab.texts(css(".tie h3")) == ["Which title does Maya Okafor keep?"]
}

test "a ruling only settles the tie that was seen, and counts again when its votes come back" {
  tab = open_with("Funniest,Ana,5\nFunniest,Ben,5\nFunniest,Cy,2")
  rule(tab, "Pick Ana")
  paste_tallies(tab, "Funniest,Ana,41\nFunniest,Ben,41\nFunniest,Cy,12")
  open_screen(tab, "winners")
  expect winners(tab) == ["Ana and Ben"] and tab.texts(css(".tie h3")) == ["Who gets Funniest?"]
  expect tab.texts(css(".lapsed span")) == ["Ana goes ahead of Ben for Funniest."]
  expect tab.texts(css(".lapsed small"))
    == ["Not in use, because the votes have changed. It was made at 5 votes each."]

  rule(tab, "Pick Ben")
  expect winners(tab) == ["Ben"]
  paste_tallies(tab, "Funniest,Ana,5\nFunniest,Ben,5\nFunniest,Cy,3")
  open_screen(tab, "winners")
  expect winners(tab) == ["Ana"] and tab.count(css(".tie")) == 0
  expect tab.texts(css(".lapsed span")) == ["Ben goes ahead of Ana for Funniest."]
  expect tab.texts(css(".lapsed small"))
    == ["Not in use, because the votes have changed. It was made at 41 votes each."]
}

fn correct(tab: BrowserTab, title: Str, student: Str, votes: Int) {
  choose_tally(tab, title)
  enter(tab, "Votes for {student}", "{votes}")
  open_screen(tab, "winners")
}

test "a double click withdraws one ruling" {
  tab = open_with("""
    Funniest, Ana Reyes, 9
    Funniest, Ben Cole, 9
    Kindest, Cy Diaz, 5
    Kindest, Di Eng, 5
    """)
  rule(tab, "Pick Ana Reyes")
  rule(tab, "Pick Cy Diaz")
  correct(tab, "Funniest", "Ana Reyes", 10)
  tab.double_click("Withdraw ruling 1")
  expect tab.texts(css(".rulings li p")) == ["Cy Diaz goes ahead of Di Eng for Kindest."]
}

test "a ruling on a student's titles goes by that student's counts, and nobody else's" {
  tab = open_with("Funniest,Ana,9\nFunniest,Ben,4\nKindest,Ana,7\nKindest,Cy,3")
  rule(tab, "Keep Kindest")
  expect winners(tab) == ["Ben", "Ana"]
  correct(tab, "Funniest", "Ben", 5)
  expect winners(tab) == ["Ben", "Ana"] and tab.count(css(".lapsed, .tie")) == 0

  correct(tab, "Funniest", "Ana", 60)
  expect tab.texts(css(".stamp")) == ["Needs a ruling", "Needs a ruling"]
  expect tab.texts(css(".tie h3")) == ["Which title does Ana keep?"]
  expect tab.texts(css(".lapsed small")) == [
    "Not in use, because the votes have changed. It was made at 9 votes for Funniest and 7 votes for Kindest.",
  ]

  tab.click("Undo")
  expect winners(tab) == ["Ben", "Ana"] and tab.count(css(".lapsed, .tie")) == 0
  tab.click("Redo")
  expect tab.count(css(".lapsed")) == 1 and tab.count(css(".tie")) == 1
}

// The page wrote this before rulings had votes.
const older_save = `{"vote":{"students":[{"id":2,"name":"Ana","groups":[],"look":2},`
  + `{"id":3,"name":"Ben","groups":[],"look":3},{"id":4,"name":"Cy","groups":[],"look":4}],`
  + `"titles":[{"id":1,"name":"Funniest","tally":[[2,5],[3,5],[4,2]]}]},`
  + `"rules":{"eligibility":[],"minimums":[],"limit":1,"keeps":[],"tiebreaks":[]},`
  + `"rulings":[{"tie":{"subject":{"title":1},"options":[2,3],"seats":1},"chosen":[2]}],`
  + `"next_id":5}`

test "an older save's ruling is taken as made on the votes in that save" {
  tab = open_saved(older_save)
  expect winners(tab) == ["Ana"] and tab.count(css(".alert, .award .badge")) == 0
  correct(tab, "Funniest", "Ana", 6)
  correct(tab, "Funniest", "Ben", 6)
  tab.reload()
  expect tab.texts(css(".tie h3")) == ["Who gets Funniest?"]
  expect tab.has_text(css(".lapsed small"), "It was made at 5 votes each.")
}

test "what was ticked in a tie is forgotten if another tab changes its votes" {
  one = open_with("Funniest,Ana,9\nKindest,Ana,7\nTallest,Ana,5")
  enter(one, "Awards per student", "2")
  rule(one, "Keep Tallest")
  expect one.count(css(".choice[aria-pressed=true]")) == 1
  correct(open_tab("/"), "Funniest", "Ana", 60)
  expect one.count(css(".choice")) == 3 and one.count(css(".choice[aria-pressed=true]")) == 0
}
