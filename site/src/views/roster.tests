import random
import test_tabs { BrowserTab, css, open_tab }
import ../helpers {
  enter, open_blank, open_screen, open_with, paste_class, paste_tallies, remove_both_keep_clauses,
  rule, winner_of, winners,
}

with test_tabs

test "a new student can only win once they're in the right group" {
  tab = open_tab("/")
  open_screen(tab, "roster")
  enter(tab, "New student", "Zoë Adams")
  expect tab.value("New student") == ""
  open_screen(tab, "tallies")
  enter(tab, "Votes for Zoë Adams", "60")
  expect tab.texts(css(".standing")).last() == "Not eligible (1.1)"
  open_screen(tab, "roster")
  enter(tab, "Groups of Zoë Adams", "seniors")
  open_screen(tab, "winners")
  expect winners(tab)[..2] == ["Zoë Adams", "Maya Okafor"]
}

fn groups_of(tab: BrowserTab, student: Str) -> List<Text> {
  tab.texts(css("tr:has([aria-label='Name of {student}']) .chip"))
    .map(chip => chip.replace(" ×", ""))
}

test "Enter gives the group that was typed, and a click takes a suggestion" {
  tab = open_blank()
  paste_class(tab, "Ana Reyes, Female, Junior Varsity\nBen Cole\nCy Diaz, Varsity")
  paste_tallies(tab, "Best Dressed Girl, Ben Cole, 9\nBest Dressed Girl, Ana Reyes, 5")
  tab.click("Add an eligibility clause")
  tab.type("Access in clause 1.1", "open only to")
  tab.type("Who in clause 1.1", "Female")
  open_screen(tab, "roster")
  for typed in ["Male", "varsity", "male"] { enter(tab, "Groups of Ben Cole", typed) }
  expect groups_of(tab, "Ben Cole") == ["Male", "Varsity"]

  tab.type("Groups of Cy Diaz", "Jun")
  tab.click(css("[role=option]", text: "Junior Varsity"))
  open_screen(tab, "winners")
  expect winners(tab) == ["Ana Reyes"]
  open_screen(tab, "roster")
  expect groups_of(tab, "Cy Diaz") == ["Varsity", "Junior Varsity"]
  expect tab.count(css("option", text: "Jun")) == 0 and tab.count(css("option", text: "Male")) == 1
}

test "a comma or a semicolon ends a group's name, but not in quotation marks, which stay in it" {
  tab = open_blank()
  paste_class(tab, "Ana Reyes\nBen Cole")
  for (student, typed) in [("Ana Reyes", "Band, Choir; Chess"), ("Ben Cole", `"Track, Field"`)] {
    tab.click("Groups of {student}")
    for letter in typed.chars {
      tab.press(if letter == ' ' { "space" } else { "{letter}" })
    }

    tab.press("enter")
  }

  expect groups_of(tab, "Ana Reyes") == ["Band", "Choir", "Chess"]
  expect groups_of(tab, "Ben Cole") == [`"Track, Field"`]
}

// Most of these are part of another, and some are the same name.
const group_texts: List<Text> = [
  "", " ", "a", "Male", " MALE", "Female", "Var", "Varsity", "varsity ", "Junior  varsity", "Jun",
]

fn plain(name: Str) -> Text { name.lower_ascii().replace("  ", " ").trim() }

// Opening the page is slow, so this makes a few long runs in place of many short ones.
test "Enter gives a student just the group that's in the field, whatever is suggested" {
  set_time_limit(2m)
  var rng = random.new(each(1, 2)), expected = List<Text>()
  tab = open_blank()
  paste_class(tab, "Ana, Female, Junior Varsity, Varsity\nBen")
  for _ in 0..20 {
    if expected.size > 2 {
      tab.click(css("tr:has([aria-label='Name of Ben']) .chip:first-child .chip-remove"))
      _ = expected.remove(0)
    }

    (typed, before) = (group_texts[rng.below(group_texts.size)], tab.stored(:local, "yearbook"))
    tab.click("Groups of Ben")
    enter(tab, "Groups of Ben", typed)
    if typed.is_blank() or expected.has(plain(typed)) {
      expect tab.stored(:local, "yearbook") == before
    } else {
      expected.push(plain(typed))
    }

    expect groups_of(tab, "Ben").map(plain) == expected
  }
}

test "the arrow keys and Enter take a suggestion" {
  set_time_limit(2m)
  tab = open_blank()
  paste_class(tab, "Ana, Junior Varsity\nBen, Varsity\nCy")
  (student, typed) = each(("Cy", ""), ("Cy", "Jun"), ("Cy", "varsity"), ("Ben", "varsity"))
  before = groups_of(tab, student)
  tab.click("Groups of {student}")
  tab.type("Groups of {student}", typed)
  tab.press("down")
  tab.press("enter")
  expect groups_of(tab, student) == before + ["Junior Varsity"]
}

test "a group that's put back in the field is corrected to what's typed there" {
  set_time_limit(2m)
  tab = open_blank()
  paste_class(tab, "Ana, Female, Junior Varsity\nBen, Varsity")
  tab.press_in("Groups of Ben", "backspace")
  expect tab.value("Groups of Ben") == "Varsity"
  tab.click("Groups of Ben")
  corrected = each("Varsity", "Male")
  if corrected != "Varsity" { tab.type("Groups of Ben", corrected) }
  tab.press("enter")
  expect groups_of(tab, "Ben") == [corrected]
}

test "a student keeps the title that they asked for, if a clause says so" {
  tab = open_tab("/")
  remove_both_keep_clauses(tab)
  tab.click("Add a clause on which title is kept")
  tab.click("The one they asked to keep")
  open_screen(tab, "roster")
  tab.type("Title that Maya Okafor asked to keep", "Best Dressed")
  open_screen(tab, "winners")
  expect winners(tab)[..2] == ["Jonah Weiss", "Maya Okafor"]
}

test "renaming a student doesn't settle a tie" {
  tab = open_tab("/")
  open_screen(tab, "roster")
  enter(tab, "Name of Marcus Bell", "lucy tran")
  expect tab.is_visible("There’s already a student called Lucy Tran.")
  enter(tab, "Name of Marcus Bell", "Aaron Abbott")
  open_screen(tab, "winners")
  expect winner_of(tab, "Most Athletic") == "Aaron Abbott and Lucy Tran"
}

test "a student's places and rulings go with them, and Undo brings it all back" {
  tab = open_tab("/")
  rule(tab, "Pick Marcus Bell")
  open_screen(tab, "roster")
  tab.click("Remove Marcus Bell")
  open_screen(tab, "winners")
  expect winners(tab)[6..8] == ["Lucy Tran", "Dev Patel"] and tab.count(css(".rulings")) == 0
  tab.click("Undo")
  expect winners(tab)[6..8] == ["Marcus Bell", "Dev Patel"]
}

fn remove(tab: BrowserTab, student: Str) {
  open_screen(tab, "roster")
  tab.click("Remove {student}")
  open_screen(tab, "winners")
}

// Ana had 20 of the 25 votes for Funniest, which needs half of them, and has left the school.
fn open_without_ana() -> BrowserTab {
  tab = open_with("Funniest,Ana,20\nFunniest,Ben,3\nFunniest,Cy,2")
  tab.click("Add a minimum")
  tab.type("Unit in clause 2.1", "% of its votes")
  enter(tab, "Amount in clause 2.1", "50")
  remove(tab, "Ana")
  tab
}

test "removing a student doesn't lower the minimum" {
  tab = open_without_ana()
  expect winners(tab) == ["Left empty"]
  tab.reload()
  expect winners(tab) == ["Left empty"]
  expect_tally(tab, cast: 25, needed: 13, removed: 20)
  expect tab.texts(css(".percent")) == ["12%", "8%"]
  remove(tab, "Cy")
  expect_tally(tab, cast: 25, needed: 13, removed: 22)

  tab.click("Discard these votes")
  expect_tally(tab, cast: 3, needed: 2, removed: none)
  tab.click("Undo")
  expect_tally(tab, cast: 25, needed: 13, removed: 22)
  tab.click("Redo")
  open_screen(tab, "winners")
  expect winners(tab) == ["Ben"]
}

fn expect_tally(tab: BrowserTab, cast: Int, needed: Int, removed: Int?) {
  open_screen(tab, "tallies")
  expect tab.texts(css(".facts"))
    == ["{cast} votes cast. A winner needs at least {needed}, which is the mark on each bar."]
  expect tab.texts(css(".removed span")).first()
    == removed.map(sum => "Votes for removed students: {sum}")
  expect tab.is_visible("Discard these votes") == (removed is not none)
}

test "a pasted tally replaces the votes for removed students too" {
  tab = open_without_ana()
  paste_tallies(tab, "Funniest,Ben,3\nFunniest,Cy,2")
  expect_tally(tab, cast: 5, needed: 3, removed: none)
  open_screen(tab, "winners")
  expect winners(tab) == ["Ben"]
}

test "removing a student doesn't change which title has the biggest share" {
  tab = open_with("Funniest,Ana,10\nFunniest,Dee,9\nFunniest,Ben,1\nKindest,Ana,6\nKindest,Cy,4")
  tab.click("Add a clause on which title is kept")
  tab.click("The one with the biggest share of its vote")
  expect winners(tab) == ["Dee", "Ana"]
  remove(tab, "Dee")
  expect winners(tab) == ["Ben", "Ana"]
  open_screen(tab, "handovers")
  expect tab.has_text(css(".move p"), "Kindest: 6 of 10 (60%) against 10 of 20 (50%).")
}
