import test_tabs { BrowserTab, css, open_tab }
import ../helpers {
  choose_tally, count_ballots, counts, enter, expect_notices, open_blank, open_class, open_screen,
  paste_class, paste_sheet, preview_ballots, rule, winners,
}

with test_tabs

fn open_sheet() -> BrowserTab {
  tab = open_class()
  paste_sheet(tab)
  tab
}

fn show_choices(tab: BrowserTab) {
  open_screen(tab, "tallies")
  if tab.is_visible("Show your choices") { tab.click("Show your choices") }
}

fn pick_for(tab: BrowserTab, spelling: Str, suggestion: Str) {
  show_choices(tab)
  tab.click("Who {spelling} is")
  tab.click(css("[role=option]", text: suggestion))
}

fn withdraw(tab: BrowserTab, spelling: Str) {
  show_choices(tab)
  tab.click("Withdraw the choice for {spelling}")
}

fn choose_ana_and_nobody(tab: BrowserTab) {
  pick_for(tab, "Anna Reyes", "Ana Reyes")
  pick_for(tab, "idk", "Nobody")
}

// Each spelling, and then its votes.
fn to_check(tab: BrowserTab) -> List<Text> {
  open_screen(tab, "tallies")
  tab.texts(css(".unchecked :is(.spelling, .votes)"))
}

test "each unchecked spelling is listed once, most votes first, and nothing is picked for it" {
  tab = open_sheet()
  expect to_check(tab) == ["Anna Reyes", "3", "idk", "1"]
  tab.click("Who Anna Reyes is")
  expect tab.texts(css("[role=option]"))
    == ["Ana Reyes", "New student", "Nobody", "Ben Cole", "Cy Diaz"]
  tab.press("enter")
  tab.type("Who Anna Reyes is", "cy")
  expect tab.texts(css("[role=option]")) == ["Cy Diaz"]
  tab.click(css("h1", text: "Yearbook Award Rule Builder"))
  expect to_check(tab) == ["Anna Reyes", "3", "idk", "1"] and tab.value("Who Anna Reyes is") == ""
}

test "a choice can be made, changed after a reload and withdrawn, and the votes cast stay" {
  set_time_limit(2m)
  tab = open_sheet()
  pick_for(tab, "Anna Reyes", "Ana Reyes")
  expect counts(tab, "Funniest") == "7 cast: Ana 3, Ben 2, Cy 1, Unchecked votes: 1"
  expect counts(tab, "Kindest") == "5 cast: Cy 3, Ana 1, Ben 1"
  expect_notices(tab, ["1 vote has a name to check."])
  expect winners(tab) == ["Ana Reyes", "Cy Diaz"]

  open_screen(tab, "tallies")
  tab.click("Count the rest as nobody")
  expect counts(tab, "Funniest") == "7 cast: Ana 3, Ben 2, Cy 1, Votes for nobody: 1"
  expect_notices(tab, [])

  tab.reload()
  show_choices(tab)
  expect tab.texts(css(".chosen :is(.spelling, .votes)")) == ["Anna Reyes", "3", "idk", "1"]
  expect tab.value("Who Anna Reyes is") == "Ana Reyes" and tab.value("Who idk is") == "Nobody"
  pick_for(tab, "Anna Reyes", "Ben Cole")
  expect tab.value("Who Anna Reyes is") == "Ben Cole"
  expect counts(tab, "Funniest") == "7 cast: Ben 4, Ana 1, Cy 1, Votes for nobody: 1"
  expect counts(tab, "Kindest") == "5 cast: Cy 3, Ben 2"

  withdraw(tab, "Anna Reyes")
  expect counts(tab, "Funniest")
    == "7 cast: Ben 2, Ana 1, Cy 1, Unchecked votes: 2, Votes for nobody: 1"
  expect counts(tab, "Kindest") == "5 cast: Cy 3, Ben 1, Unchecked votes: 1"
  expect_notices(tab, ["3 votes have names to check."])
}

test "votes for nobody count toward a minimum that's a percentage" {
  tab = open_class()
  tab.click("Add a minimum")
  tab.type("Unit in clause 2.1", "% of its votes")
  enter(tab, "Amount in clause 2.1", "50")
  paste_sheet(tab)
  choose_ana_and_nobody(tab)
  expect counts(tab, "Funniest") == "7 cast: Ana 3, Ben 2, Cy 1, Votes for nobody: 1"
  expect tab.has_text(css(".facts"), "needs at least 4,")
  expect tab.texts(css(".percent")) == ["43%", "29%", "14%"]
  open_screen(tab, "winners")
  expect winners(tab) == ["Left empty", "Cy Diaz"]
}

test "no choice takes from a typed count, and a removal forgets the student's spellings" {
  tab = open_sheet()
  choose_ana_and_nobody(tab)
  choose_tally(tab, "Funniest")
  enter(tab, "Votes for Ana Reyes", "5")
  withdraw(tab, "Anna Reyes")
  expect counts(tab, "Funniest") == "9 cast: Ana 5, Ben 2, Cy 1, Votes for nobody: 1"
  expect counts(tab, "Kindest") == "5 cast: Cy 3, Ben 1, Unchecked votes: 1"

  pick_for(tab, "Anna Reyes", "Ana Reyes")
  open_screen(tab, "roster")
  tab.click("Remove Ana Reyes")
  expect counts(tab, "Funniest")
    == "9 cast: Ben 2, Cy 1, Votes for nobody: 1, Votes for removed students: 5"
  expect counts(tab, "Kindest") == "5 cast: Cy 3, Ben 1, Votes for removed students: 1"
  expect_notices(tab, [])

  paste_sheet(tab)
  expect to_check(tab) == ["Anna Reyes", "3", "ana reyes", "1"]
  expect counts(tab, "Funniest") == "7 cast: Ben 2, Cy 1, Unchecked votes: 3, Votes for nobody: 1"
  expect counts(tab, "Kindest") == "5 cast: Cy 3, Ben 1, Unchecked votes: 1"
}

test "typing the count that's already there keeps it too, but a visit or nonsense doesn't" {
  set_time_limit(2m)
  tab = open_sheet()
  choose_ana_and_nobody(tab)
  tab.click("Votes for Ana Reyes")
  typed = each("3", "-4", "")
  if typed != "" {
    tab.type("Votes for Ana Reyes", "")
    tab.type("Votes for Ana Reyes", typed)
  }

  tab.press(each("enter", "tab"))
  withdraw(tab, "Anna Reyes")
  expect counts(tab, "Funniest")
    == if typed == "3" {
      "7 cast: Ana 3, Ben 2, Cy 1, Votes for nobody: 1"
    } else {
      "7 cast: Ben 2, Ana 1, Cy 1, Unchecked votes: 2, Votes for nobody: 1"
    }
}

test "a choice can set a ruling aside, and withdrawing it brings the ruling back" {
  tab = open_sheet()
  pick_for(tab, "idk", "Cy Diaz")
  open_screen(tab, "winners")
  expect tab.has_text(css(".tie"), "Ben Cole and Cy Diaz have 2 votes each")
  rule(tab, "Pick Ben Cole")
  pick_for(tab, "Anna Reyes", "Ana Reyes")
  open_screen(tab, "winners")
  expect winners(tab)[0] == "Ana Reyes" and tab.has_text(css(".lapsed"), "Not in use")
  withdraw(tab, "Anna Reyes")
  open_screen(tab, "winners")
  expect winners(tab)[0] == "Ben Cole" and tab.count(css(".tie, .lapsed")) == 0
}

test "choices outlast a made-up vote, whose notice comes first, and can add a student" {
  tab = open_sheet()
  choose_ana_and_nobody(tab)
  tab.click("Make up a vote")
  tab.click("Replace")
  expect ["Funniest", "Kindest"].all(title => not counts(tab, title).contains("nobody"))

  count_ballots(tab, "Funniest\nANNA REYES\nAnna Reyes\nCy Diaz\nZed Moss")
  expect counts(tab, "Funniest") == "4 cast: Ana 2, Cy 1, Unchecked votes: 1"
  made_up: Text = "1 of 2 titles has made-up votes."
  expect_notices(tab, [made_up, "1 vote has a name to check."])
  expect tab.texts(css(".award:has(.made-up) h3")) == ["Kindest"]

  pick_for(tab, "Zed Moss", "New student")
  expect counts(tab, "Funniest") == "4 cast: Ana 2, Cy 1, Zed 1"
  expect_notices(tab, [made_up])
}

fn expect_refused(tab: BrowserTab, rows: Str, spelling: Str, choice: Str) {
  before = tab.stored(:local, "yearbook")
  preview_ballots(tab, rows)
  expect tab.texts(css(".preview p")) == [
    "“{spelling}” is a student’s name, but your choice for it is {choice}. "
      + "Change or withdraw the choice, or remove the student.",
  ]
  expect tab.is_disabled("Count these ballots")
  tab.press_in(css(".titles input"), "enter")
  tab.click("Cancel")
  expect tab.stored(:local, "yearbook") == before
}

test "ballots are refused while a leftover student has a name that was chosen for another" {
  set_time_limit(2m)
  rows = "Funniest\n{"John Smith\nJon Smith\n".repeat(2)}{"Ana Reyes\n".repeat(3)}"
  tab = open_blank()
  paste_class(tab, "John Smith\nAna Reyes")
  count_ballots(tab, rows)
  pick_for(tab, "Jon Smith", "New student")
  pick_for(tab, "Jon Smith", "John Smith")
  expect counts(tab, "Funniest") == "7 cast: John 4, Ana 3"
  expect_refused(tab, rows, "Jon Smith", "John Smith")

  (is_removed, expected) = each((true, "John 4, Ana 3"), (false, "Ana 3, John 2, Jon 2"))
  if is_removed {
    open_screen(tab, "roster")
    tab.click("Remove Jon Smith")
  } else {
    withdraw(tab, "Jon Smith")
  }

  count_ballots(tab, rows)
  expect counts(tab, "Funniest") == "7 cast: {expected}"
}

test "ballots are refused while a name that was counted as nobody has joined the class" {
  rows = "Funniest\n{"Zed Moss\n".repeat(3)}{"Ana Reyes\n".repeat(2)}"
  tab = open_blank()
  paste_class(tab, "Ana Reyes")
  count_ballots(tab, rows)
  tab.click("Count the rest as nobody")
  open_screen(tab, "roster")
  enter(tab, "New student", "Zed Moss")
  expect_refused(tab, rows, "Zed Moss", "Nobody")

  pick_for(tab, "Zed Moss", "Zed Moss")
  count_ballots(tab, rows)
  expect counts(tab, "Funniest") == "5 cast: Zed 3, Ana 2"
  open_screen(tab, "winners")
  expect winners(tab) == ["Zed Moss"]
}

test "no later choice moves a vote that was counted under a student's own name" {
  tab = open_blank()
  paste_class(tab, "John Smith")
  count_ballots(tab, "Funniest\n{"Jon Smith\n".repeat(2)}")
  pick_for(tab, "Jon Smith", "New student")
  count_ballots(tab, "Kindest\n{"Jon Smith\n".repeat(3)}")
  pick_for(tab, "Jon Smith", "John Smith")
  expect counts(tab, "Funniest") == "2 cast: John 2" and counts(tab, "Kindest") == "3 cast: Jon 3"
}

fn expect_handovers(tab: BrowserTab, notices: [Text], ending: Str) {
  open_screen(tab, "handovers")
  for is_printing in [true, false] {
    tab.set_printing(is_printing)
    shown = tab.texts(css("[role=tabpanel]"))[0]
    expect tab.texts(css(".notice")) == notices
    expect shown.starts_with(notices.join(" ")) and shown.ends_with(ending)
  }
}

test "Handovers only calls the results final once there's no notice" {
  set_time_limit(2m)
  tab = open_blank()
  paste_class(tab, "Ana Reyes\nBen Cole")
  count_ballots(tab, "Funniest\nAna Reyes\nBen Col\nBen Col")
  notice: Text = "2 votes have names to check. Don’t publish these results."
  expect_handovers(tab, [notice], "No tie is open.")
  pick_for(tab, "Ben Col", "Ben Cole")
  expect_handovers(tab, [], "No tie is open, so the results are final.")
  open_screen(tab, "winners")
  expect winners(tab) == ["Ben Cole"]
}

test "each choice is one Undo" {
  set_time_limit(2m)
  tab = open_sheet()
  pick_for(tab, "idk", "Ben Cole")
  before = tab.stored(:local, "yearbook")
  match each(0..4) {
    0 => pick_for(tab, "Anna Reyes", "New student")
    1 => pick_for(tab, "idk", "Cy Diaz")
    2 => withdraw(tab, "idk")
    else => tab.click("Count the rest as nobody")
  }

  expect tab.stored(:local, "yearbook") != before
  tab.click("Undo")
  expect tab.stored(:local, "yearbook") == before
}

test "a choice that would take a count past its limit is refused in every title" {
  tab = open_sheet()
  choose_tally(tab, "Kindest")
  enter(tab, "Votes for Ana Reyes", "99999")
  before = tab.stored(:local, "yearbook")
  pick_for(tab, "Anna Reyes", "Ana Reyes")
  expect tab.is_visible("That would make a count of more than 99,999 votes for Kindest.")
  expect tab.stored(:local, "yearbook") == before and tab.value("Who Anna Reyes is") == ""
}

test "a long list is in pages that can be searched, and the rest means all of it" {
  tab = open_class()
  rows = List.filled_by(21, at => "Zed {at.zero_pad(2)}")
  count_ballots(tab, "Funniest\n{rows.join("\n")}")
  expect tab.texts(css(".spelling")) == rows[..10]
  for _ in 0..2 { tab.click("Next page") }
  tab.type("Who Zed 20 is", "cy")
  tab.click(css("[role=option]", text: "Cy Diaz"))
  expect tab.texts(css(".spelling")) == rows[10..20]

  tab.type("Search names to check", "07")
  expect to_check(tab) == ["Zed 07", "1"]
  tab.type("Who Zed 07 is", "ben")
  tab.press("down")
  tab.press("enter")
  expect tab.count(css(".checking:focus-within")) == 1
  tab.click("Count the rest as nobody")
  expect counts(tab, "Funniest") == "21 cast: Ben 1, Cy 1, Votes for nobody: 19"
}

test "two tabs can check names side by side" {
  (one, two) = (open_sheet(), open_tab("/"))
  open_screen(two, "tallies")
  two.click("Who idk is")
  pick_for(one, "Anna Reyes", "Ana Reyes")
  two.click(css("[role=option]", text: "Ben Cole"))
  pick_for(two, "Anna Reyes", "Cy Diaz")
  for tab in [one, two] {
    expect counts(tab, "Funniest") == "7 cast: Ben 3, Cy 3, Ana 1" and to_check(tab).is_empty()
  }
}

test "the names to check and the choices fit a phone, and no run of clicks makes them panic" {
  set_time_limit(2m)
  tab = open_sheet()
  tab.resize(390, 800)
  pick_for(tab, "idk", "Nobody")
  show_choices(tab)
  expect not tab.overflows_horizontally(css("html"))
  tab.run_random_steps(40)
}
