import random
import test_tabs { BrowserTab, becomes_true, css, open_tab }
import ../helpers { counts, enter, open_screen, open_with, rule, winner_of, winners }

with test_tabs

fn open_tally(tab: BrowserTab, title: Str) { tab.click(css(".award h3 button", text: title)) }

test "a portrait opens its title's tally, with everyone's standing" {
  tab = open_tab("/")
  open_tally(tab, "Most Likely to Travel the World")
  expect tab.texts(css(".facts"))
    == ["112 votes cast. A winner needs at least 10, which is the mark on each bar."]
  expect tab.texts(css(".person"))[..6]
    == ["Maya Okafor", "Ivy Chen", "Priya Raman", "Omar Haddad", "Lucy Tran", "Ben Carter"]
  expect tab.texts(css(".percent"))[..6] == ["33%", "26%", "21%", "13%", "6%", "0%"]
  expect tab.texts(css(".standing"))[..6] == [
    "Gave it up",
    "Not eligible (1.2)",
    "Gave it up",
    "Winner",
    "Below the minimum (2.1)",
    "No votes",
  ]
  expect tab.value("Votes for Omar Haddad") == "15"
  expect tab.texts(css(".history h4")) == ["Round 1", "Round 2"]

  // The bars are measured against Maya's 37 votes.
  expect tab.count(css(`.bar.winning[style*="40%"]`)) == 1
  expect tab.count(css(`.mark[style*="27%"]`)) == 12

  tab.click("Best Singer")
  expect tab.texts(css(".standing"))[..2] == ["Winner, for now", "In line"]
  tab.click("Most Athletic")
  expect tab.texts(css(".standing"))[..3] == ["Tied", "Tied", "In line"]
}

test "a corrected count moves the titles, a blank is no votes, and nonsense is refused" {
  tab = open_tab("/")
  open_tally(tab, "Best Dressed")
  enter(tab, "Votes for Maya Okafor", "49")
  enter(tab, "Votes for Theo Lindqvist", "")
  enter(tab, "Votes for Sofia Marquez", "-4")
  tab.click(css("h1"))
  expect tab.has_text(css(".facts"), "87 votes cast")
  open_screen(tab, "winners")
  expect winners(tab)[..2] == ["Jonah Weiss", "Maya Okafor"]
}

test "a count that's typed but not entered goes to its own title" {
  tab = open_tab("/")
  open_tally(tab, "Best Dressed")
  tab.type("Votes for Maya Okafor", "5")
  tab.click("Funniest")
  expect tab.value("Votes for Maya Okafor") == "48"
  tab.click("Best Dressed")
  expect tab.value("Votes for Maya Okafor") == "5"
}

test "a third student in a tie reopens it" {
  tab = open_tab("/")
  rule(tab, "Pick Lucy Tran")
  open_tally(tab, "Most Athletic")
  enter(tab, "Votes for Dev Patel", "35")
  open_screen(tab, "winners")
  expect winner_of(tab, "Most Athletic") == "Dev Patel, Lucy Tran and Marcus Bell"
  expect tab.count(css(".lapsed")) == 1
}

test "a title can be added, renamed and removed, but not given a name that's taken" {
  tab = open_tab("/")
  open_screen(tab, "tallies")
  enter(tab, "New title", "best smile")
  expect tab.is_visible("There’s already a title called Best Smile.")
  enter(tab, "New title", "Best Laugh")
  enter(tab, "Votes for Dev Patel", "12")
  enter(tab, "Name of Best Laugh", " ")
  expect tab.is_visible("A title needs a name.") and tab.value("Name of Best Laugh") == "Best Laugh"
  enter(tab, "Name of Best Laugh", "Loudest Laugh")
  open_screen(tab, "winners")
  expect winner_of(tab, "Loudest Laugh") == "Dev Patel"

  tab.type("Title in clause 1.2", "Loudest Laugh")
  open_tally(tab, "Loudest Laugh")
  tab.click("Remove Loudest Laugh")
  expect tab.is_visible("Removed Loudest Laugh, and 1 clause about that title.")
  expect tab.is_visible("Name of Funniest") and not tab.is_visible("Remove clause 1.2")
}

test "the strictest minimum is the one that's needed, until it's removed" {
  tab = open_tab("/")
  open_tally(tab, "Funniest")
  tab.click("Add a minimum")
  tab.type("Unit in clause 2.2", "% of its votes")
  enter(tab, "Amount in clause 2.2", "15")

  // 15% of 114 is 17.1, so Dev's 17 votes aren't enough.
  expect tab.has_text(css(".facts"), "needs at least 18,")
  expect tab.texts(css(".standing"))[2] == "Below the minimum (2.2)"
  tab.click("Remove clause 2.2")
  expect tab.has_text(css(".facts"), "needs at least 10,")
}

test "three counts that are typed in the last row all go to one student" {
  tab = open_tab("/")
  open_tally(tab, "Funniest")
  for _ in 0..3 {
    field = css("tbody tr:last-child input")
    tab.type(field, "{(tab.value(field).to_int() else 0) + 1}")
    tab.press("enter")
  }

  expect tab.value("Votes for Theo Lindqvist") == "3" and tab.value("Votes for Priya Raman") == "0"
}

// Opening the page is slow, so this makes one long run in place of many short ones.
test "no correction moves a row, whichever heading was pressed" {
  set_time_limit(2m)
  var rng = random.new(1)
  tab = open_tab("/")
  open_tally(tab, "Funniest")
  if tab.texts(css("th button")).get(each(0..3)) is some(heading) {
    tab.click(css("th button", text: heading))
  }

  names = tab.texts(css(".person"))
  for _ in 0..12 {
    enter(tab, "Votes for {names[rng.below(names.size)]}", "{rng.below(6) * 12}")
    expect tab.texts(css(".person")) == names
  }
}

test "a corrected tally is put back in order when it's opened again, or changed from elsewhere" {
  tab = open_tab("/")
  open_tally(tab, "Funniest")
  enter(tab, "Votes for Theo Lindqvist", "96")
  enter(tab, "Votes for Sofia Marquez", "1")
  expect tab.count(css(`.bar.winning[style*="100%"]`)) == 1
  for step in each(["Undo"][..], ["Best Dressed", "Funniest"][..]) { tab.click(step) }
  expect tab.texts(css(".person"))[..2] == ["Theo Lindqvist", "Maya Okafor"]
}

type Arrow = up | down

fn point_at_arrow(tab: BrowserTab, student: Str, arrow: Arrow) {
  field = "Votes for {student}"
  box = tab.bounding_box(field)
  tab.point_at(field, box.width - 18.0, box.height / 2.0 + if arrow == :up { -7.0 } else { 7.0 })
}

fn press_in_place(tab: BrowserTab, times: Int) {
  for _ in 0..times {
    tab.pointer_down()
    tab.pointer_up()
  }
}

test "three presses on an arrow are three votes for one student, though they make a tie" {
  set_time_limit(2m)
  tab = open_with("""
    Funniest, Ana Reyes, 9
    Funniest, Ben Cole, 8
    Funniest, Cy Diaz, 8
    Funniest, Di Eng, 8
    """)
  tab.resize(1400, 900)
  open_tally(tab, "Funniest")
  point_at_arrow(tab, "Di Eng", :up)
  press_in_place(tab, 3)
  expect counts(tab, "Funniest") == "36 cast: Ana 9, Ben 8, Cy 8, Di 11"
  open_screen(tab, "winners")
  expect winners(tab) == ["Di Eng"]
}

test "no press on an arrow is lost to a broken tie, a handover or a minimum that's met" {
  set_time_limit(2m)
  (title, student, arrow, times, expected) = each(
    ("Most Athletic", "Lucy Tran", Arrow.down, 3, "89 cast: Lucy 32, Marcus 35, Theo 12, Ben 10"),
    ("Best Smile", "Sofia Marquez", Arrow.up, 6, "95 cast: Theo 28, Sofia 32, Maya 21, Marcus 14"),
    ("Best Singer", "Hana Sato", Arrow.up, 6, "61 cast: Marcus 27, Dev 20, Hana 14"),
  )
  tab = open_tab("/")
  tab.resize(1400, 900)
  open_tally(tab, title)
  point_at_arrow(tab, student, arrow)
  press_in_place(tab, times)
  expect counts(tab, title) == expected
}

test "a count at the foot of the window stays there while its arrow is pressed" {
  set_time_limit(2m)
  tab = open_with("Funniest, Ana Reyes, 9\nFunniest, Ben Cole, 8")
  tab.resize(1400, 900)
  open_tally(tab, "Funniest")
  before = tab.bounding_box("Votes for Ben Cole")
  point_at_arrow(tab, "Ben Cole", :up)
  tab.resize(1400, (before.y + before.height / 2.0).to_int_clamped(0, 900))
  press_in_place(tab, 3)
  expect tab.bounding_box("Votes for Ben Cole") == before
  expect counts(tab, "Funniest") == "20 cast: Ana 9, Ben 11"
}

// In the example's Best Smile, these make and break ties, handovers and the minimum.
const corrections: List<Int> = [0, 9, 26, 28, 28, 35, 48, 99_999]

test "no correction moves any count on the screen, in any window, however far it's scrolled" {
  set_time_limit(3m)
  var rng = random.new(1)
  (width, height) = each((1400, 1080), (1000, 700), (600, 800), (320, 700))
  tab = open_tab("/")
  tab.type("Unit in clause 2.1", "% of its votes")

  // With no other tie open, the badge on the Winners tab comes and goes too.
  rule(tab, "Pick Lucy Tran")
  tab.resize(width, height)
  open_tally(tab, "Best Smile")
  (names, fields) = (tab.texts(css(".person"))[..6], css(".tally tbody input"))
  for _ in 0..16 {
    field = "Votes for {names[rng.below(names.size)]}"
    tab.scroll_by(field, 0.0, if rng.below(2) == 0 { 2000.0 } else { -2000.0 })
    tab.click(field)
    before = tab.bounding_boxes(fields)
    enter(tab, field, "{corrections[rng.below(corrections.size)]}")
    expect tab.bounding_boxes(fields) == before
  }
}

test "a correction doesn't change who is found by a search, though it changes their standing" {
  tab = open_with(
    List.filled_by(16, at => "Funniest, Kid {at}, {if at < 3 { 9 } else { 1 }}").join("\n")
  )
  open_tally(tab, "Funniest")
  tab.type("Find a student", "tied")
  expect becomes_true(1s, () => tab.texts(css(".person")) == ["Kid 0", "Kid 1", "Kid 2"])
  for votes in ["8", "10"] { enter(tab, "Votes for Kid 0", votes) }
  expect tab.texts(css(".person")) == ["Kid 0", "Kid 1", "Kid 2"]
  expect tab.texts(css(".standing")) == ["Winner", "In line", "In line"]

  tab.type("Find a student", "winner")
  expect becomes_true(1s, () => tab.texts(css(".person")) == ["Kid 0"])
}
