import random
import test_tabs { BrowserTab, becomes_true, css, open_tab }
import ../helpers { counts, enter, open_screen, open_tally, open_with, rule, winners }

with test_tabs

test "three counts that are typed in the last row all go to one student" {
  tab = open_tab("/")
  open_tally(tab, "Funniest")
  for _ in 0..3 {
    field = css("tbody tr:last-child input")
    tab.type(field, "{(tab.value(field).to_int() else 0) + 1}")
    tab.press("enter")
  }

  expect tab.value("Votes for Theo Lindqvist") == "3" and tab.value("Votes for Priya Raman") == "0"
}

// Opening the page is slow, so this makes one long run in place of many short ones.
test "no correction moves a row, whichever heading was pressed" {
  set_time_limit(2m)
  var rng = random.new(1)
  tab = open_tab("/")
  open_tally(tab, "Funniest")
  if tab.texts(css("th button")).get(each(0..3)) is some(heading) {
    tab.click(css("th button", text: heading))
  }

  names = tab.texts(css(".person"))
  for _ in 0..12 {
    enter(tab, "Votes for {names[rng.below(names.size)]}", "{rng.below(6) * 12}")
    expect tab.texts(css(".person")) == names
  }
}

test "a corrected tally is put back in order when it's opened again, or changed from elsewhere" {
  tab = open_tab("/")
  open_tally(tab, "Funniest")
  enter(tab, "Votes for Theo Lindqvist", "96")
  enter(tab, "Votes for Sofia Marquez", "1")
  expect tab.count(css(`.bar.winning[style*="100%"]`)) == 1
  for step in each(["Undo"][..], ["Best Dressed", "Funniest"][..]) { tab.click(step) }
  expect tab.texts(css(".person"))[..2] == ["Theo Lindqvist", "Maya Okafor"]
}

type Arrow = up | down

fn point_at_arrow(tab: BrowserTab, student: Str, arrow: Arrow) {
  field = "Votes for {student}"
  box = tab.bounding_box(field)
  tab.point_at(field, box.width - 18.0, box.height / 2.0 + if arrow == :up { -7.0 } else { 7.0 })
}

fn press_in_place(tab: BrowserTab, times: Int) {
  for _ in 0..times {
    tab.pointer_down()
    tab.pointer_up()
  }
}

test "three presses on an arrow are three votes for one student, though they make a tie" {
  set_time_limit(2m)
  tab = open_with("""
    Funniest, Ana Reyes, 9
    Funniest, Ben Cole, 8
    Funniest, Cy Diaz, 8
    Funniest, Di Eng, 8
    """)
  tab.resize(1400, 900)
  open_tally(tab, "Funniest")
  point_at_arrow(tab, "Di Eng", :up)
  press_in_place(tab, 3)
  expect counts(tab, "Funniest") == "36 cast: Ana 9, Ben 8, Cy 8, Di 11"
  open_screen(tab, "winners")
  expect winners(tab) == ["Di Eng"]
}

test "no press on an arrow is lost to a broken tie, a handover or a minimum that's met" {
  set_time_limit(2m)
  (title, student, arrow, times, expected) = each(
    ("Most Athletic", "Lucy Tran", Arrow.down, 3, "89 cast: Lucy 32, Marcus 35, Theo 12, Ben 10"),
    ("Best Smile", "Sofia Marquez", Arrow.up, 6, "95 cast: Theo 28, Sofia 32, Maya 21, Marcus 14"),
    ("Best Singer", "Hana Sato", Arrow.up, 6, "61 cast: Marcus 27, Dev 20, Hana 14"),
  )
  tab = open_tab("/")
  tab.resize(1400, 900)
  open_tally(tab, title)
  point_at_arrow(tab, student, arrow)
  press_in_place(tab, times)
  expect counts(tab, title) == expected
}

test "a count at the foot of the window stays there while its arrow is pressed" {
  set_time_limit(2m)
  tab = open_with("Funniest, Ana Reyes, 9\nFunniest, Ben Cole, 8")
  tab.resize(1400, 900)
  open_tally(tab, "Funniest")
  before = tab.bounding_box("Votes for Ben Cole")
  point_at_arrow(tab, "Ben Cole", :up)
  tab.resize(1400, (before.y + before.height / 2.0).to_int_clamped(0, 900))
  press_in_place(tab, 3)
  expect tab.bounding_box("Votes for Ben Cole") == before
  expect counts(tab, "Funniest") == "20 cast: Ana 9, Ben 11"
}

// In the example's Best Smile, these make and break ties, handovers and the minimum.
const corrections: List<Int> = [0, 9, 26, 28, 28, 35, 48, 99_999]

test "no correction moves any count on the screen, in any window, however far it's scrolled" {
  set_time_limit(3m)
  var rng = random.new(1)
  (width, height) = each((1400, 1080), (1000, 700), (600, 800), (320, 700))
  tab = open_tab("/")
  tab.type("Unit in clause 2.1", "% of its votes")

  // With no other tie open, the badge on the Winners tab comes and goes too.
  rule(tab, "Pick Lucy Tran")
  tab.resize(width, height)
  open_tally(tab, "Best Smile")
  (names, fields) = (tab.texts(css(".person"))[..6], css(".tally tbody input"))
  for _ in 0..16 {
    field = "Votes for {names[rng.below(names.size)]}"
    tab.scroll_by(field, 0.0, if rng.below(2) == 0 { 2000.0 } else { -2000.0 })
    tab.click(field)
    before = tab.bounding_boxes(fields)
    enter(tab, field, "{corrections[rng.below(corrections.size)]}")
    expect tab.bounding_boxes(fields) == before
  }
}

test "a correction doesn't change who is found by a search, though it changes their standing" {
  tab = open_with(
    List.filled_by(16, at => "Funniest, Kid {at}, {if at < 3 { 9 } else { 1 }}").join("\n")
  )
  open_tally(tab, "Funniest")
  tab.type("Find a student", "tied")
  expect becomes_true(1s, () => tab.texts(css(".person")) == ["Kid 0", "Kid 1", "Kid 2"])
  for votes in ["8", "10"] { enter(tab, "Votes for Kid 0", votes) }
  expect tab.texts(css(".person")) == ["Kid 0", "Kid 1", "Kid 2"]
  expect tab.texts(css(".standing")) == ["Winner", "In line", "In line"]

  tab.type("Find a student", "winner")
  expect becomes_true(1s, () => tab.texts(css(".person")) == ["Kid 0"])
}

test "a minimum stays where it is while it's changed, however far the results are scrolled" {
  set_time_limit(3m)
  others = List.filled_by(each(6, 16), at => "Title {at}, Kid {at}, 1")
  tab = open_with("Funniest, Ana, 9\nFunniest, Ben, 9\n{others.join("\n")}")
  for _ in 0..2 { tab.click("Add a minimum") }
  tab.resize(1400, each(560, 800))
  for (amount, scroll) in [
    ("10", 2000.0), ("9", 2000.0), ("10", -2000.0), ("9", 60.0), ("10", 0.0),
  ] {
    tab.scroll_by(css(".results"), 0.0, scroll)
    tab.click("Amount in clause 2.2")
    before = tab.bounding_box("Amount in clause 2.2")
    enter(tab, "Amount in clause 2.2", amount)
    expect tab.bounding_box("Amount in clause 2.2").y == before.y
  }
}
