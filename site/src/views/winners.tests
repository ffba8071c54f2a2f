import json
import test_tabs { BrowserTab, css, open_tab, wait }
import ../example
import ../helpers {
  choose_tally, enter, open_class, open_saved, open_screen, open_with, open_with_handovers,
  paste_sheet, paste_tallies, remove_both_keep_clauses, rule, winners,
}
import ../yearbook { Yearbook }

with test_tabs

test "the example's winners are the ones worked out by hand" {
  tab = open_tab("/")
  expect winners(tab) == [
    "Maya Okafor", "Theo Lindqvist", "Omar Haddad", "Sofia Marquez", "Hana Sato", "Priya Raman",
    "Lucy Tran and Marcus Bell", "Marcus Bell", "Jonah Weiss", "Left empty",
  ]

  expect tab.texts(css(".award .caption")) == [
    "48 votes",
    "33 votes, passed on by Maya Okafor",
    "15 votes, passed on by Maya Okafor and Priya Raman",
    "26 votes, passed on by Theo Lindqvist",
    "19 votes, passed on by Sofia Marquez",
    "44 votes",
    "35 votes each",
    "27 votes",
    "30 votes",
    "Nobody else qualifies",
  ]

  expect tab.texts(css(".award:nth-child(7) .stamp")) == ["Tied"]
  expect tab.texts(css(".award:nth-child(8) .stamp")) == ["Could change"]
  expect tab.count(css(".stamp")) == 2
}

test "the page sums up the vote, and points out what the last change moved" {
  tab = open_tab("/")
  expect tab.texts(css(".standing-line"))
    == ["8 of 10 titles awarded, 1 waiting on a ruling and 1 left empty."]
  rule(tab, "Pick Marcus Bell")
  expect tab.texts(css(".standing-line"))
    == ["9 of 10 titles awarded and 1 left empty. Your last change moved 2 titles."]
  expect tab.texts(css(".was")) == ["Was tied", "Was Marcus Bell"]
  tab.click("Remove clause 1.1")
  expect tab.texts(css(".was")) == ["Was empty"]
  tab.click("Undo")
  expect tab.count(css("mark")) == 0
}

test "the minutes have the winners, the open tie, the rulebook and the handovers" {
  tab = open_tab("/")
  tab.click("Copy the minutes")
  copied = tab.copied() else panic("nothing was copied")
  lines = copied.lines()
  expect lines[..3]
    == ["WINNERS", "Funniest: Maya Okafor (48 votes)", "Best Dressed: Theo Lindqvist (33 votes)"]
  expect lines[7..24] == [
    "Most Athletic: tied between Lucy Tran and Marcus Bell",
    "Best Singer: Marcus Bell (27 votes), unless a ruling moves it",
    "Biggest Bookworm: Jonah Weiss (30 votes)",
    "Always Late: left empty",
    "",
    "TIES TO BREAK",
    "Who gets Most Athletic? Lucy Tran and Marcus Bell have 35 votes each, and no clause separates them.",
    "",
    "RULEBOOK",
    "1.1 Every title is open only to Seniors.",
    "1.2 Every title is closed to Yearbook staff.",
    "2.1 Every title needs at least 10 votes.",
    "3.1 Nobody holds more than 1 award.",
    "4.1 Which title a winner keeps: The one with the most votes.",
    "4.2 Which title a winner keeps: The one with the biggest lead.",
    "",
    "HOW THE TITLES MOVED",
  ]

  expect lines.count(line => line.contains("gives it up")) == 6
}

test "a tie of four names all four, though the frame only has room for three" {
  var book = example.yearbook()
  book.set_votes(27, 6, 35)
  book.set_votes(27, 10, 35)
  tab = open_saved(json.encode(book))
  expect winners(tab)[6] == "Dev Patel, Lucy Tran, Marcus Bell and Omar Haddad"
  expect tab.texts(css(".choice strong"))
    == ["Pick Dev Patel", "Pick Lucy Tran", "Pick Marcus Bell", "Pick Omar Haddad"]
}

test "the minutes don't give a student titles that they still have to choose between" {
  tab = open_tab("/")
  remove_both_keep_clauses(tab)
  tab.click("Copy the minutes")
  copied = tab.copied() else panic("nothing was copied")
  expect copied.lines()[1..4] == [
    "Funniest: waiting on a ruling about Maya Okafor",
    "Best Dressed: waiting on a ruling about Maya Okafor",
    "Most Likely to Travel the World: waiting on a ruling about Maya Okafor",
  ]
}

const two_titles = "Kindest, Cy Diaz, 6\nFunniest, Ana Reyes, 9\nFunniest, Ben Cole, 4"

// Returns what the page says.
fn press_copy(tab: BrowserTab) -> Text {
  open_screen(tab, "winners")
  wait(11s)  // Any earlier toasts go.
  tab.click("Copy for layout")
  [toast] = tab.texts(css("[data-kind]")) else panic("the page should say just one thing")
  toast.replace(" ×", "")
}

test "the winners are copied for layout in the order of the cards, which isn't a step to undo" {
  tab = open_with(two_titles)
  saved = tab.stored(:local, "yearbook")
  expect press_copy(tab) == "Copied 2 titles."
  expect tab.copied() == "Title\tWinner\nKindest\tCy Diaz\nFunniest\tAna Reyes\n"
  expect saved is not none and tab.stored(:local, "yearbook") == saved
  tab.click("Undo")
  expect winners(tab).is_empty()
}

test "an empty title gets no row, and a row follows new names, with their quotes and spaces" {
  tab = open_with_handovers()
  expect press_copy(tab) == "Copied 2 titles. Left out as empty: Always Late."
  expect tab.copied() == "Title\tWinner\nFunniest\tAna Reyes\nBest Dressed\tBen Cole\n"

  enter(tab, "Awards per student", "2")
  open_screen(tab, "roster")
  enter(tab, "Name of Ana Reyes", `Ana "Ace" Reyes`)
  choose_tally(tab, "Best Dressed")
  enter(tab, "Name of Best Dressed", "Best Dressed,  Ever")
  expect press_copy(tab) == "Copied 2 titles. Left out as empty: Always Late."
  ana = `"Ana ""Ace"" Reyes"`
  expect tab.copied() == "Title\tWinner\nFunniest\t{ana}\nBest Dressed, Ever\t{ana}\n"
}

test "when every title is empty, the clipboard is left alone" {
  tab = open_with(two_titles)
  tab.click("Add a minimum")
  enter(tab, "Amount in clause 2.1", "7")
  expect press_copy(tab) == "Copied 1 title. Left out as empty: Kindest."
  expect tab.copied() == "Title\tWinner\nFunniest\tAna Reyes\n"
  enter(tab, "Amount in clause 2.1", "10")
  expect press_copy(tab) == "There are no winners to copy."
  expect tab.copied() == "Title\tWinner\nFunniest\tAna Reyes\n"
}

test "several empty titles are named in the order of the cards" {
  tab = open_with("{two_titles}\nAlways Late, Ben Cole, 2")
  tab.click("Add a minimum")
  enter(tab, "Amount in clause 2.1", "7")
  expect press_copy(tab) == "Copied 1 title. Left out as empty: Kindest and Always Late."
}

test "a title that's tied or could change is only copied after the ruling" {
  tab = open_tab("/")
  expect press_copy(tab)
    == "Copied 7 titles. Left out as empty: Always Late. Left out until the committee rules: Most Athletic and Best Singer."
  expect tab.copied()?.contains("Marcus Bell") == false
  rule(tab, "Pick Marcus Bell")
  expect press_copy(tab) == "Copied 9 titles. Left out as empty: Always Late."
  expect tab.copied()?.contains("Most Athletic\tMarcus Bell\nBest Singer\tDev Patel\n") == true
}

test "titles that a student still has to choose between aren't copied as theirs" {
  tab = open_with("Funniest, Ana Reyes, 9\nKindest, Ana Reyes, 3")
  expect press_copy(tab)
    == "There are no winners to copy. Left out until the committee rules: Funniest and Kindest."
  expect tab.copied() is none
}

test "nothing is copied for layout until the last made-up votes are replaced" {
  tab = open_with(two_titles)
  var book = json.decode<Yearbook>(tab.stored(:local, "yearbook") else panic("nothing was saved"))
  book.vote.titles[0].is_made_up = true
  tab.store(:local, "yearbook", json.encode(book))
  expect press_copy(tab)
    == "Nothing was copied. 1 of 2 titles has made-up votes. Don’t publish these results."
  expect tab.copied() is none
  paste_tallies(tab, "Kindest, Ben Cole, 5")
  expect press_copy(tab) == "Copied 2 titles."
  expect tab.copied() == "Title\tWinner\nKindest\tBen Cole\nFunniest\tAna Reyes\n"
}

test "nothing is copied for layout until the names are checked" {
  tab = open_class()
  paste_sheet(tab)
  expect press_copy(tab)
    == "Nothing was copied. 4 votes have names to check. Don’t publish these results."
  expect tab.copied() is none
  open_screen(tab, "tallies")
  tab.click("Count the rest as nobody")
  expect press_copy(tab) == "Copied 2 titles."
  expect tab.copied() == "Title\tWinner\nFunniest\tBen Cole\nKindest\tCy Diaz\n"
}

test "the button is beside the one for the minutes, fits on a phone, and isn't printed" {
  tab = open_tab("/")
  for width in [320, 390, 540, 1280] {
    tab.resize(width, 800)
    button = tab.bounding_box("Copy for layout")
    expect button.x >= 0.0 and button.x + button.width <= F64(width)

    // On the narrowest phone, the fonts decide whether the two share a line.
    if width > 320 { expect button.y == tab.bounding_box("Copy the minutes").y }
    expect not tab.overflows_horizontally(css("html"))
  }

  tab.set_printing(true)
  expect not tab.is_visible("Copy for layout")
}
