import json
import test_tabs { BrowserTab, css, open_tab }
import ../helpers {
  ballots_field, count_ballots, counts, expect_notices, open_blank, open_class, open_saved,
  open_screen, open_with, paste_class, paste_sheet, paste_tallies, preview_ballots, saved_book,
  sheet, winner_of, winners,
}
import ../rules/vote { Student, Title, Vote }
import ../yearbook { Yearbook }

with test_tabs

const field = "Lines from a spreadsheet"

test "pasted lines replace the titles they name, and add whoever is new" {
  tab = open_tab("/")
  open_screen(tab, "tallies")
  tab.click("Paste tallies")
  expect tab.is_disabled("Use these tallies")
  tab.type(field, "funniest, dev patel, 11\nBest Laugh, Ana Reyes, lots")
  expect tab.has_text(css(".preview"), "Line 2 has “lots” for its votes")
  expect tab.is_disabled("Use these tallies")

  tab.type(field, "funniest, dev patel, 11\nBest Laugh, Ana Reyes, 20, seniors")
  tab.click("Cancel")
  tab.click("Paste tallies")
  expect tab.texts(css(".preview p")) == [
    "Replaces the votes for Funniest.",
    "New titles: Best Laugh.",
    "New students: Ana Reyes.",
    "Adds Ana Reyes to Seniors.",
  ]
  tab.click("Use these tallies")
  open_screen(tab, "winners")
  expect winners(tab)[..2] == ["Dev Patel", "Maya Okafor"]
  expect winner_of(tab, "Best Laugh") == "Ana Reyes"
  tab.click("Undo")
  expect winners(tab).size == 10 and winners(tab)[0] == "Maya Okafor"
}

test "a blank yearbook says what to do on every tab, and can be filled by pasting" {
  tab = open_blank()
  expect tab.has_text(css(".empty"), "There are no titles yet.")
    and tab.is_disabled("Make up a vote")
  open_screen(tab, "handovers")
  expect tab.has_text(css(".empty"), "There are no titles yet")
  open_screen(tab, "roster")
  expect tab.is_visible("Nobody is in the class yet.")
  paste_tallies(tab, "Funniest,Ana,9\nFunniest,Ben,4\nKindest,Ana,7")
  open_screen(tab, "winners")
  expect tab.texts(css(".tie h3")) == ["Which title does Ana keep?"]
}

test "lines that haven't been used yet are still there after a look at any other tab" {
  tab = open_tab("/")
  open_screen(tab, "tallies")
  tab.click("Paste tallies")
  tab.type(field, "Funniest, Dev Patell, 11")
  tab.press("escape")
  open_screen(tab, each("roster", "winners", "handovers"))
  open_screen(tab, "tallies")
  tab.click("Paste tallies")
  expect tab.value(field) == "Funniest, Dev Patell, 11"
}

// Each student's name and groups, the newest student first.
fn class_of(tab: BrowserTab) -> List<Text> {
  List.filled_by(tab.count(css("tbody tr")), at => {
    row = "tbody tr:nth-child({at + 1})"
    ([tab.value(css("{row} .name-field"))] + tab.texts(css("{row} .chip"))).join(", ")
      .replace(" ×", "")
  })
}

test "a class list adds the new students and groups, removes nothing, and is one Undo" {
  tab = open_blank()
  paste_class(tab, "Ana Reyes, Seniors\nBen Cole, Seniors\nCy Diaz")
  tab.click("Paste a class list")
  expect tab.value("Students and their groups") == "" and tab.is_disabled("Add to the class")
  tab.type("Students and their groups", "Dee Fox\n, Band")
  expect tab.texts(css(".preview p")) == ["Line 2 needs a student before any groups."]
  expect tab.is_disabled("Add to the class")

  tab.type("Students and their groups", "ana reyes, Band\nDee Fox")
  expect tab.texts(css(".preview p"))
    == ["New students: Dee Fox.", "Adds Ana Reyes to a new group, “Band”."]
  tab.click("Add to the class")
  expect class_of(tab) == ["Dee Fox", "Cy Diaz", "Ben Cole, Seniors", "Ana Reyes, Seniors, Band"]
  tab.click("Undo")
  expect class_of(tab) == ["Cy Diaz", "Ben Cole, Seniors", "Ana Reyes, Seniors"]
}

test "pasted ballots are counted under a notice, add no student, and are one Undo" {
  tab = open_class()
  preview_ballots(tab, sheet)
  tab.click("Comments")
  expect tab.texts(css(".preview p")) == [
    "7 ballots counted, 1 repeat dropped and 4 votes to check.",
    "New titles: Funniest and Kindest.",
  ]
  tab.click("Count these ballots")
  expect counts(tab, "Funniest") == "7 cast: Ben 2, Ana 1, Cy 1, Unchecked votes: 3"
  expect counts(tab, "Kindest") == "5 cast: Cy 3, Ben 1, Unchecked votes: 1"
  expect_notices(tab, ["4 votes have names to check."])
  expect winners(tab) == ["Ben Cole", "Cy Diaz"]
  open_screen(tab, "roster")
  expect class_of(tab) == ["Cy Diaz", "Ben Cole", "Ana Reyes"]

  tab.click("Undo")
  open_screen(tab, "winners")
  expect winners(tab).is_empty() and tab.count(css(".notice")) == 0
}

test "no voter, time or unticked column is saved, or kept for the next paste" {
  tab = open_class()
  preview_ballots(tab, "Timestamp,Email,Funniest,Comments\n9:01,pat@example.com,Zed,Great idea")
  tab.click("Comments")
  tab.click("Count these ballots")
  text = tab.stored(:local, "yearbook") else panic("nothing is saved")
  expect ["Zed", "9:01", "pat@", "Great", "Comments"].filter(part => text.contains(part)) == ["Zed"]
  tab.click("Paste ballots")
  expect tab.value(ballots_field) == "" and tab.is_disabled("Count these ballots")
  tab.type(ballots_field, sheet)
  expect tab.is_checked("Comments")
}

test "a sheet that's refused changes nothing, and can be mended in the dialog" {
  tab = open_class()
  before = tab.stored(:local, "yearbook")
  preview_ballots(tab, "")
  for (rows, message) in [
    ("Funniest,Kindest\nAna Reyes,Ben Cole,Cy Diaz", "Line 2 has “Cy Diaz” in column 3"),
    ("Funniest,Kindest", "Line 1 has headings, but no ballot"),
    ("Funniest,funniest\nAna Reyes,Ben Cole", "Line 1 has two ticked columns for one title"),
  ] {
    tab.type(ballots_field, rows)
    expect tab.has_text(css(".preview .danger"), message) and tab.is_disabled("Count these ballots")
    tab.press_in("Funniest", "enter")
    expect tab.stored(:local, "yearbook") == before and tab.value(ballots_field) == rows
  }

  tab.click("Funniest")
  tab.type(ballots_field, "Funniest,funniest\nAna Reyes,Cy Diaz")
  tab.click("Count these ballots")
  expect counts(tab, "funniest") == "1 cast: Cy 1"
}

const open_on_line_2 = "Line 2 has a quoted cell that runs past the end of the line. "
  + "Take out the quotation mark or the line break, or copy the sheet without that column."

test "ballots with a quotation left open are refused, whether or not its column is ticked" {
  tab = open_blank()
  paste_class(tab, "Ana Reyes\nBen Cole")
  before = tab.stored(:local, "yearbook")
  rows = """
    Email\tFunniest\tComments
    a@example.com\tAna Reyes\t"Best year ever
    b@example.com\tBen Cole\t
    c@example.com\tBen Cole\t
    d@example.com\tBen Cole\tHe is 6'2"
    e@example.com\tAna Reyes\t
    """
  preview_ballots(tab, rows)
  for _ in 0..2 {
    expect tab.texts(css(".preview p")) == [open_on_line_2]
    expect tab.is_disabled("Count these ballots") and tab.stored(:local, "yearbook") == before
    if tab.is_checked("Comments") { tab.click("Comments") }
  }

  tab.type(ballots_field, rows.replace("\"Best", "Best"))
  expect tab.has_text(css(".preview"), "5 ballots counted")
  tab.click("Count these ballots")
  expect counts(tab, "Funniest") == "5 cast: Ben 3, Ana 2"
  expect tab.stored(:local, "yearbook")?.contains("example.com") == false
}

test "two ditto marks in a class list or in tallies are refused, unlike marks within a line" {
  tab = open_blank()
  open_screen(tab, "roster")
  tab.click("Paste a class list")
  tab.type("Students and their groups", "Ana Reyes\tSeniors\nBen Cole\t\"\nCy Diaz\t\"")
  expect tab.texts(css(".preview p")) == [open_on_line_2] and tab.is_disabled("Add to the class")
  tab.click("Cancel")

  open_screen(tab, "tallies")
  tab.click("Paste tallies")
  tab.type(field, """
    Funniest\tAna Reyes\t5\tSeniors
    Funniest\tBen Cole\t4\t"
    Funniest\tCy Diaz\t9\t"
    """)
  expect tab.texts(css(".preview p")) == [open_on_line_2] and tab.is_disabled("Use these tallies")
  tab.type(field, "Funniest, \"Cole, Ben\", 4\nFunniest, Ana \"Ace\" Reyes, 5")
  tab.click("Use these tallies")
  expect tab.texts(css(".person")) == ["Ana \"Ace\" Reyes", "Cole, Ben"]
}

test "pasted tallies replace the unchecked votes, and take any name as a student" {
  tab = open_class()
  paste_sheet(tab)
  paste_tallies(tab, "Funniest,Anna Reyes,2")
  expect counts(tab, "Funniest") == "2 cast: Anna 2"
  expect_notices(tab, ["1 vote has a name to check."])
}

test "only tallies are split at semicolons" {
  tab = open_with("Funniest; Ana Reyes; 5")
  expect winner_of(tab, "Funniest") == "Ana Reyes"
  paste_class(tab, "Ben Cole; Seniors")
  expect class_of(tab) == ["Ben Cole; Seniors", "Ana Reyes"]
  preview_ballots(tab, "Kindest;Tallest\nAna Reyes;Ana Reyes")
  expect tab.texts(css(".preview p"))
    == ["1 ballot counted, 0 repeats dropped and 1 vote to check.", "New titles: Kindest;Tallest."]
  tab.click("Count these ballots")
  expect tab.texts(css(".chips button")) == ["Funniest", "Kindest;Tallest"]
}

// Each title's counts, by the students' ids, and its unchecked votes.
fn saved_counts(tab: BrowserTab) -> List<(List<(Int, Int)>, Int)> {
  saved_book(tab).vote.titles
    .map(title => (title.tally.map((id, votes) => (id, Int(votes))), title.unchecked_votes()))
}

test "each paste has its own way with an older yearbook's names that read alike" {
  (ana, second_ana, ben) = (1, 2, 3)
  vote = Vote {
    students: [
      Student { id: ana, name: "Ana Reyes" },
      Student { id: second_ana, name: "Ana  Reyes" },
      Student { id: ben, name: "Ben Cole" },
    ],
    titles: [Title { id: 4, name: "Best Smile" }, Title { id: 5, name: "Best  Smile" }],
  }

  var older = Yearbook { vote, next_id: 6 }
  older.set_votes(4, ben, 5)
  older.set_votes(5, ben, 4)
  tab = open_saved(json.encode(older))
  paste_class(tab, "Ana Reyes, Band")
  expect saved_book(tab).vote.students.map(student => student.groups) == [["Band"], [], []]
  count_ballots(tab, "Best Smile\nBen Cole\nAna Reyes")
  expect saved_counts(tab) == [([(ben, 1)], 1), ([(ben, 4)], 0)]
  paste_tallies(tab, "Best Smile, Ana Reyes, 7")
  expect saved_counts(tab) == [([(ana, 7)], 0), ([], 0)]
}

test "replaced titles are previewed in the sheet's order for ballots, and the cards' for tallies" {
  tab = open_with("Funniest, Ana, 1\nKindest, Ana, 1")
  preview_ballots(tab, "Kindest, Funniest\nAna, Ana")
  expect tab.texts(css(".preview p"))[1..] == ["Replaces the votes for Kindest and Funniest."]
  tab.click("Cancel")
  tab.click("Paste tallies")
  tab.type(field, "Kindest, Ana, 2\nFunniest, Ana, 2")
  expect tab.texts(css(".preview p")) == ["Replaces the votes for Funniest and Kindest."]
}

test "each of the three dialogs keeps its own text, and the ballots their unticked columns" {
  tab = open_blank()
  rows = "Funniest, Comments\nAna Reyes, Hello"
  preview_ballots(tab, rows)
  tab.click("Comments")
  tab.click("Cancel")
  tab.click("Paste tallies")
  tab.type(field, "Kindest, Ben Cole, 3")
  tab.click("Cancel")
  open_screen(tab, "roster")
  tab.click("Paste a class list")
  tab.type("Students and their groups", "Ana Reyes")
  tab.click("Cancel")

  tab.click("Paste a class list")
  expect tab.value("Students and their groups") == "Ana Reyes"
  tab.click("Add to the class")
  open_screen(tab, "tallies")
  tab.click("Paste tallies")
  expect tab.value(field) == "Kindest, Ben Cole, 3"
  tab.click("Use these tallies")
  tab.click("Paste ballots")
  expect tab.value(ballots_field) == rows and not tab.is_checked("Comments")
  tab.click("Count these ballots")
  open_screen(tab, "winners")
  expect tab.texts(css(".award :is(h3, .name)")) == ["Kindest", "Ben Cole", "Funniest", "Ana Reyes"]
}
