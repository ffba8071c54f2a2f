import test_tabs { BrowserTab, css, open_tab }
import ../helpers { open_blank, open_screen, paste_class, winner_of, winners }

with test_tabs

const field = "Lines from a spreadsheet"

test "pasted lines replace the titles they name, and add whoever is new" {
  tab = open_tab("/")
  open_screen(tab, "tallies")
  tab.click("Paste tallies")
  expect tab.is_disabled("Use these tallies")
  tab.type(field, "funniest, dev patel, 11\nBest Laugh, Ana Reyes, lots")
  expect tab.has_text(css(".preview"), "Line 2 has “lots” for its votes")
  expect tab.is_disabled("Use these tallies")

  tab.type(field, "funniest, dev patel, 11\nBest Laugh, Ana Reyes, 20, seniors")
  tab.click("Cancel")
  tab.click("Paste tallies")
  expect tab.texts(css(".preview p")) == [
    "Replaces the votes for Funniest.",
    "New titles: Best Laugh.",
    "New students: Ana Reyes.",
    "Adds Ana Reyes to Seniors.",
  ]
  tab.click("Use these tallies")
  open_screen(tab, "winners")
  expect winners(tab)[..2] == ["Dev Patel", "Maya Okafor"]
  expect winner_of(tab, "Best Laugh") == "Ana Reyes"
  tab.click("Undo")
  expect winners(tab).size == 10 and winners(tab)[0] == "Maya Okafor"
}

test "a blank yearbook says what to do on every tab, and can be filled by pasting" {
  tab = open_tab("/")
  tab.click("Start over")
  tab.click("With a blank yearbook")
  expect tab.has_text(css(".empty"), "There are no titles yet.")
    and tab.is_disabled("Make up a vote")
  open_screen(tab, "handovers")
  expect tab.has_text(css(".empty"), "There are no titles yet")
  open_screen(tab, "roster")
  expect tab.is_visible("Nobody is in the class yet.")
  open_screen(tab, "tallies")
  tab.click("Paste tallies")
  tab.type(field, "Funniest,Ana,9\nFunniest,Ben,4\nKindest,Ana,7")
  tab.click("Use these tallies")
  open_screen(tab, "winners")
  expect tab.texts(css(".tie h3")) == ["Which title does Ana keep?"]
}

test "lines that haven't been used yet are still there after a look at any other tab" {
  tab = open_tab("/")
  open_screen(tab, "tallies")
  tab.click("Paste tallies")
  tab.type(field, "Funniest, Dev Patell, 11")
  tab.press("escape")
  open_screen(tab, each("roster", "winners", "handovers"))
  open_screen(tab, "tallies")
  tab.click("Paste tallies")
  expect tab.value(field) == "Funniest, Dev Patell, 11"
}

// Each student's name and groups, the newest student first.
fn class_of(tab: BrowserTab) -> List<Text> {
  List.filled_by(tab.count(css("tbody tr")), at => {
    row = "tbody tr:nth-child({at + 1})"
    ([tab.value(css("{row} .name-field"))] + tab.texts(css("{row} .chip"))).join(", ")
      .replace(" ×", "")
  })
}

test "a class list adds the new students and groups, removes nothing, and is one Undo" {
  tab = open_blank()
  paste_class(tab, "Ana Reyes, Seniors\nBen Cole, Seniors\nCy Diaz")
  tab.click("Paste a class list")
  expect tab.value("Students and their groups") == "" and tab.is_disabled("Add to the class")
  tab.type("Students and their groups", "Dee Fox\n, Band")
  expect tab.texts(css(".preview p")) == ["Line 2 needs a student before any groups."]
  expect tab.is_disabled("Add to the class")

  tab.type("Students and their groups", "ana reyes, Band\nDee Fox")
  expect tab.texts(css(".preview p"))
    == ["New students: Dee Fox.", "Adds Ana Reyes to a new group, “Band”."]
  tab.click("Add to the class")
  expect class_of(tab) == ["Dee Fox", "Cy Diaz", "Ben Cole, Seniors", "Ana Reyes, Seniors, Band"]
  tab.click("Undo")
  expect class_of(tab) == ["Cy Diaz", "Ben Cole, Seniors", "Ana Reyes, Seniors"]
}
