// What a printout has on it. test/printout.mjs checks how that falls on real sheets.
import test_tabs { BoundingBox, BrowserTab, css, open_tab }
import ./helpers {
  count_ballots, count_shown, open_screen, open_with_handovers, paste_tallies,
  remove_both_keep_clauses, rule, winners,
}

with test_tabs

const card_parts = ".award :is(h3, .name, .caption, .stamp)"

test "a printout has every card and open tie that the screen has, and nothing to press" {
  tab = open_tab("/")
  tab.set_dark_mode(each(false, true))
  remove_both_keep_clauses(tab)
  tab.click("Copy the minutes")
  cards = tab.texts(css(card_parts))
  expect tab.texts(css("mark")).size > 0 and tab.screen().contains("Copied the winners")

  tab.resize(720, 1000)
  tab.set_printing(true)
  expect tab.texts(css(card_parts)) == cards
  expect tab.texts(css(".award .stamp")) == [
    "Needs a ruling", "Needs a ruling", "Needs a ruling", "Could change", "Could change",
    "Could change", "Tied", "Could change", "Could change", "Could change",
  ]
  expect tab.texts(css(".tie h3"))
    == ["Who gets Most Athletic?", "Which title does Maya Okafor keep?"]
  expect tab.texts(css(".standing-line")) == ["6 of 10 titles awarded and 4 waiting on a ruling."]
  expect tab.texts(css("button, input, select")) == tab.texts(css(".award h3"))
  expect tab.texts(css("mark")).is_empty() and not tab.screen().contains("Copied the winners")
  expect not tab.overflows_horizontally(css("html, .award :is(h3, p)"))
}

test "a printout lists the rulings, and says which isn't in use" {
  tab = open_tab("/")
  rule(tab, "Pick Marcus Bell")
  tab.set_printing(true)
  expect winners(tab)[6..8] == ["Marcus Bell", "Dev Patel"] and tab.count(css(".stamp")) == 0
  expect tab.texts(css(".rulings li")) == ["Marcus Bell goes ahead of Lucy Tran for Most Athletic."]
  expect tab.texts(css("button, input, select")) == tab.texts(css(".award h3"))

  tab.set_printing(false)
  tab.click("Add a clause on level votes")
  tab.click("Whoever qualifies for the fewest titles")
  tab.set_printing(true)
  expect winners(tab)[6..8] == ["Lucy Tran", "Marcus Bell"]
  expect tab.texts(css(".rulings small"))
    == ["Not in use, because this exact tie doesn’t come up now."]
}

test "a printout of the handovers has every explanation, and the whole map" {
  tab = open_tab("/")
  rule(tab, "Pick Marcus Bell")
  open_screen(tab, "handovers")
  tab.resize(640, 1000)
  explanations = tab.texts(css(".move p"))
  expect explanations.size == 9 and tab.overflows_horizontally(css(".scroller"))
  tab.set_printing(true)
  expect tab.texts(css(".move p")) == explanations
  expect not tab.overflows_horizontally(css("html, .scroller"))
  expect tab.texts(css("button, input, select")).is_empty()
}

// The words of the printed map, and where each of its parts is.
fn printed_map(tab: BrowserTab) -> (List<Text>, List<BoundingBox>) {
  tab.set_printing(true)
  map = (
    tab.texts(css(".scroller text")),
    tab.bounding_boxes(css(".leg path, .label, .marker circle")),
  )
  tab.set_printing(false)
  map
}

test "the whole map is printed when the replay is wound back, and the screen stays there" {
  tab = open_with_handovers()
  open_screen(tab, "handovers")
  whole = printed_map(tab)
  expect whole.0.count(text => text == "Best Dressed") == 2 and whole.0.has("✕ left empty")
  expect whole.0.count(text => text == "★") == 2

  tab.type("Round", "0")
  expect printed_map(tab) == whole
  expect tab.value("Round") == "0"
  expect tab.texts(css(".scroller .label")) == ["Funniest", "Always Late", "Best Dressed"]
  expect count_shown(tab, ".marker circle") == 3
    and count_shown(tab, ".bend, .dead-end, .marker text") == 0
}

test "both printouts begin with the notice of made-up votes, and the cards keep their marks" {
  tab = open_tab("/")
  tab.click("Make up a vote")
  paste_tallies(tab, "Funniest, Dev Patel, 30")
  tab.reload()
  (screen, heading, marks) = each(("winners", "Winners", 9), ("handovers", "Handovers", 0))
  open_screen(tab, screen)
  tab.set_printing(true)
  expect tab.screen().lines()[..3]
    == ["at /", "9 of 10 titles have made-up votes. Don’t publish these results.", heading]
  expect tab.texts(css(".award .badge")) == List<Text>.filled(marks, "Made-up votes")
}

test "each printout has a heading that the screen doesn't, and neither has the replay's caption" {
  tab = open_tab("/")
  (screen, heading) = each(("winners", "Winners"), ("handovers", "Handovers"))
  open_screen(tab, screen)
  caption = "Round 4. Always Late is left empty."
  expect tab.texts(css("main h1")).is_empty()
  expect tab.screen().contains(caption) == (screen == "handovers")
  tab.set_printing(true)
  expect tab.screen().lines()[..2] == ["at /", heading] and not tab.screen().contains(caption)
  expect tab.screen().contains("Each line is a title.") == (screen == "handovers")
}

test "both printouts have the notice of names to check, after any of made-up votes" {
  tab = open_tab("/")
  var top: List<Text> = ["at /"]
  if each(false, true) {
    tab.click("Make up a vote")
    top.push("9 of 10 titles have made-up votes. Don’t publish these results.")
  }

  count_ballots(tab, "Funniest\nDev Patel\nZed Moss")
  (screen, heading) = each(("winners", "Winners"), ("handovers", "Handovers"))
  top += ["1 vote has a name to check. Don’t publish these results.", heading]
  open_screen(tab, screen)
  tab.set_printing(true)
  expect tab.screen().starts_with("{top.join("\n")}\n")
}
