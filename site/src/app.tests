import test_tabs { BrowserTab, css, open_tab }
import ./helpers {
  count_ballots, enter, open_blank, open_screen, open_with, paste_class, rule, winners,
}

with test_tabs

test "the example in README.md runs as shown" {
  tab = open_with("""
    Funniest, Ana Reyes, 30
    Funniest, Ben Cole, 12
    Best Dressed, Ana Reyes, 25
    Best Dressed, Ben Cole, 18
    Best Smile, Ben Cole, 14
    Best Smile, Cy Diaz, 11
    """)
  expect tab.texts(css(".award h3")) == ["Funniest", "Best Dressed", "Best Smile"]
  expect tab.texts(css(".tie h3")) == ["Which title does Ana Reyes keep?"]
  expect tab.texts(css(".stamp")) == ["Needs a ruling", "Needs a ruling", "Could change"]

  tab.click("Add a clause on which title is kept")
  tab.click("The one with the most votes")
  expect winners(tab) == ["Ana Reyes", "Ben Cole", "Cy Diaz"] and tab.count(css(".stamp")) == 0

  tab.click("Add a minimum")
  enter(tab, "Amount in clause 2.1", "12")
  expect winners(tab) == ["Ana Reyes", "Ben Cole", "Left empty"]
}

test "on a phone the rulebook is a tab, and every tab fits the screen" {
  tab = open_tab("/")
  tab.resize(390, 800)
  open_screen(tab, "rulebook")
  enter(tab, "Awards per student", "2")
  for screen in ["rulebook", "handovers", "tallies", "roster", "winners"] {
    open_screen(tab, screen)
    expect not tab.overflows_horizontally(css("html"))
  }

  expect winners(tab)[1] == "Maya Okafor"
  open_screen(tab, "rulebook")
  tab.resize(1280, 800)
  expect tab.count(css(".rulebook")) == 1 and winners(tab).size == 10
}

// It has at least two of everything that can be removed, and two clauses that are just alike.
fn open_with_pairs() -> BrowserTab {
  tab = open_blank()
  paste_class(tab, "Ana, Band, Choir\nBen\nCy\nDi")
  count_ballots(tab, "Funniest,Kindest\n{"Ana,Cy\nBen,Di\n".repeat(5)}Zed,idk")
  tab.click("Count the rest as nobody")
  for (number, group) in [("1.1", "Band"), ("1.2", "Choir")] {
    tab.click("Add a minimum")
    tab.click("Add an eligibility clause")
    tab.type("Title in clause {number}", "Kindest")
    tab.type("Who in clause {number}", group)
  }

  open_screen(tab, "winners")
  for choice in ["Pick Ana", "Pick Cy"] { rule(tab, choice) }
  for (menu, clause) in [
    ("Add a clause on which title is kept", "The one with the most votes"),
    ("Add a clause on which title is kept", "The one with the biggest lead"),
    ("Add a clause on level votes", "Whoever qualifies for the fewest titles"),
    ("Add a clause on level votes", "Whoever has the most votes across all titles"),
  ] {
    tab.click(menu)
    tab.click(clause)
  }

  tab
}

test "a double click on anything that removes or withdraws does just what a click does" {
  set_time_limit(4m)
  tab = open_with_pairs()
  var tried = Set<Text>()
  for screen in ["winners", "tallies", "roster"] {
    open_screen(tab, screen)
    if screen == "tallies" { tab.click("Show your choices") }
    shown = tab.screen()
    for label in shown.split('[').list().map(part => part.cut(']').0.replace(": ×", "")) {
      is_removal = label.starts_with("Remove") or label.starts_with("Withdraw")
      if not is_removal or not tried.add(label) { continue }
      tab.click(label)
      once = tab.stored(:local, "yearbook")
      tab.click("Undo")
      tab.double_click(label)
      expect (label, tab.stored(:local, "yearbook")) == (label, once)
      tab.click("Undo")
    }
  }

  // Eight clauses, two rulings, two choices, a title, four students and two groups.
  expect tried.size == 19
}

test "no run of clicks and keys makes the page panic" {
  set_time_limit(2m)
  tab = open_tab("/")
  open_screen(tab, each("winners", "handovers", "tallies", "roster"))
  tab.run_random_steps(40)
}
