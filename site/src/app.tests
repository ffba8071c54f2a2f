import test_tabs { css, open_tab }
import ./helpers { enter, open_screen, winners }

with test_tabs

test "on a phone the rulebook is a tab, and every tab fits the screen" {
  tab = open_tab("/")
  tab.resize(390, 800)
  open_screen(tab, "rulebook")
  enter(tab, "Awards per student", "2")
  for screen in ["rulebook", "handovers", "tallies", "roster", "winners"] {
    open_screen(tab, screen)
    expect not tab.overflows_horizontally(css("html"))
  }

  expect winners(tab)[1] == "Maya Okafor"
  open_screen(tab, "rulebook")
  tab.resize(1280, 800)
  expect tab.count(css(".rulebook")) == 1 and winners(tab).size == 10
}

test "no run of clicks and keys makes the page panic" {
  set_time_limit(2m)
  tab = open_tab("/")
  open_screen(tab, each("winners", "handovers", "tallies", "roster"))
  tab.run_random_steps(40)
}
