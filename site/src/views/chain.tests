import test_tabs { BrowserTab, css, open_tab, wait }
import ../chain_map
import ../example
import ../helpers { count_shown, enter, open_screen, rule }
import ../results { Results }

// The name on the lane that a height falls in.
fn lane_at(outcome: Results, map: ChainMap, y: Int) -> Text {
  lane =
    map.lanes.first_where(it => it.top <= y < it.top + it.height) else panic("that's in no lane")
  outcome.student_name(lane.student)
}

test "each bend runs from the giver's lane to the receiver's, in its own round" {
  outcome = Results(example.yearbook())
  map = chain_map.lay_out(outcome)
  bends = map.legs.flat_map(
    leg => leg.from.map(
      y => "{leg.round}: {lane_at(outcome, map, y)} > {lane_at(outcome, map, leg.y)}"
    )
  )
  expect bends == [
    "1: Maya Okafor > Theo Lindqvist",
    "1: Maya Okafor > Priya Raman",
    "2: Priya Raman > Omar Haddad",
    "2: Theo Lindqvist > Sofia Marquez",
    "3: Sofia Marquez > Hana Sato",
  ]

  expect map.dead_ends.map(end => "{end.round}: {lane_at(outcome, map, end.y)}") == ["4: Hana Sato"]
}

fn marks(tab: BrowserTab) -> (Int, Int) {
  (tab.count(css(".marker text", text: "★")), tab.count(css(".marker text", text: "?")))
}

test "the map shows who is involved, what's won and what's tied" with test_tabs {
  tab = open_tab("/")
  open_screen(tab, "handovers")
  expect tab.texts(css(".lane text")) == [
    "Maya Okafor", "Theo Lindqvist", "Sofia Marquez", "Hana Sato", "Priya Raman", "Omar Haddad",
    "Marcus Bell", "Lucy Tran",
  ]

  // Maya's lane is 79 high and begins at 26. Best Dressed is its second track, and Theo's first.
  expect tab.count(css(`.bend[d="M272 72C296 72 296 128 320 128"]`)) == 1
  expect marks(tab) == (7, 2) and tab.count(css(".dead-end")) == 1
  expect tab.count(css(".leg.tied")) == 10  // Two students are tied through five columns.
  open_screen(tab, "winners")
  rule(tab, "Pick Marcus Bell")
  open_screen(tab, "handovers")
  expect marks(tab) == (8, 0) and tab.count(css(".bend")) == 6
}

test "a replay draws one round at a time, and the slider interrupts it" with test_tabs {
  tab = open_tab("/")
  open_screen(tab, "handovers")
  tab.click("Replay")
  expect count_shown(tab, ".bend") == 0 and count_shown(tab, ".dead-end") == 0
  wait(2s)
  expect count_shown(tab, ".bend") == 2
  expect tab.texts(css(".controls p")) == [
    "Round 1. Best Dressed passes to Theo Lindqvist and Most Likely to Travel the World passes to Priya Raman.",
  ]

  tab.type("Round", "2")
  wait(10s)
  expect count_shown(tab, ".bend") == 4 and tab.is_visible("Replay")
}

test "a replay survives a change that shortens the chain" with test_tabs {
  tab = open_tab("/")
  open_screen(tab, "handovers")
  tab.click("Replay")
  wait(6s)
  enter(tab, "Awards per student", "3")
  wait(5s)
  expect tab.texts(css(".chapter h3")) == ["The count", "Nothing moves"]
  expect tab.texts(css(".lane text")) == ["Marcus Bell", "Lucy Tran"]
}
