import json
import test_tabs { css, open_tab, role }
import ./helpers { enter, open_saved, winners }
import ./rules/ruling { Ruling, Tie }

with test_tabs

test "a change outlasts a reload" {
  tab = open_tab("/")
  enter(tab, "Awards per student", "2")
  tab.reload()
  expect tab.value("Awards per student") == "2" and winners(tab)[1] == "Maya Okafor"
}

test "undo and redo go a step at a time, by button or by key" {
  tab = open_tab("/")
  first = winners(tab)
  expect tab.is_disabled("Undo") and tab.is_disabled("Redo")
  tab.click("Remove clause 1.2")
  second = winners(tab)
  tab.click("Start over")
  tab.click("With a blank yearbook")
  tab.click("Replace")
  expect winners(tab).is_empty()
  tab.click("Undo")
  expect winners(tab) == second and second != first
  tab.press("ctrl+z")
  expect winners(tab) == first and tab.is_disabled("Undo")
  tab.press("ctrl+shift+z")
  expect winners(tab) == second
}

test "two tabs build on each other's changes, and neither can undo the other's" {
  (one, two) = (open_tab("/"), open_tab("/"))
  one.click("Remove clause 1.2")
  enter(two, "Awards per student", "2")
  expect winners(one)[..3] == ["Maya Okafor", "Maya Okafor", "Ivy Chen"]
  expect winners(two) == winners(one) and one.is_disabled("Undo")
}

test "a damaged yearbook gives way to the example, with a warning" {
  var damaged = example.yearbook()
  match each(0..5) {
    0 => damaged.vote.students[1].id = 1
    1 => damaged.rules.keeps.push(:named(99))
    2 => damaged.vote.titles[0].tally[99] = 500
    3 => {
      tie = Tie { subject: :title(27), options: Set.of([8, 9]), seats: 1 }
      damaged.rulings.push(Ruling(tie, Set.of([8]), damaged.vote))
      damaged.rulings[0].votes.swap_remove(9)
    }
    else => damaged.next_id = 3
  }

  tab = open_saved(json.encode(damaged))
  expect tab.has_text(css("main > .alert"), "couldn’t be read") and winners(tab)[0] == "Maya Okafor"
}

test "the page goes on working when the browser's storage is full" {
  tab = open_tab("/")
  tab.set_storage_full(true)
  enter(tab, "Awards per student", "2")
  expect winners(tab)[1] == "Maya Okafor" and tab.has_text(role(:alert), "save")
}
