import test_tabs { BrowserTab, css, open_tab }
import ../helpers { enter, open_screen, paste_tallies, rule, saved_book, winners }

with test_tabs

test "a made-up vote replaces the tallies and the rulings, until it's undone" {
  tab = open_tab("/")
  rule(tab, "Pick Lucy Tran")
  before = winners(tab)
  tab.click("Make up a vote")
  tab.click("Cancel")
  expect winners(tab) == before
  tab.click("Make up a vote")
  tab.click("Replace")
  expect winners(tab) != before and tab.count(css(".rulings")) == 0
  tab.click("Undo")
  expect winners(tab) == before and tab.count(css(".rulings")) == 1
}

test "one press of Make up a vote doesn't cost the committee its real count" {
  tab = open_tab("/")
  open_screen(tab, "tallies")
  enter(tab, "Votes for Ben Carter", "777")
  tab.click("Make up a vote")
  tab.reload()
  open_screen(tab, "tallies")
  expect tab.value("Votes for Ben Carter") == "777"
}

test "nothing is asked when only the example's votes, or made-up ones, would go" {
  tab = open_tab("/")
  for limit in ["2", "3"] {
    enter(tab, "Awards per student", limit)
    before = saved_book(tab)
    tab.click("Make up a vote")
    expect saved_book(tab).vote != before.vote and not tab.is_visible("Replace")
  }

  enter_work(tab, :count)
  tab.click("Make up a vote")
  expect tab.is_visible("Replace")
}

test "votes that were called real aren't replaced without a question" {
  tab = open_tab("/")
  tab.click("Make up a vote")
  open_screen(tab, "tallies")
  tab.click("These are the real votes")
  tab.click("Make up a vote")
  expect tab.is_visible("Replace")
}

type Work = count | paste | ruling | clause | student
type Command = make_up | example | blank

fn enter_work(tab: BrowserTab, work: Work) {
  match work {
    :count => {
      open_screen(tab, "tallies")
      enter(tab, "Votes for Ben Carter", "777")
    }
    :paste => paste_tallies(tab, "Kindest, Ben Carter, 12")
    :ruling => tab.click(css(".tie:first-of-type .choice:first-child strong"))
    :clause => enter(tab, "Awards per student", "2")
    :student => {
      open_screen(tab, "roster")
      enter(tab, "New student", "Zoë Adams")
    }
  }
}

fn press(tab: BrowserTab, command: Command) {
  if command != :make_up { tab.click("Start over") }
  tab.click(match command {
    :make_up => "Make up a vote"
    :example => "With the example class"
    :blank => "With a blank yearbook"
  })
}

test "no command saves over anything that the committee has entered, without a yes" {
  (work, command) = (Work.all[each(0..5)], Command.all[each(0..3)])
  tab = open_tab("/")
  enter_work(tab, work)
  before = saved_book(tab)
  press(tab, command)
  var after = saved_book(tab)

  // Here only the example's own votes are replaced.
  if command == :make_up and work is :clause | :student { after.vote.titles = before.vote.titles }
  expect after == before
}
