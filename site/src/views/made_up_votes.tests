// Made-up votes are marked, and no result goes out without a notice of them.
import random
import test_tabs { BrowserTab, css, open_tab }
import ../helpers { choose_tally, enter, expect_notices, open_screen, paste_tallies, winners }

with test_tabs

fn notices_for(marked: Int, titles: Int = 10) -> List<Text> {
  if marked == 0 { return [] }
  verb = if marked == 1 { "has" } else { "have" }
  ["{marked} of {titles} titles {verb} made-up votes."]
}

fn marked_cards(tab: BrowserTab) -> List<Text> {
  open_screen(tab, "winners")
  names = tab.texts(css(".award h3"))
  cards = tab.texts(css(".award"))
  List
    .filled_by(cards.size, at => at)
    .filter(at => cards[at].contains("Made-up votes"))
    .map(at => names[at])
}

test "the titles that a paste leaves made up are marked, even after a reload" {
  tab = open_tab("/")
  expect_notices(tab, [])
  expect marked_cards(tab).is_empty()

  tab.click("Make up a vote")
  paste_tallies(tab, "Funniest, Dev Patel, 30")
  tab.reload()
  expect_notices(tab, ["9 of 10 titles have made-up votes."])
  expect marked_cards(tab) == tab.texts(css(".award h3"))[1..]
}

test "a mark outlasts a correction, and goes when the votes are called real or pasted over" {
  tab = open_tab("/")
  tab.click("Make up a vote")
  paste_tallies(tab, "Funniest, Dev Patel, 30")
  choose_tally(tab, "Best Dressed")
  enter(tab, "Votes for Dev Patel", "77")
  expect_notices(tab, notices_for(9))
  before = winners(tab)

  choose_tally(tab, "Best Dressed")
  tab.click("These are the real votes")
  expect not tab.is_visible("Made-up votes") and not tab.is_visible("These are the real votes")
  expect_notices(tab, notices_for(8))
  expect winners(tab) == before
  tab.click("Undo")
  expect_notices(tab, notices_for(9))

  for done, title in marked_cards(tab) {
    paste_tallies(tab, "{title}, Dev Patel, 12")
    expect_notices(tab, notices_for(8 - done))
  }

  expect marked_cards(tab).is_empty()
}

type Step = make_up | paste | vouch | correct | rename | add_title | remove_title | remove_student

// What the committee knows of its own titles, without asking the page.
type Known { titles: List<Text>, made_up: Set<Text> }

fn Known.take_step(edit self, tab: BrowserTab, step: Step, at: Int, number: Int) {
  (title, new_name) = (copy @titles[at], "Title {number}")
  choose_tally(tab, title)
  expect tab.has_text(css(".tally"), "Made-up votes") == @made_up.has(title)
  match step {
    :make_up => {
      tab.click("Make up a vote")
      if tab.is_visible("Replace") { tab.click("Replace") }
      @made_up = Set.of(@titles)
    }
    :paste => {
      paste_tallies(tab, "{title}, Dev Patel, {200 + number}")
      @made_up.swap_remove(title)
    }
    :vouch => if @made_up.swap_remove(title) { tab.click("These are the real votes") }
    :correct => enter(tab, "Votes for Dev Patel", "{200 + number}")
    :rename => {
      enter(tab, "Name of {title}", new_name)
      @titles[at] = new_name
      if @made_up.swap_remove(title) { @made_up.add(new_name) }
    }
    :add_title => {
      enter(tab, "New title", new_name)
      @titles.push(new_name)
    }
    :remove_title => {
      tab.click("Remove {title}")
      @made_up.swap_remove(@titles.remove(at))
    }
    :remove_student => {
      student = tab.texts(css(".person")).first_where(name => name != "Dev Patel") else return
      open_screen(tab, "roster")
      tab.click("Remove {student}")
    }
  }
}

fn Known.expect_shown(self, tab: BrowserTab) {
  expect_notices(tab, notices_for(@made_up.size, titles: @titles.size))
  expect marked_cards(tab) == @titles.filter(title => @made_up.has(title))
}

// Opening the page is slow, so this makes a few long runs in place of many short ones.
test "after any edits, undone or reloaded, the marks and the notice tell just what's made up" {
  set_time_limit(2m)
  var rng = random.new(each(0..3))
  var steps = Step.all[..] + Step.all
  rng.shuffle(edit steps)
  tab = open_tab("/")
  var known = Known { titles: tab.texts(css(".award h3")), made_up: Set() }
  for number, step in [Step.make_up] + steps {
    before = copy known
    known.take_step(tab, step, rng.below(known.titles.size), number)
    if known != before {
      tab.click("Undo")
      before.expect_shown(tab)
      tab.click("Redo")
    }

    if rng.below(4) == 0 { tab.reload() }
    known.expect_shown(tab)
  }
}
