// Made-up votes are marked, and no result goes out without a notice of them.
import test_tabs { BrowserTab, css, open_tab }
import ../helpers { open_screen, paste_tallies }

with test_tabs

// Winners, Handovers and the minutes all begin with this notice, or else none of them has one.
fn expect_notice(tab: BrowserTab, notice: Text?) {
  var texts = List<Text>()
  for screen in ["handovers", "winners"] {
    open_screen(tab, screen)
    texts.append(tab.texts(css("[role=tabpanel]")))
  }

  tab.click("Copy the minutes")
  texts.push(tab.copied() else panic("nothing was copied"))
  expect texts.size == 3
  for text in texts {
    if notice is some(words) {
      expect text.starts_with(words)
    } else {
      expect not text.contains("made-up") and not text.contains("publish")
    }
  }
}

fn notice_for(marked: Int, titles: Int = 10) -> Text? {
  if marked == 0 { return none }
  verb = if marked == 1 { "has" } else { "have" }
  "{marked} of {titles} titles {verb} made-up votes. Don’t publish these results."
}

fn marked_cards(tab: BrowserTab) -> List<Text> {
  open_screen(tab, "winners")
  names = tab.texts(css(".award h3"))
  cards = tab.texts(css(".award"))
  List
    .filled_by(cards.size, at => at)
    .filter(at => cards[at].contains("Made-up votes"))
    .map(at => names[at])
}

test "the titles that a paste leaves made up are marked, even after a reload" {
  tab = open_tab("/")
  expect_notice(tab, none)
  expect marked_cards(tab).is_empty()

  tab.click("Make up a vote")
  paste_tallies(tab, "Funniest, Dev Patel, 30")
  tab.reload()
  expect_notice(tab, "9 of 10 titles have made-up votes. Don’t publish these results.")
  expect marked_cards(tab) == tab.texts(css(".award h3"))[1..]
}
