// What the page tests share.
import test_tabs { BrowserTab, css, open_blank_tab, open_tab }
import ./saved
import ./yearbook { Yearbook }

// The name under each portrait, in the order of the titles.
pub fn winners(tab: BrowserTab) -> List<Text> { tab.texts(css(".award .name")) }

pub fn winner_of(tab: BrowserTab, title: Str) -> Text {
  winners(tab)[
    tab.texts(css(".award h3")).find_where(name => name == title) else panic("no such title")
  ]
}

// Unlike `tab.count`, this leaves out what the styles hide.
pub fn count_shown(tab: BrowserTab, selector: Str) -> Int { tab.texts(css(selector)).size }

// Types a value and confirms it, as a field that acts on a change needs.
pub fn enter(tab: BrowserTab, field: Str, text: Str) {
  tab.type(field, text)
  tab.press("enter")
}

pub fn rule(tab: BrowserTab, choice: Str) { tab.click(css(".choice strong", text: choice)) }

// The example has two keep clauses, and the second becomes 4.1 when the first goes. Without them,
// the committee is asked which titles Maya Okafor keeps.
pub fn remove_both_keep_clauses(tab: BrowserTab) {
  for _ in 0..2 { tab.click("Remove clause 4.1") }
}

pub fn open_screen(tab: BrowserTab, name: Str) {
  tab.click(css("[role=tab]:has([data-screen={name}])"))
}

pub fn paste_tallies(tab: BrowserTab, lines: Str) {
  open_screen(tab, "tallies")
  tab.click("Paste tallies")
  tab.type("Lines from a spreadsheet", lines)
  tab.click("Use these tallies")
}

pub fn paste_class(tab: BrowserTab, lines: Str) {
  open_screen(tab, "roster")
  tab.click("Paste a class list")
  tab.type("Students and their groups", lines)
  tab.click("Add to the class")
}

// Opens the page in a browser that has this text as its saved yearbook.
pub fn open_saved(text: Str) -> BrowserTab {
  tab = open_blank_tab()
  tab.store(:local, "yearbook", text)
  tab.visit("/")
  tab
}

pub fn saved_book(tab: BrowserTab) -> Yearbook {
  saved.read(tab.stored(:local, "yearbook") else "") else panic("nothing is saved")
}

pub fn open_blank() -> BrowserTab {
  tab = open_tab("/")
  tab.click("Start over")
  tab.click("With a blank yearbook")
  tab
}

// A blank yearbook with these tallies, open at its winners.
pub fn open_with(lines: Str) -> BrowserTab {
  tab = open_blank()
  paste_tallies(tab, lines)
  open_screen(tab, "winners")
  tab
}

// Ana leads three titles and keeps Funniest. Best Dressed passes to Ben, and Always Late to nobody.
pub fn open_with_handovers() -> BrowserTab {
  tab = open_with("""
    Funniest, Ana Reyes, 9
    Always Late, Ana Reyes, 3
    Best Dressed, Ana Reyes, 7
    Best Dressed, Ben Cole, 5
    """)
  tab.click("Add a clause on which title is kept")
  tab.click("The one with the most votes")
  tab
}

// Goes to a tally from its card on Winners.
pub fn open_tally(tab: BrowserTab, title: Str) { tab.click(css(".award h3 button", text: title)) }

pub fn choose_tally(tab: BrowserTab, title: Str) {
  open_screen(tab, "tallies")
  tab.click(css(".chips button", text: title))
}

// A voting form's sheet for Ana Reyes, Ben Cole and Cy Diaz. Its comments aren't a title.
pub const sheet = """
  Timestamp,Voter,Funniest,Kindest,Comments
  9:01,p,Ben Cole,Cy Diaz,
  9:02,q,Ben Cole,Cy Diaz,Great idea
  9:03,r,ana reyes,Ben Cole,
  9:04,s,Anna Reyes,,
  9:05,t,anna  reyes,Anna Reyes,
  9:06,u,Ben Cole,Ben Cole,
  9:07,v,idk,Cy Diaz,
  9:08,U,Cy Diaz,,
  """

pub const ballots_field = "Rows from your voting form"

pub fn preview_ballots(tab: BrowserTab, rows: Str) {
  open_screen(tab, "tallies")
  tab.click("Paste ballots")
  tab.type(ballots_field, rows)
}

pub fn count_ballots(tab: BrowserTab, rows: Str) {
  preview_ballots(tab, rows)
  tab.click("Count these ballots")
}

pub fn paste_sheet(tab: BrowserTab) {
  preview_ballots(tab, sheet)
  tab.click("Comments")
  tab.click("Count these ballots")
}

// A blank yearbook with the class that the sheet is for.
pub fn open_class() -> BrowserTab {
  tab = open_blank()
  paste_class(tab, "Ana Reyes\nBen Cole\nCy Diaz")
  tab
}

// A title's votes cast, each student who has any, and then the other sums that its tally shows.
pub fn counts(tab: BrowserTab, title: Str) -> Text {
  choose_tally(tab, title)
  students = tab.texts(css(".tally .person"))
    .map(name => "{name.cut(' ').0} {tab.value("Votes for {name}")}")
    .filter(count => not count.ends_with(" 0"))
  cast = tab.texts(css(".facts"))[0].cut(' ').0
  sums = tab.texts(css(".remark:not(.row), .removed span"))
  "{cast} cast: {(students + sums).join(", ")}"
}

// Winners, Handovers, Tallies and the minutes all begin with these notices, and have no others.
pub fn expect_notices(tab: BrowserTab, notices: [Text]) {
  whole = notices.map(notice => "{notice} Don’t publish these results.")
  var texts = List<Text>()
  for screen in ["tallies", "handovers", "winners"] {
    open_screen(tab, screen)
    [panel] = tab.texts(css("[role=tabpanel]")) else panic("just one tab should be open")
    expect tab.texts(css(".notice")) == whole and panel.starts_with(whole.join(" "))
    texts.push(panel)
  }

  tab.click("Copy the minutes")
  minutes = tab.copied() else panic("nothing was copied")
  expect minutes.starts_with((whole + ["WINNERS"]).join("\n\n"))
  if notices.is_empty() {
    for text in texts + [minutes] {
      expect not text.contains("made-up") and not text.contains("publish")
    }
  }
}
