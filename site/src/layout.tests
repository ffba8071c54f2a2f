import random
import ./example
import ./random_votes { random_results }
import ./rules/model { random_ruling }
import ./rules/vote { Stray, Student, Title, Vote }
import ./yearbook { Yearbook }

test "the example's list leaves out what's empty, tied or could change, and the report names them" {
  outcome = Results(example.yearbook())
  expect write(outcome) == """
    Title\tWinner
    Funniest\tMaya Okafor
    Best Dressed\tTheo Lindqvist
    Most Likely to Travel the World\tOmar Haddad
    Best Smile\tSofia Marquez
    Most Artistic\tHana Sato
    Future President\tPriya Raman
    Biggest Bookworm\tJonah Weiss

    """
  expect report(outcome)
    == "Copied 7 titles. Left out as empty: Always Late. Left out until the committee rules: Most Athletic and Best Singer."
}

test "there's no list while there's a notice, even if it comes from a title that has no row" {
  made_up = "1 of 10 titles has made-up votes. Don’t publish these results."
  unchecked = "2 votes have names to check. Don’t publish these results."
  said = each(made_up, unchecked, "{made_up} {unchecked}")
  var book = example.yearbook()
  edit always_late = book.vote.titles[9]
  always_late.is_made_up = said.contains(made_up)
  if said.contains(unchecked) {
    always_late.strays["zed"] = Stray { spelling: "Zed", votes: 2 }
  }

  outcome = Results(book)
  expect write(outcome) is none and report(outcome) == "Nothing was copied. {said}"
}

// A random vote, with its names to check counted as nobody.
fn checked_results(seed: u64) -> Results {
  var book = random_results(seed).book
  for edit title in book.vote.titles { title.strays["zed"].recipient = :nobody }
  Results(book)
}

test "no ruling undoes a row that was copied, and in the end every winner has one" (seed: u64) {
  var outcome = checked_results(seed), rng = random.new(seed)
  while not outcome.awards.ties.is_empty() {
    before = rows(outcome)
    var book = copy outcome.book
    book.rulings.push(random_ruling(edit rng, outcome.awards.ties, book.vote))
    outcome = Results(book)
    expect before.all(row => rows(outcome).has(row))
  }

  lines = outcome.awards.winners.map(it => "Title {it.title}\tStudent {it.student}\n").sorted()
  expect write(outcome) == if lines.is_empty() { none } else { "Title\tWinner\n{lines.join("")}" }
}

test "each title either has a row or is named as left out" (seed: u64) {
  outcome = checked_results(seed)
  list = write(outcome) else {
    expect report(outcome).starts_with("There are no winners to copy.")
    return
  }

  expect report(outcome).starts_with("Copied {list.lines().size - 1} title")
  for title in outcome.book.vote.titles {
    expect list.contains(title.name) != report(outcome).contains(title.name)
  }
}

fn list_for(title: Str, winner: Str) -> Text {
  students: List<Student> = [Student { id: 1, name: winner }]
  var book = Yearbook { vote: Vote { students, titles: [Title { id: 2, name: title }] } }
  book.set_votes(2, 1, 57)
  write(Results(book)) else panic("the title has a winner")
}

table Word | typed: Str       | in_quotes: Str {
  plain    | "mcKay"          | "mcKay"
  accented | "Zoe\u{308}-Léa" | "Zoe\u{308}-Léa"
  marked   | "O’Neil,Jr.;"    | "O’Neil,Jr.;"
  signed   | "+1"             | "+1"
  nickname | `"Ace"`          | `""Ace""`
  height   | `6'2"`           | `6'2""`
}

table Gap         | typed: Str {
  space           | " "
  spaces          | "   "
  tab             | "\t"
  line_feed       | "\n"
  carriage_return | "\r"
  mixed           | " \t\r\n "
  unusual         | "\u{a0}\u{b}\u{c}\u{85}\u{2028}\u{2029}"
}

test "a name keeps its spelling and stays in its cell, whatever is in it" (
  first: Word,
  rest: List<(Gap, Word)>,
) {
  name = first.typed + rest.map(((gap, word)) => gap.typed + word.typed).join("")
  parts = [first] + rest.map(((_, word)) => word)
  spaced = parts.map(word => word.typed).join(" ")
  cell = if spaced.has('"') { "\"{parts.map(word => word.in_quotes).join(" ")}\"" } else { spaced }
  list = list_for(name, name)
  expect list == "Title\tWinner\n{cell}\t{cell}\n"
  expect csv.rows(list, '\t') == [["Title", "Winner"], [spaced, spaced]]
}
