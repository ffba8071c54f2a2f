import ../example
import ../made_up
import ../naming
import ../rules/vote { max_votes }
import ../saved
import ./form { Poll, ballots_in }

test "ballots replace all of their own titles' votes, and nothing else" {
  var book = example.yearbook()
  made_up.recount(edit book, 1)
  apply(edit book, ballots_in("Best Smile,Funniest\nZed,Zed"))
  book.vote.titles[0].removed.push(3)
  before = copy book
  ballots = ballots_in("Kindest,funniest\nmaya  OKAFOR,Maya\n,\"maya\t\"\n\"Zed\tMoss\",Dev Patel")
  expect preview(book, ballots) == [
    "3 ballots counted, 0 repeats dropped and 3 votes to check.",
    "Replaces the votes for Funniest.",
    "New titles: Kindest.",
  ]

  apply(edit book, ballots)
  (funniest, kindest) = (book.vote.titles[0], book.vote.titles[10])
  expect funniest.tally.into_list() == [(6, 1)] and kindest.tally.into_list() == [(1, 1)]
  expect funniest.strays.values() == [Stray { spelling: "Maya", votes: 2 }]
  expect kindest.strays.values() == [Stray { spelling: "Zed Moss", votes: 1 }]
  expect funniest.total() == 3 and not funniest.is_made_up
  expect book.vote.titles[1..10] == before.vote.titles[1..] and saved.is_sound(book)
}

test "a name that two students of an older yearbook share isn't taken for either" {
  var book = example.yearbook()
  book.vote.students[11].name = "Ivy  Chen"
  apply(edit book, ballots_in("Funniest\nIvy Chen"))
  expect book.vote.titles[0].tally.is_empty() and book.vote.titles[0].unchecked_votes() == 1
}

fn choose(edit book: Yearbook, spelling: Str, recipient: Recipient) {
  book.choices[naming.identity_key(spelling)] = Choice { spelling, recipient }
}

test "a refusal names each disputed spelling once, and only votes that would count are disputed" {
  var book = example.yearbook()
  choose(edit book, "dev patel", :student(1))
  choose(edit book, "Ivy Chen", :nobody)
  choose(edit book, "Lucy Tran", :nobody)
  choose(edit book, "Hana Sato", :student(7))
  choose(edit book, "Zed", :nobody)
  sheet = form.read("""
    Voter,Funniest,Kindest,Comments
    p,Lucy Tran,,
    p,Hana Sato,IVY  CHEN,Lucy Tran
    q,Zed,Dev Patel,
    r,,Dev Patel,
    """)
  expect preview(book, sheet.ballots(sheet.titles()[2..])) fails Disputed {
    choices: [("dev patel", "Maya Okafor"), ("Ivy Chen", "Nobody")],
  }

  expect preview(book, sheet.ballots(sheet.titles()[1..])) succeeds
}

test "a name that two students share can be chosen for either, and for nobody else" {
  var book = example.yearbook()
  book.vote.students[11].name = "Ivy  Chen"
  chosen = each(11, 12, 1)
  choose(edit book, "Ivy Chen", :student(chosen))
  if chosen == 1 {
    expect apply(edit book, ballots_in("Funniest\nIvy Chen")) fails Disputed { .. }
  } else {
    apply(edit book, ballots_in("Funniest\nIvy Chen"))
    expect book.vote.titles[0].tally.into_list() == [(chosen, 1)]
  }
}

test "ballots that would take a count past its limit are refused" {
  (name, votes) = (each("Dev Patel", "Zed"), each(max_votes, max_votes + 1))
  poll = Poll { title: "Funniest", cells: List<Text>.filled(votes, name) }
  ballots = Ballots { polls: [poll], counted: votes, repeats: 0 }
  if votes == max_votes {
    expect preview(example.yearbook(), ballots) succeeds
  } else {
    expect preview(example.yearbook(), ballots) fails TooManyVotes { title: "Funniest" }
  }
}

test "whatever can be read can be counted" (rows: List<(Text, Text)>) {
  text = rows.map(((one, other)) => "{one},{other}").join("\n")
  ballots = ballots_in(text) catch _ { return }
  var book = example.yearbook()
  apply(edit book, ballots)
  expect saved.is_sound(book)
  for poll in ballots.polls {
    title = book.vote.titles.first_where(known => naming.is_same_name(known.name, poll.title))
    expect title?.total() == poll.cells.size
  }
}
