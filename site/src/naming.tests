// Names that a reader can't tell apart have to be one name, wherever they're typed or pasted.
import ./example
import ./pastes/tally_list { Line }
import ./saved
import ./yearbook { NameProblem, Yearbook }

// The ways in which a keyboard, a phone or a spreadsheet may write each part of one name.
const spellings: List<List<Text>> = [
  ["", " ", "\u{a0}", "\u{200b}", "\u{200e} "],
  ["Zoë", "ZOË", "Zoe\u{308}", "Zo\u{ad}ë", "Zoe\u{200d}\u{308}"],
  [" ", "  ", "\u{a0}", "\t", "\n", " \u{200b} ", "\u{2009}"],
  ["O'", "O’", "O‘", "Oʼ"],
  ["Neil-", "Neil\u{2010}", "Neil\u{2011}", "Neil–"],
  ["Lee", "lee\u{feff}", "Lee \u{200b}"],
]

fn spelled(picks: [u8]) -> Text {
  List.filled_by(picks.size, at => spellings[at][Int(picks[at]) % spellings[at].size]).join("")
}

test "names that read alike are one student, one title and one group" (
  first: [u8; 6],
  second: [u8; 6],
) {
  (name, alike) = (spelled(first), spelled(second))
  var book = Yearbook {}
  (student, title) = (book.add_student(name), book.add_title(name))
  (other_student, other_title) = (book.add_student("Ben"), book.add_title("Kindest"))
  book.set_groups(other_student, [name])

  expect book.add_student(alike) fails NameProblem.taken(_)
  expect book.add_title(alike) fails NameProblem.taken(_)
  expect book.rename_student(other_student, alike) fails NameProblem.taken(_)
  expect book.rename_title(other_title, alike) fails NameProblem.taken(_)
  tally_list.apply(edit book, [Line { title: alike, student: alike, votes: 5, groups: [alike] }])
  expect book.vote.title(title).votes_for(student) == 5
  expect book.vote.student(student).groups == book.vote.student(other_student).groups
}

test "names that read differently stay apart" {
  var book = Yearbook {}
  for name in ["Zoë Lee", "Zoe Lee", "Zoë Le e", "Zoë-Lee", "ZoëLee", "Zoë L’ee", "Zoë Lee 2"] {
    expect book.add_student(name) succeeds
  }
}

test "a name that can't be seen is blank" {
  name = each("\u{200b}", " \u{ad} ", "\u{200e}\u{a0}")
  var book = Yearbook {}
  expect book.add_student(name) fails NameProblem.blank
  expect tally_list.read("{name},Ana,1") fails _
  expect tally_list.read("Funniest,{name},1") fails _
  book.set_groups(book.add_student("Ana"), [name])
  expect book.groups().is_empty()
}

test "a yearbook that was saved with two spellings of a name keeps to the first" {
  var book = example.yearbook()
  book.vote.students[11].name = "Ivy  Chen"
  book.vote.students[0].groups = ["Yearbook  staff"]
  expect saved.is_sound(book)
  tally_list.apply(edit book, tally_list.read("Funniest,Ivy Chen,50,Band"))
  expect book.vote.titles[0].votes_for(11) == 50
  expect book.vote.student(11).groups == ["Seniors", "Yearbook staff", "Band"]
}
