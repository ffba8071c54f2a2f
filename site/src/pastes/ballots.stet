// Counts a form's ballots into the tallies.
import unicode
import ../english
import ../naming
import ../rules/vote { Recipient, Stray, Student, Title, TooManyVotes, Votes }
import ../yearbook { Choice, Yearbook }
import ./changes
import ./directory
import ./form { Ballots }

// The choices that the ballots can't be counted under, each as its spelling and whom it names.
pub data Disputed { choices: List<(Text, Text)> }

pub fn Disputed.message(self) -> Text {
  each_one = @choices.map(
    ((spelling, chosen)) => "“{spelling}” is a student’s name, but your choice for it is {chosen}."
  )
  "{each_one.join(" ")} Change or withdraw the choice, or remove the student."
}

// Each title on the ballots gets a new tally, and the others keep theirs.
pub fn apply(edit book: Yearbook, ballots: Ballots) {
  claim if (old book).has_sound_ids() { book.has_sound_ids() }

  // Ballots never add a student, and never make a choice.
  claim identical(book.vote.students, (old book).vote.students)
  claim identical(book.choices, (old book).choices)

  // A dispute is always refused, before anything has changed.
  spec has_dispute = any poll in ballots.polls {
    any cell in poll.cells {
      is_disputed(naming.identity_key(cell), old book.vote.students, old book.choices)
    }
  }

  claim has_dispute == fails Disputed { .. }
  claim if has_dispute { identical(book, old book) }

  disputed = disputes_in(ballots, book.vote.students, book.choices)
  if not disputed.is_empty() {
    choices = disputed.keys().sorted().map(key => book.choices[key])
    fail Disputed { choices: choices.map(it => (it.spelling, book.vote.name_of(it.recipient))) }
  }

  ids = ids_by_name(book.vote.students)
  prove every key: Text {
    is_disputed(key, book.vote.students, book.choices) or is_agreed(key, ids, book.choices)
  }

  // If an older yearbook has two titles that read alike, the later one keeps its votes.
  var titles = directory.of_titles(book)
  for poll in ballots.polls {
    title = titles.find_or_add(edit book, poll.title)
    count(edit book.title(title), poll.cells, ids, book.choices)
  }
}

// A spelling is a student's name, and the choice for it is someone else or nobody. To follow either
// would be a guess.
spec fn is_disputed(key: Text, students: [Student], choices: Map<Text, Choice>) -> Bool {
  choices.get(key) is some(choice)
    and (any student in students { naming.identity_key(student.name) == key })
    and every student in students {
      naming.identity_key(student.name) != key or choice.recipient != :student(student.id)
    }
}

fn disputed_keys(students: [Student], choices: Map<Text, Choice>) -> Set<Text> {
  claim every key: Text { result.has(key) == is_disputed(key, students, choices) }

  var named = Set<Text>(), agreed = Set<Text>()
  for at, student in students {
    invariant every key: Text {
      named.has(key)
        == (choices.has(key)
          and any each in students[..at] { naming.identity_key(each.name) == key })
    }

    invariant every key: Text {
      agreed.has(key) == any each in students[..at] {
        naming.identity_key(each.name) == key
          and choices.get(key)?.recipient == some(:student(each.id))
      }
    }

    key = naming.identity_key(student.name)
    choice = choices.get(key) else continue
    named.add(key)
    if choice.recipient == :student(student.id) { agreed.add(key) }
  }

  named.difference(agreed)
}

// The spellings that are disputed, among those on the ballots.
fn disputes_in(ballots: Ballots, students: [Student], choices: Map<Text, Choice>) -> Set<Text> {
  claim result.is_empty() == every poll in ballots.polls {
    every cell in poll.cells {
      not is_disputed(naming.identity_key(cell), students, choices)
    }
  }

  disputed = disputed_keys(students, choices)
  var found = Set<Text>()
  if disputed.is_empty() { return found }
  for poll in ballots.polls {
    spec was_empty = found.is_empty()
    for row, cell in poll.cells {
      invariant found.is_empty()
        == (was_empty
          and every each in poll.cells[..row] { not disputed.has(naming.identity_key(each)) })

      key = naming.identity_key(cell)
      if disputed.has(key) { found.add(key) }
    }
  }

  found
}

// Each student's id, by the key of their name. An older yearbook may have two students whose names
// read alike. To take either would be a guess, so unlike a Directory, this leaves that name out.
fn ids_by_name(students: [Student]) -> Map<Text, Int> {
  claim every key, id in result {
    (any student in students {
      student.id == id and naming.identity_key(student.name) == key
    }) and students.count(student => naming.identity_key(student.name) == key) == 1
  }

  claim every student in students {
    result.get(naming.identity_key(student.name)) is not some(id) or id == student.id
  }

  claim every student in students {
    key = naming.identity_key(student.name)
    if students.count(other => naming.identity_key(other.name) == key) == 1 { result.has(key) }
  }

  groups = students.group_by(student => naming.identity_key(student.name))
  prove every student in students {
    key = naming.identity_key(student.name)
    groups.get(key) is some(alike)
      and alike.size == students.count(other => naming.identity_key(other.name) == key)
  }

  var ids = Map<Text, Int>()
  for key, alike in groups {
    invariant every done, group in groups { _rest.has(done) or group.size != 1 or ids.has(done) }

    if alike is [student] { ids[key] = student.id }
  }

  ids
}

// A cell is a vote for the student of that name, or else follows the choice for that spelling.
spec fn recipient_of(cell: Text, ids: Map<Text, Int>, choices: Map<Text, Choice>) -> Recipient? {
  if ids.get(naming.identity_key(cell)) is some(student) { return :student(student) }
  choices.get(naming.identity_key(cell))?.recipient
}

// It makes no difference whether the name or the choice is followed.
spec fn is_agreed(key: Text, ids: Map<Text, Int>, choices: Map<Text, Choice>) -> Bool {
  if ids.get(key) is some(student) and choices.get(key) is some(choice) {
    choice.recipient == :student(student)
  } else {
    true
  }
}

fn count(edit title: Title, cells: [Text], ids: Map<Text, Int>, choices: Map<Text, Choice>) {
  proved require every cell in cells { is_agreed(naming.identity_key(cell), ids, choices) }

  claim title.id == (old title).id

  // Every vote is counted once, and for nobody whom it doesn't name.
  claim if succeeds { title.votes_cast() == cells.size }
  claim if succeeds {
    every student: Int {
      title.votes_for(student)
        == cells.count(cell => recipient_of(cell, ids, choices) == some(:student(student)))
    }
  }

  claim if succeeds {
    title.unchecked_votes() == cells.count(cell => recipient_of(cell, ids, choices) is none)
  }

  title.replace_tally(Map(), is_made_up: false)
  for at, cell in cells {
    invariant follows(title, choices)
    invariant title.votes_cast() == at
    invariant title.unchecked_votes()
      == cells[..at].count(each => recipient_of(each, ids, choices) is none)
    invariant every student: Int {
      title.votes_for(student)
        == cells[..at].count(each => recipient_of(each, ids, choices) == some(:student(student)))
    }

    count_cell(edit title, cell, ids, choices)
  }
}

spec fn follows(title: Title, choices: Map<Text, Choice>) -> Bool {
  every key, stray in title.strays { stray.recipient == choices.get(key)?.recipient }
}

fn count_cell(edit title: Title, cell: Text, ids: Map<Text, Int>, choices: Map<Text, Choice>) {
  proved require follows(title, choices) and is_agreed(naming.identity_key(cell), ids, choices)

  spec before = old title
  spec meant = recipient_of(cell, ids, choices)
  claim title.id == before.id
  claim if succeeds {
    follows(title, choices) and title.votes_cast() == before.votes_cast() + 1
  }

  claim if succeeds {
    title.unchecked_votes() == before.unchecked_votes() + Int(meant is none)
  }

  claim if succeeds {
    every student: Int {
      title.votes_for(student) == before.votes_for(student) + Int(meant == some(:student(student)))
    }
  }

  // Where the committee has made a choice, the vote is for whom it chose, and for nobody else.
  claim if succeeds and choices.get(naming.identity_key(cell)) is some(choice) {
    every student: Int {
      title.votes_for(student)
        == before.votes_for(student) + Int(choice.recipient == :student(student))
    }
  }

  key = naming.identity_key(cell)
  if ids.get(key) is some(student) { return add_vote(edit title, student) }
  recipient = choices.get(key)?.recipient
  stray = title.strays.get(key) else Stray { spelling: tidied(cell), votes: 0, recipient }
  title.strays[key] = Stray { ..stray, votes: one_more(stray.votes, title.name) }
  if recipient is some(:student(student)) { add_vote(edit title, student) }
}

fn add_vote(edit title: Title, student: Int) {
  title.tally[student] = one_more(title.votes_for(student), title.name)
}

fn one_more(votes: Votes, title: Str) -> Votes {
  Votes.of(votes + 1) else fail TooManyVotes { title }
}

// A spelling may become a student's name, which has no tabs or runs of spaces.
fn tidied(cell: Str) -> Text { unicode.words(cell).join(" ") }

// The titles that are replaced are in the order of the columns.
pub fn preview(book: Yearbook, ballots: Ballots) -> List<Text> {
  var after = copy book
  apply(edit after, ballots)
  titles = directory.of_titles(after)
  counted = ballots.polls.filter_map(poll => titles.find(poll.title))
  unchecked = counted.sum(id => after.vote.title(id).unchecked_votes())
  figures = [
    "{ballots.counted.with_noun("ballot")} counted",
    "{ballots.repeats.with_noun("repeat")} dropped",
    "{english.votes(unchecked)} to check",
  ]

  replaced = counted.filter_map(id => book.vote.titles.first_where(title => title.id == id)?.name)
  ["{english.listed(figures)}."] + changes.to_titles(book, after, replaced)
}
