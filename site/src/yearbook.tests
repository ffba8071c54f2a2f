import json
import ./chain_map
import ./example
import ./questions
import ./results { Results }
import ./rules/chain
import ./rules/clauses { Eligibility, Minimum }
import ./rules/scores
import ./saved
import ./story

test "a name is trimmed, and refused if it's blank or taken" {
  var book = example.yearbook()
  expect book.add_student(" \u{a0}") fails NameProblem.blank
  expect book.add_student(" maya OKAFOR ") fails NameProblem.taken("Maya Okafor")
  expect book.rename_title(22, "funniest") fails NameProblem.taken("Funniest")
  expect book == example.yearbook()
  book.rename_title(21, " FUNNIEST ")
  expect book.vote.titles[0].name == "FUNNIEST"
}

test "a group takes the spelling that's already in use" {
  var book = example.yearbook()
  book.set_groups(12, [" seniors", "Chess", "CHESS", " "])
  expect book.vote.student(12).groups == ["Seniors", "Chess"]
}

test "removing a student sets their votes apart, and nobody else's" {
  var book = example.yearbook()
  book.remove_student(1)
  expect book.vote.titles.map(title => title.tally)
    == example.yearbook().vote.titles.map(title => title.tally.filter((student, _) => student != 1))
  expect book.vote.titles.map(title => title.removed_votes()) == [48, 41, 37, 21, 0, 0, 0, 0, 0, 0]

  book.discard_removed_votes(22)
  expect book.vote.titles[..3].map(title => title.total()) == [114, 71, 112]
}

test "the votes for removed students can add up to more than any one count" {
  var book = example.yearbook()
  for student in [1, 4] {
    book.set_votes(21, student, 99_999)
    book.remove_student(student)
  }

  expect book.vote.titles[0].removed_votes() == 199_998 and saved.read(json.encode(book)) == book
}

test "removing a title takes away the wishes for it, and no others" {
  var book = example.yearbook()
  book.set_wish(2, 22)
  book.remove_title(23)
  expect book.vote.students[..2].map(student => student.wish) == [none, some(22)]
}

type Step =
  | add_student
  | add_title
  | remove_student
  | remove_title
  | vote
  | wish
  | name_in_clauses
  | drop_keeps
  | raise_limit
  | rule

fn take_step(edit book: Yearbook, step: Step, pick: Int) {
  if book.vote.students.is_empty() or step == :add_student {
    _ = book.add_student("Student {book.next_id}")
  }

  if book.vote.titles.is_empty() or step == :add_title {
    _ = book.add_title("Title {book.next_id}")
  }

  student = book.vote.students[pick % book.vote.students.size].id
  title = book.vote.titles[pick / 16 % book.vote.titles.size].id
  match step {
    :add_student | :add_title => {}
    :remove_student => book.remove_student(student)
    :remove_title => book.remove_title(title)
    :vote => book.set_votes(title, student, [0, 35, 41, 48][pick % 4])
    :wish => book.set_wish(student, title)
    :name_in_clauses => {
      book.rules.eligibility.push(Eligibility {
        scope: :title(title),
        access: :closed,
        who: :student(student),
      })

      book.rules.minimums.push(Minimum { scope: :title(title), amount: 15, unit: :percent })
      book.rules.keeps = [:named(title), :own_wish]
    }
    :drop_keeps => book.rules.keeps.clear()
    :raise_limit => book.rules.limit = book.rules.limit % 3 + 1
    :rule => if Results(book).awards.ties.last() is some(tie) {
      book.rulings.push(Ruling(tie, Set.of(tie.options.keys()[..tie.seats]), book.vote))
    }
  }
}

test "after any edits, a yearbook reads back and all its handovers are explained and drawn" (
  steps: List<(Step, u8)>,
) {
  var book = example.yearbook()
  for (step, pick) in steps { take_step(edit book, step, pick) }
  expect saved.read(json.encode(book)) == book

  outcome = Results(book)
  moves = story.chapters(outcome).flat_map(chapter => chapter.moves)
  expect moves.sum(move => move.from.size) == outcome.handovers.size
  map = chain_map.lay_out(outcome)
  for handover in outcome.handovers {
    expect map.legs.any(leg => leg.title == handover.title and leg.student == handover.student)
  }

  for made in book.rulings { expect not questions.verdict(outcome, made).is_empty() }
}

test "a yearbook whose rulings were saved without their votes has the winners that it had" (
  steps: List<(Step, u8)>,
) {
  var book = example.yearbook()
  for (step, pick) in steps { take_step(edit book, step, pick) }
  for edit made in book.rulings { made.votes.clear() }
  opened = saved.read(json.encode(book).replace(`,"votes":[]`, "")) else panic("it wasn't read")

  // Every ruling went into the chain then, whatever its votes.
  before =
    chain.follow_chain(scores.entries_for(book.vote, book.rules), book.rules.limit, book.rulings)
  expect Results(opened).awards.winners == before.board.find_winners()
}
