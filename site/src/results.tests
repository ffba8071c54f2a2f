// Holds what the page says and draws against the rounds, in small classes that are full of ties.
import random
import ./chain_map { ChainMap }
import ./questions
import ./rules/model { random_rules, random_ruling, random_vote }
import ./story

// A random yearbook, in which the committee has made up to three rulings.
pub fn random_results(seed: u64) -> Results {
  var rng = random.new(seed)
  var book = Yearbook { vote: random_vote(edit rng), rules: random_rules(edit rng) }
  for _ in 0..rng.below(4) {
    ties = Results(book).awards.ties
    if not ties.is_empty() { book.rulings.push(random_ruling(edit rng, ties, book.vote)) }
  }

  Results(book)
}

fn students_for(entries: [Entry], title: Int) -> Set<Int> {
  Set.of(entries.filter(entry => entry.title == title).map(entry => entry.student))
}

test "following the story's moves leads to the cards, and each move names its students" (
  seed: u64,
) {
  outcome = random_results(seed)
  var holders = Map.of(
    outcome.book.vote.titles,
    title => (title.id, students_for(outcome.awards.rounds[0].leaders, title.id)),
  )
  for chapter in story.chapters(outcome)[1..] {
    round = outcome.awards.rounds[chapter.round]
    expect chapter.moves.sum(move => move.from.size) == round.released.size
    for move in chapter.moves {
      told = move.sentences.join(" ")
      expect Set.of(move.from) == students_for(round.released, move.title)
      expect move.from.all(
        id => told.contains("Student {id} gives it up") or told.contains("Student {id} steps out")
      )
      expect move.to.all(id => told.contains("Student {id}"))
      expect told.contains("left empty") == move.to.is_empty()
      expect told.contains("are tied for it") == (move.to.size > 1)
      holders[move.title] = Set.of(move.to)
    }

    for title, students in holders { expect students == students_for(round.leaders, title) }
  }

  for title, students in holders { expect students == Set.of(outcome.fate(title).students()) }
}

test "a student who gives up a title is said to keep just as many as the limit" (seed: u64) {
  outcome = random_results(seed)
  moves = story.chapters(outcome).flat_map(chapter => chapter.moves)
  for sentence in moves.flat_map(move => move.sentences) {
    kept = sentence.cut_text(" to keep ").1 else continue
    (count, choices) = kept.cut_text(" of ")
    said = match choices {
      none => kept.split_text("Title ").list().size - 1
      some(_) => count.to_int() else Int(count == "one")
    }

    expect said == outcome.book.rules.limit
  }
}

fn student_at(map: ChainMap, y: Int) -> Int {
  map.lanes.first_where(lane => lane.top <= y < lane.top + lane.height)?.student
    else panic("that's in no lane")
}

test "each line on the map is in its holder's lane, and no handover or dead end is left off" (
  seed: u64,
) {
  outcome = random_results(seed)
  map = chain_map.lay_out(outcome)
  for leg in map.legs { expect student_at(map, leg.y) == leg.student }
  for at, round in outcome.awards.rounds {
    for title in outcome.book.vote.titles {
      (givers, leaders) =
        (students_for(round.released, title.id), students_for(round.leaders, title.id))
      legs = map.legs.filter(leg => leg.round == at and leg.title == title.id)
      ends = map.dead_ends.filter(end => end.round == at and end.title == title.id)
      drawn = Set.of(legs.map(leg => leg.student))
      expect if givers.is_empty() and leaders.size == 1 {
        leaders.has_all(drawn)
      } else {
        drawn == leaders
      }

      expect legs.all(leg => leg.is_tied == (leaders.size > 1))
      expect Set.of(ends.map(end => student_at(map, end.y)))
        == if leaders.is_empty() { givers } else { Set() }
      for leg in legs {
        if leg.is_first {
          expect Set.of(leg.from.map(y => student_at(map, y))) == givers
        }
      }
    }
  }
}

test "each question offers and names all of its options, and says how many there's room for" (
  seed: u64,
) {
  outcome = random_results(seed)
  for tie in outcome.awards.ties {
    reason = questions.reason(outcome, tie)
    kind = if tie.subject is :title(_) { "Student" } else { "Title" }
    expect questions.choices(outcome, tie).map(choice => (choice.id, choice.name))
      == tie.options.keys().sorted().map(id => (id, "{kind} {id}"))
    expect tie.options.all(id => reason.contains("{kind} {id}"))
    if tie.subject is :student(_) { expect reason.contains("room for only {tie.seats} of them") }
  }
}
