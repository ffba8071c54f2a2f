import ./example
import ./random_votes { random_results, students_for }
import ./rules/clauses { Keep, Tiebreak }
import ./yearbook { Yearbook }

fn sentences_of(book: Yearbook) -> List<Text> {
  chapters(Results(book)).flat_map(chapter => chapter.moves.flat_map(move => move.sentences))
}

test "under the notice of made-up votes, the story ends with its ties and isn't called final" {
  var book = example.yearbook()
  book.vote.titles[0].is_made_up = true
  expect ending(Results(book)) == "The clauses can go no further until the committee breaks 1 tie."
  book.rules.tiebreaks.push(:fewest_chances)
  expect ending(Results(book)) == "No tie is open."
}

test "each keep clause is cited with its own figures" {
  cases: List<(Keep, Text)> = [
    (
      :biggest_share,
      "they have a bigger share of the vote for Funniest: 48 of 114 (42%) against 41 of 112 (37%).",
    ),
    (:biggest_lead, "they have a bigger lead in Funniest: 17 against 13."),
    (:own_wish, "Most Likely to Travel the World is the one they asked to keep."),
    (:named(22), "Best Dressed is kept before any other."),
  ]

  for (clause, expected) in cases {
    var book = example.yearbook()
    book.rules.keeps = [:named(29), clause, :most_votes]
    expect sentences_of(book).has("By clause 4.2, {expected}")
  }

  var book = example.yearbook()
  book.rules.keeps.insert(0, :last_in_line)
  book.vote.titles[4].tally[9] = 10  // Now Hana's other title does have someone to pass to.
  expect sentences_of(book).has("By clause 4.1, Always Late has nobody to pass to.")
}

test "each clause on level votes is cited with its own figures" {
  cases: List<(Tiebreak, Text)> = [
    (
      :most_votes_overall,
      "Lucy Tran has as many votes, but fewer across all titles: 57 against 76",
    ),
    (:fewest_chances, "Marcus Bell has as many votes, but qualifies for more titles: 3 against 1"),
    (:in_group("Band"), "Marcus Bell has as many votes, but isn’t in Band"),
  ]

  for (clause, expected) in cases {
    var book = example.yearbook()
    book.vote.students[8].groups.push("Band")
    book.rules.tiebreaks = [:in_group("Varsity"), clause]
    expect sentences_of(book).has("{expected} (clause 5.2).")
  }
}

test "a student who holds something better steps out of a tie" {
  var book = example.yearbook()
  book.vote.titles[7].tally[8] = 36
  expect sentences_of(book).has("Marcus Bell steps out of the tie to keep Best Singer.")
  expect sentences_of(book).has("It passes to Lucy Tran, with 35 votes.")
}

test "a student who has to choose between two titles isn't said to keep both" {
  var book = example.yearbook()
  book.rules.keeps = [:most_votes]
  book.set_votes(22, 1, 48)
  expect sentences_of(book).has("Maya Okafor gives it up to keep one of Funniest and Best Dressed.")
}

test "following the story's moves leads to the cards, and each move names its students" (
  seed: u64,
) {
  outcome = random_results(seed)
  var holders = Map.of(
    outcome.book.vote.titles,
    title => (title.id, students_for(outcome.awards.rounds[0].leaders, title.id)),
  )
  for chapter in chapters(outcome)[1..] {
    round = outcome.awards.rounds[chapter.round]
    expect chapter.moves.sum(move => move.from.size) == round.released.size
    for move in chapter.moves {
      told = move.sentences.join(" ")
      expect Set.of(move.from) == students_for(round.released, move.title)
      expect move.from.all(
        id => told.contains("Student {id} gives it up") or told.contains("Student {id} steps out")
      )
      expect move.to.all(id => told.contains("Student {id}"))
      expect told.contains("left empty") == move.to.is_empty()
      expect told.contains("are tied for it") == (move.to.size > 1)
      holders[move.title] = Set.of(move.to)
    }

    for title, students in holders { expect students == students_for(round.leaders, title) }
  }

  for title, students in holders { expect students == Set.of(outcome.fate(title).students()) }
}

test "a student who gives up a title is said to keep just as many as the limit" (seed: u64) {
  outcome = random_results(seed)
  moves = chapters(outcome).flat_map(chapter => chapter.moves)
  for sentence in moves.flat_map(move => move.sentences) {
    kept = sentence.cut_text(" to keep ").1 else continue
    (count, choices) = kept.cut_text(" of ")
    said = match choices {
      none => kept.split_text("Title ").list().size - 1
      some(_) => count.to_int() else Int(count == "one")
    }

    expect said == outcome.book.rules.limit
  }
}
