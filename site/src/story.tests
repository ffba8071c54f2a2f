import ./example
import ./rules/clauses { Keep, Tiebreak }
import ./yearbook { Yearbook }

fn sentences_of(book: Yearbook) -> List<Text> {
  chapters(Results(book)).flat_map(chapter => chapter.moves.flat_map(move => move.sentences))
}

test "under the notice of made-up votes, the story ends with its ties and isn't called final" {
  var book = example.yearbook()
  book.vote.titles[0].is_made_up = true
  expect ending(Results(book)) == "The clauses can go no further until the committee breaks 1 tie."
  book.rules.tiebreaks.push(:fewest_chances)
  expect ending(Results(book)) == "No tie is open."
}

test "each keep clause is cited with its own figures" {
  cases: List<(Keep, Text)> = [
    (
      :biggest_share,
      "they have a bigger share of the vote for Funniest: 48 of 114 (42%) against 41 of 112 (37%).",
    ),
    (:biggest_lead, "they have a bigger lead in Funniest: 17 against 13."),
    (:own_wish, "Most Likely to Travel the World is the one they asked to keep."),
    (:named(22), "Best Dressed is kept before any other."),
  ]

  for (clause, expected) in cases {
    var book = example.yearbook()
    book.rules.keeps = [:named(29), clause, :most_votes]
    expect sentences_of(book).has("By clause 4.2, {expected}")
  }

  var book = example.yearbook()
  book.rules.keeps.insert(0, :last_in_line)
  book.vote.titles[4].tally[9] = 10  // Now Hana's other title does have someone to pass to.
  expect sentences_of(book).has("By clause 4.1, Always Late has nobody to pass to.")
}

test "each clause on level votes is cited with its own figures" {
  cases: List<(Tiebreak, Text)> = [
    (
      :most_votes_overall,
      "Lucy Tran has as many votes, but fewer across all titles: 57 against 76",
    ),
    (:fewest_chances, "Marcus Bell has as many votes, but qualifies for more titles: 3 against 1"),
    (:in_group("Band"), "Marcus Bell has as many votes, but isn’t in Band"),
  ]

  for (clause, expected) in cases {
    var book = example.yearbook()
    book.vote.students[8].groups.push("Band")
    book.rules.tiebreaks = [:in_group("Varsity"), clause]
    expect sentences_of(book).has("{expected} (clause 5.2).")
  }
}

test "a student who holds something better steps out of a tie" {
  var book = example.yearbook()
  book.vote.titles[7].tally[8] = 36
  expect sentences_of(book).has("Marcus Bell steps out of the tie to keep Best Singer.")
  expect sentences_of(book).has("It passes to Lucy Tran, with 35 votes.")
}

test "a student who has to choose between two titles isn't said to keep both" {
  var book = example.yearbook()
  book.rules.keeps = [:most_votes]
  book.set_votes(22, 1, 48)
  expect sentences_of(book).has("Maya Okafor gives it up to keep one of Funniest and Best Dressed.")
}
