import ./example
import ./random_votes { random_results }
import ./rules/clauses { Rulebook }

test "a keep clause is needed if it keeps a student in a tie, though it decides no handover" {
  // Marcus has more votes for Most Athletic, where he's tied, but a bigger lead in Best Singer.
  var book = example.yearbook()
  book.vote.titles.retain(title => title.name is "Most Athletic" | "Best Singer")
  before = Results(book)
  _ = book.rules.keeps.remove(0)
  expect before.awards.ties.size == 1 and Results(book).awards.ties.is_empty()
  expect of_keep(before, 0) == "Ranks titles for 1 student" and of_keep(before, 1) == no_effect
}

test "a clause that's called not needed can go, and no winner or question changes" (seed: u64) {
  outcome = random_results(seed)
  rules = outcome.book.rules
  for at, clause in rules.eligibility {
    if of_eligibility(outcome, clause) == no_effect {
      expect_same(outcome, edited => _ = edited.eligibility.remove(at))
    }
  }

  for at, clause in rules.minimums {
    if of_minimum(outcome, clause) == no_effect {
      expect_same(outcome, edited => _ = edited.minimums.remove(at))
    }
  }

  for at in 0..rules.keeps.size {
    if of_keep(outcome, at) == no_effect {
      expect_same(outcome, edited => _ = edited.keeps.remove(at))
    }
  }

  for at in 0..rules.tiebreaks.size {
    if of_tiebreak(outcome, at) == no_effect {
      expect_same(outcome, edited => _ = edited.tiebreaks.remove(at))
    }
  }
}

fn expect_same(before: Results, change: fn(edit Rulebook)) {
  var book = copy before.book
  change(edit book.rules)
  after = Results(book)
  expect after.moved_since(before).is_empty() and after.awards.ties == before.awards.ties
}
