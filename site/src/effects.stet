// Says what each clause is doing to this vote, so that a committee can see which ones matter.
import ./reasons
import ./results { Results }
import ./rules/clauses { Eligibility, Minimum }

const no_effect = "Not needed in this vote"

pub fn of_eligibility(results: Results, clause: Eligibility) -> Text {
  vote = results.book.vote
  barred = vote.students.filter(
    student => vote.titles.any(
      title => title.votes_for(student.id) > 0 and clause.bars(title, student)
    )
  )
  match barred.size {
    0 => no_effect
    1..=3 => "Rules out {results.names_of(barred.map(student => student.id))}"
    else => "Rules out {barred.size} students"
  }
}

pub fn of_minimum(results: Results, clause: Minimum) -> Text {
  short = results.book.vote.titles.sum(title => {
    needed = clause.votes_needed(title)
    title.tally.count((_, votes) => 0 < votes < needed)
  })

  if short == 0 {
    no_effect
  } else {
    "{short.with_noun("nomination falls", "nominations fall")} short"
  }
}

pub fn of_keep(results: Results, clause: Int) -> Text {
  var decided = 0
  for at, round in results.awards.rounds {
    if round.ruling is not none { continue }
    decided += round.released.count(
      entry => results.kept_instead(at, entry)
        .any(kept => reasons.keep_clause(kept, entry) == clause)
    )
  }

  if decided == 0 { no_effect } else { "Decides {decided.with_noun("handover", "handovers")}" }
}

pub fn of_tiebreak(results: Results, clause: Int) -> Text {
  leaders = Set.of(results.awards.rounds.flat_map(round => round.leaders))
  deciding = leaders.filter(
    leader => reasons.beaten_by(results, leader).any(beaten => beaten.clause == clause)
  )
  titles = Set.of(deciding.map(leader => leader.title)).size
  if titles == 0 {
    no_effect
  } else {
    "Separates students in {titles.with_noun("title", "titles")}"
  }
}
