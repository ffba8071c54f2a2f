// Says what each clause is doing to this vote, so that a committee can see which ones matter.
import ./reasons
import ./results { Results }
import ./rules/clauses { Eligibility, Minimum }

const no_effect = "Not needed in this vote"

pub fn of_eligibility(results: Results, clause: Eligibility) -> Text {
  vote = results.book.vote
  barred = vote.students.filter(
    student => vote.titles.any(
      title => title.votes_for(student.id) > 0 and clause.bars(title, student)
    )
  )
  match barred.size {
    0 => no_effect
    1..=3 => "Rules out {results.listed_names(barred.map(student => student.id))}"
    else => "Rules out {barred.size} students"
  }
}

pub fn of_minimum(results: Results, clause: Minimum) -> Text {
  short = results.book.vote.titles.sum(title => {
    needed = clause.votes_needed(title)
    title.tally.count((_, votes) => 0 < votes < needed)
  })

  if short == 0 {
    no_effect
  } else {
    "{short.with_noun("nomination falls", "nominations fall")} short"
  }
}

pub fn of_keep(results: Results, clause: Int) -> Text {
  var decided = 0
  for at, round in results.awards.rounds {
    if round.ruling is not none { continue }
    decided += round.released.count(
      entry => results.kept_instead(at, entry)
        .any(kept => reasons.keep_clause(kept, entry) == clause)
    )
  }

  if decided > 0 {
    return "Decides {decided.with_noun("handover", "handovers")}"
  }

  ranked = students_ranked_by(results, clause).size
  if ranked == 0 { no_effect } else { "Ranks titles for {ranked.with_noun("student", "students")}" }
}

// Without moving a title, a keep clause can still decide whether a student stays in a tie, or which
// of their titles are safe. So these are the students who lead in too many, two of which it orders.
fn students_ranked_by(results: Results, clause: Int) -> Set<Int> {
  var students = Set<Int>()
  rounds = results.awards.rounds
  for at, round in rounds {
    hands = round.leaders.group_by(leader => leader.student)
    for entry in round.leaders {
      // The order of the titles that go together in the next round doesn't matter.
      if rounds.get(at + 1) is some(next) and next.ruling is none and next.released.has(entry) {
        continue
      }

      own = hands[entry.student]
      is_ranked = own.any(
        other => other.liking != entry.liking and reasons.keep_clause(entry, other) == clause
      )
      if is_ranked and own.size > results.book.rules.limit { students.add(entry.student) }
    }
  }

  students
}

pub fn of_tiebreak(results: Results, clause: Int) -> Text {
  // Leaders who are level have beaten the same rivals, so one of them will do.
  all = results.awards.rounds.flat_map(round => round.leaders)
  leaders = Map.of(all, leader => ((leader.title, leader.standing), leader)).values()
  deciding = leaders.filter(
    leader => reasons.beaten_by(results, leader).any(beaten => beaten.clause == clause)
  )
  titles = Set.of(deciding.map(leader => leader.title)).size
  if titles == 0 {
    no_effect
  } else {
    "Separates students in {titles.with_noun("title", "titles")}"
  }
}
