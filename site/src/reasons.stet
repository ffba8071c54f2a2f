// Says which clause decided something, and on what figures.
import ./clause_text { Article }
import ./english
import ./naming
import ./results { Results }
import ./rules/board { Entry, Score }
import ./rules/clauses { Bar }
import ./tally

// Scores are compared a clause at a time, so the first that differs is the one that decided.
fn deciding_clause(winner: Score, loser: Score) -> Size {
  for at, score in winner {
    if score != loser[at] { return at }
  }

  panic("nothing tells these scores apart")
}

pub fn keep_clause(kept: Entry, released: Entry) -> Size {
  deciding_clause(kept.liking, released.liking)
}

pub fn why_kept(results: Results, kept: Entry, released: Entry) -> Text {
  at = keep_clause(kept, released)
  (ours, theirs) = (kept.liking[at], released.liking[at])
  title = results.title_name(kept.title)
  why = match results.book.rules.keeps[at] {
    :most_votes => "they have more votes for {title}: {ours} against {theirs}"
    :biggest_share => "they have a bigger share of the vote for {title}: {share(results, kept)} against {share(results, released)}"
    :biggest_lead => "they have a bigger lead in {title}: {ours} against {theirs}"
    :own_wish => "{title} is the one they asked to keep"
    :last_in_line => "{title} has nobody to pass to"
    :named(_) => "{title} is kept before any other"
  }

  "By clause {Article.keep.cite(at)}, {why}."
}

fn share(results: Results, entry: Entry) -> Text {
  (votes, total) =
    (results.votes(entry.title, entry.student), results.book.vote.title(entry.title).total())
  "{votes} of {total} ({english.percent(votes, total)})"
}

// A student who has as many votes as a leader, and the position of the clause that put them behind.
pub data Beaten { leader: Entry, rival: Entry, clause: Size }

pub fn beaten_by(results: Results, leader: Entry) -> List<Beaten> {
  rivals = results.awards.entries.filter(
    rival => rival.title == leader.title
      and rival.standing[0] == leader.standing[0]
      and rival.standing < leader.standing
  )

  // A standing begins with the votes, and the tiebreaks follow.
  rivals.map(rival => Beaten {
    leader,
    rival,
    clause: deciding_clause(leader.standing, rival.standing) - 1,
  })
}

pub fn tiebreaks(results: Results, title: Int, leaders: [Int]) -> List<Text> {
  leader = results.awards.entries.first_where(
    entry => entry.title == title and leaders.has(entry.student)
  ) else return []
  naming.alphabetical(beaten_by(results, leader).map(beaten => why_behind(results, beaten)))
}

fn why_behind(results: Results, beaten: Beaten) -> Text {
  (ours, theirs) =
    (beaten.rival.standing[beaten.clause + 1], beaten.leader.standing[beaten.clause + 1])
  why = match results.book.rules.tiebreaks[beaten.clause] {
    :most_votes_overall => "fewer across all titles: {ours} against {theirs}"
    :fewest_chances => "qualifies for more titles: {-ours} against {-theirs}"
    :in_group(name) => "isn’t in {name}"
  }

  name = results.student_name(beaten.rival.student)
  "{name} has as many votes, but {why} (clause {Article.tiebreak.cite(beaten.clause)})."
}

// The students whom a title jumps over on its way from one set of leaders to the next. If its line
// has run out, the list stops at whoever came nearest to the minimum.
pub fn skips(results: Results, title_id: Int, from: [Int], to: [Int]) -> List<Text> {
  title = results.book.vote.title(title_id)
  ceiling = from.first().map(student => Int(title.votes_for(student))) else Int.max_value()
  var floor = to.first().map(student => Int(title.votes_for(student))) else 1
  var sentences = List<Text>()
  passed =
    results.book.vote.students.filter(student => floor <= title.votes_for(student.id) < ceiling)
  for student in tally.by_votes(title, passed) {
    votes = title.votes_for(student.id)
    if votes < floor { break }
    bar = results.book.rules.bar(title, student) else continue
    if bar is :below_minimum(_) { floor = votes }
    sentences.push(
      "{student.name} has {english.votes(votes)}, but {why_barred(results, title_id, bar)}."
    )
  }

  sentences
}

fn why_barred(results: Results, title: Int, bar: Bar) -> Text {
  (vote, rules) = (results.book.vote, results.book.rules)
  match bar {
    :no_votes => "needs at least one"
    :ineligible(at) => {
      clause = rules.eligibility[at]
      "it’s {clause.access.label} {clause_text.who(vote, clause.who)} (clause {Article.eligibility.cite(at)})"
    }
    :below_minimum(at) => "needs {rules.minimums[at].votes_needed(vote.title(title))} (clause {Article.minimum.cite(at)})"
  }
}
