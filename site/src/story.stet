// Tells how the titles moved, round by round, and cites the clause behind each move.
import ./clause_text { Article }
import ./english
import ./naming
import ./notices
import ./questions
import ./reasons
import ./results { Results }
import ./rules/board { Entry }

// One title's part in one round. `from` gave it up, and `to` are at the front of its line
// afterward.
pub data Move { key title: Int, from: List<Int>, to: List<Int>, sentences: List<Text> }

pub data Chapter { key round: Int, heading: Text, summary: Text, moves: List<Move> }

pub fn chapters(results: Results) -> List<Chapter> {
  List.filled_by(results.awards.rounds.size, round => Chapter {
    round,
    heading: heading(results, round),
    summary: summary(results, round),
    moves: results.book.vote.titles.filter_map(title => move_in(results, round, title.id)),
  })
}

// The results are only called final when nothing is left to do before they're published.
fn are_final(results: Results) -> Bool {
  claim result
    == (results.awards.ties.is_empty() and every title in results.book.vote.titles {
      not title.is_made_up
        and every _, stray in title.strays { stray.recipient is not none or stray.votes == 0 }
    })

  results.awards.ties.is_empty() and notices.all(results.book.vote).is_empty()
}

// What follows the last chapter.
pub fn ending(results: Results) -> Text {
  if are_final(results) { return "No tie is open, so the results are final." }
  ties = results.awards.ties.size
  if ties == 0 { return "No tie is open." }
  "The clauses can go no further until the committee breaks {ties.with_noun("tie", "ties")}."
}

// A chapter in one line.
pub fn gist(results: Results, chapter: Chapter) -> Text {
  if not chapter.summary.is_empty() { return chapter.summary }
  news = chapter.moves.map(move => {
    title = results.title_name(move.title)
    match move.to.size {
      0 => "{title} is left empty"
      1 => "{title} passes to {results.listed_names(move.to)}"
      else => "{title} is tied"
    }
  })

  "{english.listed(news)}."
}

pub fn heading(results: Results, round: Int) -> Text {
  if round == 0 { return "The count" }
  is_ruling = results.awards.rounds[round].ruling is not none
  if is_ruling { "Round {round}: a ruling" } else { "Round {round}" }
}

fn summary(results: Results, round: Int) -> Text {
  if results.awards.rounds[round].ruling is some(ruling) {
    return "The committee rules that {questions.verdict(results, ruling)}"
  }

  if round > 0 { return "" }
  limit = results.book.rules.limit
  offers = results.offers(0)
  crowded = results.book.vote.students.filter_map(student => {
    firsts = offers.count(offer => offer.student == student.id)
    if firsts > limit { "{student.name} comes first in {firsts} titles" } else { none }
  })

  if crowded.is_empty() {
    return "Nobody comes first outright in more titles than they may hold."
  }

  "{english.listed(naming.alphabetical(crowded))}, but clause {Article.limit.cite(0)} allows only {limit}."
}

// Returns none if there's nothing to say about the title in this round.
pub fn move_in(results: Results, round: Int, title: Int) -> Move? {
  to = results.leaders(title, round)
  before = if round == 0 { List<Int>() } else { results.leaders(title, round - 1) }
  if round > 0 and to == before { return none }

  released = results.awards.rounds[round].released.filter(entry => entry.title == title)
  skips = reasons.skips(results, title, before, to)
  tiebreaks = if to.any(student => before.has(student)) {
    List<Text>()
  } else {
    reasons.tiebreaks(results, title, to)
  }

  if round == 0 and to.size == 1 and skips.is_empty() and tiebreaks.is_empty() { return none }

  sentences = released.flat_map(entry => departure(results, round, entry))
    + skips
    + [arrival(results, round, title, to)]
    + tiebreaks
  Move { title, from: released.map(entry => entry.student), to, sentences }
}

fn departure(results: Results, round: Int, entry: Entry) -> List<Text> {
  name = results.student_name(entry.student)
  was_tied = results.leaders(entry.title, round - 1).size > 1
  leaves = if was_tied { "{name} steps out of the tie" } else { "{name} gives it up" }
  if results.awards.rounds[round].ruling is not none {
    return ["{leaves}, by the committee’s ruling."]
  }

  // If some of the better titles are level, there may be more of them than there's room for.
  (kept, limit) = (results.kept_instead(round, entry), results.book.rules.limit)
  how_many = if kept.size == limit { "" } else if limit == 1 { "one of " } else { "{limit} of " }
  titles = english.listed(kept.map(other => results.title_name(other.title)))
  ["{leaves} to keep {how_many}{titles}."]
    + kept.map(other => reasons.why_kept(results, other, entry))
}

fn arrival(results: Results, round: Int, title: Int, to: [Int]) -> Text {
  first = to.first() else {
    return if round == 0 {
      "Nobody qualifies, so it’s left empty."
    } else {
      "Nobody else qualifies, so it’s left empty."
    }
  }

  names = results.listed_names(to)
  votes = english.votes(results.votes(title, first))
  if to.size > 1 { return "{names} are tied for it, with {votes} each." }
  is_passed = not results.awards.rounds[round].released.is_empty()
  "It {if is_passed { "passes" } else { "goes" }} to {names}, with {votes}."
}
