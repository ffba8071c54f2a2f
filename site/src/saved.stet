// Reads a yearbook back from the browser's storage, where anything may have happened to it.
import json
import ./rules/clauses { Scope }
import ./rules/ruling { Ruling, Tie }
import ./rules/vote { Title }
import ./yearbook { Choice, Yearbook }

pub fn read(text: Str) -> Yearbook? {
  claim if result is some(book) { book.has_sound_ids() }

  var book = try json.try_decode<Yearbook>(text)
  if not is_sound(book) { return none }

  // A ruling that was saved without its votes is taken as made on the ones that were saved with it.
  for edit ruling in book.rulings {
    if ruling.votes.is_empty() { ruling.votes = ruling.tie.votes_in(book.vote) }
  }

  book
}

// No id or ordered clause appears twice, and every id that's mentioned belongs to something.
pub fn is_sound(book: Yearbook) -> Bool {
  claim if result { book.has_sound_ids() }

  (vote, rules) = (book.vote, book.rules)
  known = Ids {
    students: Set.of(vote.students.map(student => student.id)),
    titles: Set.of(vote.titles.map(title => title.id)),
  }

  all_ids = known.students.union(known.titles)
  all_ids.size == vote.students.size + vote.titles.size
    and all_ids.all(id => id < book.next_id)
    and vote.students.all(student => student.wish.map(title => known.titles.has(title)) else true)
    and vote.titles.all(title => title.tally.all((student, _) => known.students.has(student)))
    and rules.eligibility.all(clause => known.has_scope(clause.scope))
    and rules.eligibility.all(clause => clause.who is not :student(id) or known.students.has(id))
    and rules.minimums.all(clause => known.has_scope(clause.scope))
    and rules.keeps.all(clause => clause is not :named(id) or known.titles.has(id))
    and Set.of(rules.keeps).size == rules.keeps.size
    and Set.of(rules.tiebreaks).size == rules.tiebreaks.size
    and book.rulings.all(ruling => known.has_tie(ruling.tie) and has_sound_votes(ruling))
    and book.choices.all((_, choice) => known.has_choice(choice))
    and vote.titles.all(title => has_sound_strays(title, book.choices))
}

// Each stray follows its spelling's choice, and each student's count has all that were given them.
fn has_sound_strays(title: Title, choices: Map<Text, Choice>) -> Bool {
  var given = Map<Int, Int>()
  for key, stray in title.strays {
    if stray.votes == 0 or stray.recipient != choices.get(key)?.recipient { return false }
    if stray.recipient is some(:student(id)) { given.get_or_insert(id, 0) += stray.votes }
  }

  given.all((student, votes) => votes <= title.votes_for(student))
}

fn has_sound_votes(ruling: Ruling) -> Bool {
  ruling.votes.is_empty() or Set.of(ruling.votes.keys()) == ruling.tie.options
}

type Ids { students: Set<Int>, titles: Set<Int> }

fn Ids.has_scope(self, scope: Scope) -> Bool { scope is not :title(id) or @titles.has(id) }

fn Ids.has_choice(self, choice: Choice) -> Bool {
  choice.recipient is not :student(id) or @students.has(id)
}

fn Ids.has_tie(self, tie: Tie) -> Bool {
  match tie.subject {
    :title(id) => @titles.has(id) and @students.has_all(tie.options)
    :student(id) => @students.has(id) and @titles.has_all(tie.options)
  }
}
