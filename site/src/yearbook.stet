// Everything that a committee has entered, and the ways to change its class and its titles.
import json { Json }
import unicode
import ./naming
import ./rules/clauses { Rulebook, has_minimum }
import ./rules/ruling { Ruling }
import ./rules/vote { Recipient, Student, Title, Vote, Votes }

// What the committee has decided about a spelling that it met on a ballot.
pub data Choice { spelling: Text, recipient: Recipient }

// Students and titles take their ids from `next_id`, so an id is never used twice. `choices` goes
// by the same keys as each title's strays, which follow it.
pub data Yearbook {
  vote: Vote = Vote {},
  rules: Rulebook = Rulebook {},
  rulings: List<Ruling> = [],
  choices: Map<Text, Choice> = Map(),
  next_id: Int = 1,
}

pub Yearbook is Json

// Several of the rules rest on this, so each edit below is proved to keep it.
pub spec fn Yearbook.has_sound_ids(self) -> Bool {
  @vote.has_distinct_ids()
    and (every student in @vote.students { student.id < @next_id })
    and every title in @vote.titles { title.id < @next_id }
}

// Every group that a student is in, or that a clause still names.
pub fn Yearbook.groups(self) -> List<Text> {
  var names = Set.of(@vote.students.flat_map(student => student.groups))
  for clause in @rules.eligibility {
    if clause.who is :group(name) { names.add(name) }
  }

  for clause in @rules.tiebreaks {
    if clause is :in_group(name) { names.add(name) }
  }

  naming.alphabetical(names.into_list())
}

pub type NameProblem = blank | taken(Text)

// Explanations go by name, so two students or two titles can't share one.
fn checked_name(typed: Str, others: [Text]) -> Text {
  (name, key) = (unicode.trim(typed), naming.identity_key(typed))
  if naming.is_blank(name) { fail NameProblem.blank }
  if others.first_where(other => naming.identity_key(other) == key) is some(other) {
    fail NameProblem.taken(other)
  }

  name
}

fn Yearbook.new_id(edit self) -> Int {
  @next_id += 1
  @next_id - 1
}

fn Yearbook.student(self, id: Int) -> edit Student {
  @vote.students.first_where(student => student.id == id) else panic("no student has this id")
}

pub fn Yearbook.title(self, id: Int) -> edit Title {
  @vote.titles.first_where(title => title.id == id) else panic("no title has this id")
}

pub fn Yearbook.add_title(edit self, typed: Str) -> Int {
  claim if (old self).has_sound_ids() { @has_sound_ids() }

  name = checked_name(typed, @vote.titles.map(title => title.name))
  id = @new_id()
  @vote.titles.push(Title { id, name })
  id
}

pub fn Yearbook.add_student(edit self, typed: Str) -> Int {
  claim if (old self).has_sound_ids() { @has_sound_ids() }

  name = checked_name(typed, @vote.students.map(student => student.name))
  id = @new_id()
  @vote.students.push(Student { id, name, look: id })
  id
}

pub fn Yearbook.rename_title(edit self, id: Int, typed: Str) {
  claim if (old self).has_sound_ids() { @has_sound_ids() }

  others = @vote.titles.filter(title => title.id != id).map(title => title.name)
  @title(id).name = checked_name(typed, others)
}

pub fn Yearbook.rename_student(edit self, id: Int, typed: Str) {
  claim if (old self).has_sound_ids() { @has_sound_ids() }

  others = @vote.students.filter(student => student.id != id).map(student => student.name)
  @student(id).name = checked_name(typed, others)
}

pub fn Yearbook.set_votes(edit self, title: Int, student: Int, votes: Votes) {
  claim if (old self).has_sound_ids() { @has_sound_ids() }

  @title(title).set_votes(student, votes)
}

pub fn Yearbook.take_as_real(edit self, title: Int) {
  claim if (old self).has_sound_ids() { @has_sound_ids() }

  @title(title).is_made_up = false
}

pub fn Yearbook.discard_removed_votes(edit self, title: Int) {
  claim if (old self).has_sound_ids() { @has_sound_ids() }

  @title(title).removed.clear()
}

// A group that's already known keeps its spelling, so that "seniors" meets a clause about
// "Seniors". A saved yearbook may have two spellings of one group, so an exact match comes first.
pub fn Yearbook.set_groups(edit self, student: Int, typed: [Text]) {
  claim if (old self).has_sound_ids() { @has_sound_ids() }

  var known = @groups(), chosen = Set<Text>()
  for text in typed {
    name = unicode.trim(text)
    if naming.is_blank(name) { continue }
    spelling = known.first_where(group => group == name)
      else known.first_where(group => naming.is_same_name(group, name))
      else name
    chosen.add(spelling)
    known.push(spelling)
  }

  @student(student).groups = chosen.into_list()
}

pub fn Yearbook.join_groups(edit self, student: Int, typed: [Text]) {
  claim if (old self).has_sound_ids() { @has_sound_ids() }

  if not typed.is_empty() { @set_groups(student, @vote.student(student).groups + typed) }
}

pub fn Yearbook.set_wish(edit self, student: Int, title: Int?) {
  claim if (old self).has_sound_ids() { @has_sound_ids() }

  @student(student).wish = title
}

pub fn Yearbook.redraw(edit self, student: Int) {
  claim if (old self).has_sound_ids() { @has_sound_ids() }

  @student(student).look += 1
}

// The clauses, wishes and rulings that name a title go with it.
pub fn Yearbook.remove_title(edit self, id: Int) {
  claim if (old self).has_sound_ids() { @has_sound_ids() }

  // Every other title, clause and ruling stays as it was, and so does every choice.
  spec before = old self
  claim @vote.titles == before.vote.titles.filter(title => title.id != id)
  claim @rules.eligibility == before.rules.eligibility.filter(clause => clause.scope != :title(id))
  claim @rules.minimums == before.rules.minimums.filter(clause => clause.scope != :title(id))
  claim @rules.keeps == before.rules.keeps.filter(clause => clause != :named(id))
  claim @rules.limit == before.rules.limit and @rules.tiebreaks == before.rules.tiebreaks
  claim @rulings == before.rulings.filter(ruling => not is_about(ruling, id))
  claim identical(@choices, before.choices)

  @vote.titles.retain(title => title.id != id)
  for edit student in @vote.students {
    if student.wish == id { student.wish = none }
  }

  @rules.eligibility.retain(clause => clause.scope != :title(id))
  @rules.minimums.retain(clause => clause.scope != :title(id))
  @rules.keeps.retain(clause => clause != :named(id))
  @forget_rulings_on(id)
}

// The clauses, rulings and spellings that name a student go with them.
pub fn Yearbook.remove_student(edit self, id: Int) {
  claim if (old self).has_sound_ids() { @has_sound_ids() }

  // Every other student, clause and ruling stays as it was.
  spec before = old self
  claim @vote.students == before.vote.students.filter(student => student.id != id)
  claim @rules == Rulebook { ..before.rules, eligibility: @rules.eligibility }
  claim @rules.eligibility == before.rules.eligibility.filter(clause => clause.who != :student(id))
  claim @rulings == before.rulings.filter(ruling => not is_about(ruling, id))
  claim @choices == before.choices.filter((_, choice) => choice.recipient != :student(id))

  // Everyone else meets just the minimums that they met before, and has the share that they had.
  claim @vote.titles.size == before.vote.titles.size
  claim every at, title in before.vote.titles {
    @vote.titles[at].votes_cast() == title.votes_cast()
  }

  claim every at, title in before.vote.titles {
    every student in @vote.students {
      has_minimum(@rules, @vote.titles[at], student) == has_minimum(before.rules, title, student)
        and @vote.titles[at].votes_for(student.id) == title.votes_for(student.id)
    }
  }

  @vote.students.retain(student => student.id != id)
  for edit title in @vote.titles { title.remove_student(id) }
  @rules.eligibility.retain(clause => clause.who != :student(id))
  @choices.retain((_, choice) => choice.recipient != :student(id))
  @forget_rulings_on(id)
}

spec fn is_about(ruling: Ruling, id: Int) -> Bool {
  ruling.tie.options.has(id) or match ruling.tie.subject {
    :title(subject) | :student(subject) => subject == id
  }
}

fn Yearbook.forget_rulings_on(edit self, id: Int) {
  @rulings.retain(
    ruling => ruling.tie.subject != :title(id)
      and ruling.tie.subject != :student(id)
      and not ruling.tie.options.has(id)
  )
}
