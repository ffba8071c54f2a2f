// Everything that a committee has entered.
import json { Json }
import ./rules/clauses { Rulebook }
import ./rules/ruling { Ruling }
import ./rules/vote { Vote }
import ./words

// Students and titles take their ids from `next_id`, so an id is never used twice.
pub data Yearbook {
  vote: Vote = Vote {},
  rules: Rulebook = Rulebook {},
  rulings: List<Ruling> = [],
  next_id: Int = 1,
}

pub Yearbook is Json

// Every group that a student is in, or that a clause still names.
pub fn Yearbook.groups(self) -> List<Text> {
  var names = Set.of(@vote.students.flat_map(student => student.groups))
  for clause in @rules.eligibility {
    if clause.who is :group(name) { names.add(name) }
  }

  for clause in @rules.tiebreaks {
    if clause is :in_group(name) { names.add(name) }
  }

  words.alphabetical(names.into_list())
}
