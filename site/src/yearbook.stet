// Everything that a committee has entered.
import ./rules/clauses { Rulebook }
import ./rules/ruling { Ruling }
import ./rules/vote { Vote }

// Students and titles take their ids from `next_id`, so an id is never used twice.
pub data Yearbook {
  vote: Vote = Vote {},
  rules: Rulebook = Rulebook {},
  rulings: List<Ruling> = [],
  next_id: Int = 1,
}
