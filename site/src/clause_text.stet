// The clauses in words, and the numbers by which explanations cite them.
import ./english
import ./rules/clauses { Eligibility, Keep, Minimum, Scope, Tiebreak, Who }
import ./rules/vote { Vote }

pub table Article | number: Int | heading: Str {
  eligibility     | 1           | "Who is eligible"
  minimum         | 2           | "Minimum vote"
  limit           | 3           | "Awards per student"
  keep            | 4           | "Which title a winner keeps"
  tiebreak        | 5           | "If students are level on votes"
}

// "4.1" is the clause at position 0 in article 4.
pub fn Article.cite(self, at: Int) -> Text { "{@number}.{at + 1}" }

pub fn who(vote: Vote, subject: Who) -> Text {
  match subject {
    :group(name) => name
    :student(id) => vote.student(id).name
  }
}

fn scope(vote: Vote, covered: Scope) -> Text {
  if covered is :title(id) { vote.title(id).name } else { "Every title" }
}

pub fn eligibility(vote: Vote, clause: Eligibility) -> Text {
  "{scope(vote, clause.scope)} is {clause.access.label} {who(vote, clause.who)}"
}

pub fn minimum(vote: Vote, clause: Minimum) -> Text {
  amount = match clause.unit {
    :votes => english.votes(clause.amount)
    :percent => "{clause.amount}{clause.unit.label}"
  }

  "{scope(vote, clause.scope)} needs at least {amount}"
}

pub fn keep(vote: Vote, clause: Keep) -> Text {
  match clause {
    :most_votes => "The one with the most votes"
    :biggest_share => "The one with the biggest share of its vote"
    :biggest_lead => "The one with the biggest lead"
    :own_wish => "The one they asked to keep"
    :last_in_line => "One that has nobody to pass to"
    :named(title) => "{vote.title(title).name}, before any other"
  }
}

pub fn tiebreak(clause: Tiebreak) -> Text {
  match clause {
    :most_votes_overall => "Whoever has the most votes across all titles"
    :fewest_chances => "Whoever qualifies for the fewest titles"
    :in_group(name) => "Whoever is in {name}"
  }
}
