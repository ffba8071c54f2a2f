// What each clause means, for the claims alone. It's worked out from the vote, and calls none of
// the code that it judges. No name or position is read here, and an id is only compared with
// another.
import ./clauses { Keep, Rulebook, Tiebreak, has_minimum, is_eligible }
import ./vote { Student, Title, Vote }

pub spec fn votes_of(title: Title, student: Student) -> Int { title.tally.get(student.id) else 0 }

pub spec fn qualifies(rules: Rulebook, title: Title, student: Student) -> Bool {
  is_eligible(rules, title, student) and has_minimum(rules, title, student)
}

// The votes, then a number for each clause on level votes, and nothing else.
pub spec fn standing_of(vote: Vote, rules: Rulebook, title: Title, student: Student) -> [Int] {
  [votes_of(title, student)]
    + rules.tiebreaks.map(clause => tiebreak_value(vote, rules, student, clause))
}

// A number for each keep clause, and nothing else.
pub spec fn liking_of(vote: Vote, rules: Rulebook, title: Title, student: Student) -> [Int] {
  rules.keeps.map(clause => keep_value(vote, rules, title, student, clause))
}

pub spec fn tiebreak_value(vote: Vote, rules: Rulebook, student: Student, clause: Tiebreak) -> Int {
  match clause {
    :most_votes_overall => vote.titles.sum(title => votes_of(title, student))
    :fewest_chances => -vote.titles.count(title => qualifies(rules, title, student))
    :in_group(name) => Int(student.groups.has(name))
  }
}

pub spec fn keep_value(
  vote: Vote,
  rules: Rulebook,
  title: Title,
  student: Student,
  clause: Keep,
) -> Int {
  followers = vote.students.filter(other => is_follower(vote, rules, title, student, other))
  match clause {
    :most_votes => votes_of(title, student)
    :biggest_share => vote.titles.count(
      other => qualifies(rules, other, student) and has_bigger_share(student, title, other)
    )
    :biggest_lead =>
      votes_of(title, student) - (followers.map(other => votes_of(title, other)).max() else 0)
    :own_wish => Int(student.wish == title.id)
    :last_in_line => Int(followers.is_empty())
    :named(id) => Int(title.id == id)
  }
}

// Someone else who qualifies for the title, and isn't ahead of the student in its line.
pub spec fn is_follower(
  vote: Vote,
  rules: Rulebook,
  title: Title,
  student: Student,
  other: Student,
) -> Bool {
  other.id != student.id
    and qualifies(rules, title, other)
    and standing_of(vote, rules, title, other) <= standing_of(vote, rules, title, student)
}

pub spec fn has_bigger_share(student: Student, title: Title, other: Title) -> Bool {
  votes_of(title, student) * other.votes_cast() > votes_of(other, student) * title.votes_cast()
}

// Whatever their names, ids and places in the class, two students are level if they have the same
// votes and groups, and qualify for the same titles.
pub proof fn twins_are_level(
  vote: Vote,
  rules: Rulebook,
  title: Title,
  one: Student,
  other: Student,
) {
  require votes_of(title, one) == votes_of(title, other), one.groups == other.groups
  require every each in vote.titles {
    votes_of(each, one) == votes_of(each, other)
      and qualifies(rules, each, one) == qualifies(rules, each, other)
  }

  claim standing_of(vote, rules, title, one) == standing_of(vote, rules, title, other)
}

// In the same way, two titles are level if they have the same tally and total, the same students
// qualify, and neither is asked for by the student or named in a keep clause.
pub proof fn twin_titles_are_level(
  vote: Vote,
  rules: Rulebook,
  student: Student,
  one: Title,
  other: Title,
) {
  require identical(one.tally, other.tally), one.votes_cast() == other.votes_cast()
  require every each in vote.students {
    qualifies(rules, one, each) == qualifies(rules, other, each)
  }

  require student.wish != one.id, not rules.keeps.has(:named(one.id))
  require student.wish != other.id, not rules.keeps.has(:named(other.id))
  claim liking_of(vote, rules, one, student) == liking_of(vote, rules, other, student)

  filter_same(
    vote.students,
    each => is_follower(vote, rules, one, student, each),
    each => is_follower(vote, rules, other, student, each),
  )
}

// A share is scored by counting the student's smaller ones, which ranks them as the fractions do.
pub proof fn shares_rank_exactly(
  vote: Vote,
  rules: Rulebook,
  student: Student,
  title: Title,
  other: Title,
) {
  require any each in vote.titles { identical(each, other) }
  require qualifies(rules, title, student), qualifies(rules, other, student)

  claim has_bigger_share(student, title, other)
    == (keep_value(vote, rules, title, student, :biggest_share)
      > keep_value(vote, rules, other, student, :biggest_share))

  // Whichever share is the bigger also beats every share that the other one beats.
  if has_bigger_share(student, title, other) {
    prove every each in vote.titles {
      if qualifies(rules, each, student) and has_bigger_share(student, other, each) {
        has_bigger_share(student, title, each)
      }
    }
  } else {
    prove every each in vote.titles {
      if qualifies(rules, each, student) and has_bigger_share(student, title, each) {
        has_bigger_share(student, other, each)
      }
    }
  }
}
