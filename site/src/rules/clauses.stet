// The clauses that a committee can write, and who qualifies for a title under them.
import ./vote { Student, Title, Votes }

pub type Scope = every_title | title(Int)
pub type Who = group(Text) | student(Int)

pub table Access | label: Str {
  only           | "open only to"
  closed         | "closed to"
}

pub table Unit | label: Str {
  votes        | "votes"
  percent      | "% of its votes"
}

// "Best Dressed is open only to Seniors."
pub data Eligibility { scope: Scope, access: Access, who: Who }

// "Every title needs at least 10 votes."
pub data Minimum { scope: Scope, amount: Votes, unit: Unit }

pub type Limit = Int where 1 <= it <= 99, "The limit is a whole number from 1 to 99."

// Which title a student keeps when they have too many.
pub type Keep =
  | most_votes
  | biggest_share
  | biggest_lead
  | own_wish
  | last_in_line  // A title that has nobody to pass to.
  | named(title: Int)

// Who goes first when students have the same number of votes for a title.
pub type Tiebreak = most_votes_overall | fewest_chances | in_group(Text)

// `keeps` and `tiebreaks` are tried in order, and the first that tells two things apart decides.
pub data Rulebook {
  eligibility: List<Eligibility> = [],
  minimums: List<Minimum> = [],
  limit: Limit = 1,
  keeps: List<Keep> = [],
  tiebreaks: List<Tiebreak> = [],
}

// Why a student can't have a title. A number is the position of the first clause that they fail.
pub type Bar = no_votes | ineligible(Size) | below_minimum(Size)

pub fn Rulebook.size(self) -> Int {
  @eligibility.size + @minimums.size + @keeps.size + @tiebreaks.size
}

pub fn Scope.covers(self, title: Int) -> Bool { self is :every_title or self == :title(title) }

pub fn Who.includes(self, student: Student) -> Bool {
  match self {
    :group(name) => student.groups.has(name)
    :student(id) => student.id == id
  }
}

pub fn Eligibility.bars(self, title: Title, student: Student) -> Bool {
  @scope.covers(title.id) and @who.includes(student) == (@access == :closed)
}

// A percentage is rounded up, so that nobody wins on a share that's just short of it.
pub fn Minimum.votes_needed(self, title: Title) -> Int {
  if not @scope.covers(title.id) { return 0 }
  match @unit {
    :votes => @amount
    :percent => (@amount * title.total()).ceil_div(100)
  }
}

// Returns none if the student qualifies for the title.
pub fn Rulebook.bar(self, title: Title, student: Student) -> Bar? {
  claim (result is none)
    == (is_eligible(self, title, student) and has_minimum(self, title, student))

  votes = title.votes_for(student.id)
  if votes == 0 { return :no_votes }
  if @eligibility.find_where(clause => clause.bars(title, student)) is some(at) {
    return :ineligible(at)
  }

  :below_minimum(try @minimums.find_where(clause => votes < clause.votes_needed(title)))
}

// The claims use these two, which say what the clauses mean without calling the code above.
pub spec fn is_eligible(rules: Rulebook, title: Title, student: Student) -> Bool {
  every clause in rules.eligibility {
    if clause.scope == :every_title or clause.scope == :title(title.id) {
      match (clause.access, clause.who) {
        (:only, :group(name)) => student.groups.has(name)
        (:only, :student(id)) => student.id == id
        (:closed, :group(name)) => not student.groups.has(name)
        (:closed, :student(id)) => student.id != id
      }
    }
  }
}

pub spec fn has_minimum(rules: Rulebook, title: Title, student: Student) -> Bool {
  votes = title.tally.get(student.id) else 0
  votes > 0 and every clause in rules.minimums {
    if clause.scope == :every_title or clause.scope == :title(title.id) {
      match clause.unit {
        :votes => votes >= clause.amount
        :percent => votes * 100 >= clause.amount * title.votes_cast()
      }
    }
  }
}
