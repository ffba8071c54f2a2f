// The ties that clauses can't settle, and the committee's answers to them.
import ./vote { Vote, Votes }

// Either several students are level for a title, or several titles are level for a student.
pub type Subject = title(Int) | student(Int)

// The committee has to choose `seats` of the `options`, which are students for a title, and titles
// for a student.
pub data Tie { subject: Subject, options: Set<Int>, seats: Int }

// The count for each option: a student's votes for the title, or the student's votes in a title.
pub fn Tie.votes_in(self, vote: Vote) -> Map<Int, Votes> {
  match @subject {
    :title(title) => Map.of(@options.keys(), id => (id, vote.title(title).votes_for(id)))
    :student(student) => Map.of(@options.keys(), id => (id, vote.title(id).votes_for(student)))
  }
}

// A ruling answers one tie exactly. If anyone joins or leaves that tie, or its votes change, the
// committee is asked again, so that it's never taken to have decided something that it didn't see.
// `votes` has each option's count as it was then. Only older saves lack it (see saved.stet).
pub data Ruling { tie: Tie, chosen: Set<Int>, votes: Map<Int, Votes> = Map() }
  where chosen.size == tie.seats and chosen.all(id => tie.options.has(id))

pub fn Ruling.new(tie: Tie, chosen: Set<Int>, vote: Vote) -> Ruling {
  claim if vote.has_distinct_ids() { result.was_made_on(vote) }

  Ruling { tie, chosen, votes: tie.votes_in(vote) }
}

pub fn Ruling.is_current(self, vote: Vote) -> Bool {
  claim result == @was_made_on(vote)

  vote.titles.all(title => match @tie.subject {
    :title(id) =>
      title.id != id or @tie.options.all(student => @votes.get(student) == title.votes_for(student))
    :student(id) => not @tie.options.has(title.id) or @votes.get(title.id) == title.votes_for(id)
  })
}

// Each count that's part of the tie is the one that the committee saw. The others don't matter.
pub spec fn Ruling.was_made_on(self, vote: Vote) -> Bool {
  every title in vote.titles {
    every id in @tie.options {
      match @tie.subject {
        :title(tied) => title.id != tied or @votes.get(id) == (title.tally.get(id) else 0)
        :student(tied) => title.id != id or @votes.get(id) == (title.tally.get(tied) else 0)
      }
    }
  }
}

pub fn Ruling.picks(self, title: Int, student: Int) -> Bool {
  @tie.subject == :title(title) and @chosen.has(student)
}

pub fn Ruling.releases(self, title: Int, student: Int) -> Bool {
  @tie.subject == :student(student) and @tie.options.has(title) and not @chosen.has(title)
}

// `has` goes by `==`, which ignores the order within a ruling's sets and its votes.
pub proof fn filter_keeps_current(rulings: [Ruling], vote: Vote, ruling: Ruling) {
  require rulings.filter(each => each.is_current(vote)).has(ruling)
  claim rulings.has(ruling) and ruling.was_made_on(vote)

  if rulings.filter(each => each.is_current(vote)).first_where(each => each == ruling)
      is some(same) {
    prove same.was_made_on(vote)
    prove every id: Int { same.votes.get(id) == ruling.votes.get(id) }
    prove every id: Int { same.tie.options.has(id) == ruling.tie.options.has(id) }
  }
}
