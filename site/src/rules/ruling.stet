// The ties that clauses can't settle, and the committee's answers to them.
import ./vote { Vote, Votes }

// Either several students are level for a title, or several titles are level for a student.
pub type Subject = title(Int) | student(Int)

// The committee has to choose `seats` of the `options`, which are students for a title, and titles
// for a student.
pub data Tie { subject: Subject, options: Set<Int>, seats: Int }

// A ruling answers one tie exactly. If anyone joins or leaves that tie, the committee is asked
// again, so that it's never taken to have decided something that it didn't see. `votes` has each
// option's count as it was when the ruling was made.
pub data Ruling { tie: Tie, chosen: Set<Int>, votes: Map<Int, Votes> = Map() }
  where chosen.size == tie.seats and chosen.all(id => tie.options.has(id))

// Each count that's part of the tie is the one that the committee saw. The others don't matter.
pub spec fn Ruling.was_made_on(self, vote: Vote) -> Bool {
  every title in vote.titles {
    every id in @tie.options {
      match @tie.subject {
        :title(tied) => title.id != tied or @votes.get(id) == (title.tally.get(id) else 0)
        :student(tied) => title.id != id or @votes.get(id) == (title.tally.get(tied) else 0)
      }
    }
  }
}

pub fn Ruling.picks(self, title: Int, student: Int) -> Bool {
  @tie.subject == :title(title) and @chosen.has(student)
}

pub fn Ruling.releases(self, title: Int, student: Int) -> Bool {
  @tie.subject == :student(student) and @tie.options.has(title) and not @chosen.has(title)
}
