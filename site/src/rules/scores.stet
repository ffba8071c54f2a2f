// Finds who qualifies for each title, and scores them by the clauses.
import ./board { Entry }
import ./clauses { Keep, Rulebook, Tiebreak }
import ./vote { Student, Title, Vote }

// A student who qualifies for a title, with all that a clause may look at. Names are left out, so
// that no clause can go by them.
data Runner {
  title: Int,
  student: Int,
  votes: Int,
  votes_cast: Int,
  votes_overall: Int,
  groups: List<Text>,
  is_wish: Bool,
}

pub fn entries_for(vote: Vote, rules: Rulebook) -> List<Entry> {
  runners = vote.titles.flat_map(
    title => vote.students
      .filter(student => rules.bar(title, student) is none)
      .map(student => runner_of(vote, title, student))
  )
  runners.map(runner => Entry {
    title: runner.title,
    student: runner.student,
    standing: [runner.votes]
      + rules.tiebreaks.map(clause => runner.tiebreak_score(clause, runners)),
    liking: rules.keeps.map(clause => runner.keep_score(clause, runners)),
  })
}

fn runner_of(vote: Vote, title: Title, student: Student) -> Runner {
  Runner {
    title: title.id,
    student: student.id,
    votes: title.votes_for(student.id),
    votes_cast: title.total(),
    votes_overall: vote.titles.sum(each => each.votes_for(student.id)),
    groups: student.groups,
    is_wish: student.wish == title.id,
  }
}

fn Runner.tiebreak_score(self, clause: Tiebreak, runners: [Runner]) -> Int {
  match clause {
    :most_votes_overall => @votes_overall
    :fewest_chances => -runners.count(other => other.student == @student)
    :in_group(name) => Int(@groups.has(name))
  }
}

fn Runner.keep_score(self, clause: Keep, runners: [Runner]) -> Int {
  match clause {
    :most_votes => @votes
    // Counting the smaller shares ranks them exactly, where a rounded percentage would invent ties.
    :biggest_share => runners.count(other => other.student == @student and @has_bigger_share(other))
    :biggest_lead => @votes - (@next_best_votes(runners) else 0)
    :own_wish => Int(@is_wish)
    :last_in_line => Int(@next_best_votes(runners) is none)
    :named(title) => Int(@title == title)
  }
}

fn Runner.has_bigger_share(self, other: Runner) -> Bool {
  @votes * other.votes_cast > other.votes * @votes_cast
}

// The most votes among the others who qualify for the title and aren't ahead of this runner.
fn Runner.next_best_votes(self, runners: [Runner]) -> Int? {
  runners
    .filter(other => other.title == @title and other.student != @student and other.votes <= @votes)
    .map(other => other.votes)
    .max()
}
