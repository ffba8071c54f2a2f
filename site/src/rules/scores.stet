// Finds who qualifies for each title, and scores them by the clauses.
import ./board { Entry, Score, are_distinct }
import ./clauses { Keep, Rulebook, Tiebreak }
import ./counting
import ./meaning { qualifies, votes_of }
import ./vote { Student, Title, Vote }

part proofs/scores

// A student who qualifies for a title, with all that a keep clause may look at. Names are left out,
// so that no clause can go by them.
data Runner {
  title: Int,
  student: Int,
  votes: Int,
  votes_cast: Int,
  standing: Score,
  is_wish: Bool,
}

// The entry is this student's, for this title, and its standing begins with their votes.
pub spec fn is_entry_for(entry: Entry, title: Title, student: Student) -> Bool {
  entry.title == title.id
    and entry.student == student.id
    and entry.standing.first() == (title.tally.get(student.id) else 0)
}

// There's an entry for everyone who qualifies, and for nobody else.
pub spec fn are_entries_of(entries: [Entry], vote: Vote, rules: Rulebook) -> Bool {
  every entry in entries {
    any title in vote.titles {
      any student in vote.students {
        is_entry_for(entry, title, student) and qualifies(rules, title, student)
      }
    }
  }
    and every title in vote.titles {
      every student in vote.students {
        if qualifies(rules, title, student) {
          any entry in entries { is_entry_for(entry, title, student) }
        }
      }
    }
}

// Both of each entry's scores are just what the clauses mean.
pub spec fn are_scored_by(entries: [Entry], vote: Vote, rules: Rulebook) -> Bool {
  every entry in entries {
    every title in vote.titles {
      every student in vote.students {
        if entry.title == title.id and entry.student == student.id {
          entry.standing == meaning.standing_of(vote, rules, title, student)
            and entry.liking == meaning.liking_of(vote, rules, title, student)
        }
      }
    }
  }
}

// A title only moves down its line. So it has somebody to pass to just when another entry stands no
// higher, and the clause that's meant to keep it from going empty has to go by that.
pub spec fn finds_the_last_in_line(entries: [Entry], rules: Rulebook) -> Bool {
  every entry in entries {
    every at in 0..rules.keeps.size {
      if rules.keeps[at] == :last_in_line {
        can_pass = any other in entries {
          other.title == entry.title
            and other.student != entry.student
            and other.standing <= entry.standing
        }

        entry.liking.get(at) == Int(not can_pass)
      }
    }
  }
}

pub fn entries_for(vote: Vote, rules: Rulebook) -> List<Entry> {
  claim are_entries_of(result, vote, rules)
  claim if vote.has_distinct_ids() { are_distinct(result) and are_scored_by(result, vote, rules) }
  claim finds_the_last_in_line(result, rules)

  runners = runners_for(vote, rules)
  own = runners.group_by(runner => runner.student)
  lines = runners.group_by(runner => runner.title)
  prove every runner in runners {
    if vote.has_distinct_ids() {
      are_some_runners(own[runner.student], vote, rules, (_, id) => id == runner.student)
        and are_some_runners(lines[runner.title], vote, rules, (id, _) => id == runner.title)
    }
  } by {
    prove identical(own[runner.student], runners.filter(each => each.student == runner.student))
    prove identical(lines[runner.title], runners.filter(each => each.title == runner.title))
    filter_keeps_runners(runners, vote, rules, (_, id) => id == runner.student)
    filter_keeps_runners(runners, vote, rules, (id, _) => id == runner.title)
  }

  prove every runner in runners {
    every other in runners {
      if other.title == runner.title { lines[runner.title].has(other) }
    } and every other in lines[runner.title] { runners.has(other) }
  }

  entries = runners.map(runner => runner.entry(rules, own[runner.student], lines[runner.title]))
  prove every at, entry in entries {
    runners[at].can_pass(lines[runners[at].title]) == any other in entries {
      other.title == entry.title
        and other.student != entry.student
        and other.standing <= entry.standing
    }
  } by {
    prove runners[at].can_pass(lines[runners[at].title]) == runners[at].can_pass(runners)
  }

  entries
}

fn runners_for(vote: Vote, rules: Rulebook) -> List<Runner> {
  claim are_runners_of(result, vote, rules)
  claim if vote.has_distinct_ids() {
    result.all_distinct(runner => (runner.title, runner.student))
  }

  // A student's scores on level votes are the same in every title.
  levels = vote.students.map(
    student => rules.tiebreaks.map(clause => tiebreak_score(vote, rules, student, clause))
  )
  var runners = List<Runner>()
  for title in vote.titles { runners.append(runners_in(vote, rules, title, levels)) }
  runners
}

fn runners_in(vote: Vote, rules: Rulebook, title: Title, levels: [Score]) -> List<Runner> {
  proved require levels.size == vote.students.size and every at, student in vote.students {
    levels[at]
      == rules.tiebreaks.map(clause => meaning.tiebreak_value(vote, rules, student, clause))
  }

  claim every runner in result {
    any student in vote.students {
      is_runner_for(runner, vote, rules, title, student) and qualifies(rules, title, student)
    }
  }

  claim every student in vote.students {
    if qualifies(rules, title, student) {
      any runner in result { is_runner_for(runner, vote, rules, title, student) }
    }
  }

  claim if vote.has_distinct_ids() { result.all_distinct(runner => runner.student) }

  var runners = List<Runner>()
  for at, student in vote.students {
    if rules.bar(title, student) is none { runners.push(runner_of(title, student, levels[at])) }
  }

  runners
}

// `own` has the student's runners, and `line` the title's.
fn Runner.entry(self, rules: Rulebook, own: [Runner], line: [Runner]) -> Entry {
  claim result.title == @title and result.student == @student and result.standing == @standing
  claim every at, clause in rules.keeps {
    if clause == :last_in_line { result.liking.get(at) == Int(not @can_pass(line)) }
  }

  claim every vote: Vote {
    every title in vote.titles {
      every student in vote.students {
        if is_among(self, own, line, vote, rules, title, student) {
          result.standing == meaning.standing_of(vote, rules, title, student)
            and result.liking == meaning.liking_of(vote, rules, title, student)
        }
      }
    }
  }

  Entry {
    title: @title,
    student: @student,
    standing: @standing,
    liking: rules.keeps.map(clause => @keep_score(clause, own, line)),
  }
}

fn runner_of(title: Title, student: Student, level: Score) -> Runner {
  claim every vote: Vote {
    every rules: Rulebook {
      if level
          == rules.tiebreaks.map(clause => meaning.tiebreak_value(vote, rules, student, clause)) {
        is_runner_for(result, vote, rules, title, student)
      }
    }
  }

  votes = Int(title.votes_for(student.id))
  Runner {
    title: title.id,
    student: student.id,
    votes,
    votes_cast: title.total(),
    standing: [votes] + level,
    is_wish: student.wish == title.id,
  }
}

fn tiebreak_score(vote: Vote, rules: Rulebook, student: Student, clause: Tiebreak) -> Int {
  claim result == meaning.tiebreak_value(vote, rules, student, clause)

  match clause {
    :most_votes_overall => vote.titles.sum(title => title.votes_for(student.id))
    :fewest_chances => -vote.titles.count(title => rules.bar(title, student) is none)
    :in_group(name) => Int(student.groups.has(name))
  }
}

fn Runner.keep_score(self, clause: Keep, own: [Runner], line: [Runner]) -> Int {
  claim if clause == :last_in_line { result == Int(not @can_pass(line)) }
  claim every vote: Vote {
    every rules: Rulebook {
      every title in vote.titles {
        every student in vote.students {
          if is_among(self, own, line, vote, rules, title, student) {
            result == meaning.keep_value(vote, rules, title, student, clause)
          }
        }
      }
    }
  } by {
    shares_match(self, own, line, vote, rules, title, student)
    followers_match(self, own, line, vote, rules, title, student)
  }

  match clause {
    :most_votes => @votes
    // Counting the smaller shares ranks them exactly, where a rounded percentage would invent ties.
    :biggest_share => own.count(other => other.student == @student and @has_bigger_share(other))
    :biggest_lead => @votes - (@next_best_votes(line) else 0)
    :own_wish => Int(@is_wish)
    :last_in_line => Int(@next_best_votes(line) is none)
    :named(title) => Int(@title == title)
  }
}

fn Runner.has_bigger_share(self, other: Runner) -> Bool {
  @votes * other.votes_cast > other.votes * @votes_cast
}

// The most votes among the others who qualify for the title and aren't ahead of this runner.
fn Runner.next_best_votes(self, line: [Runner]) -> Int? {
  claim result == line.filter(other => @is_followed_by(other)).map(other => other.votes).max()

  var best: Int? = none
  for at, other in line {
    invariant every each in line[..at] {
      if @is_followed_by(each) { best is some(votes) and each.votes <= votes }
    }

    invariant if best is some(votes) {
      any each in line[..at] { @is_followed_by(each) and each.votes == votes }
    }

    if (best is not some(votes) or other.votes > votes) and @is_followed_by(other) {
      best = other.votes
    }
  }

  best
}

fn Runner.is_followed_by(self, other: Runner) -> Bool {
  other.title == @title and other.student != @student and other.standing <= @standing
}
