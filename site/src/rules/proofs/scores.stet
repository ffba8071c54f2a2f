part of scores

spec fn is_runner_for(
  runner: Runner,
  vote: Vote,
  rules: Rulebook,
  title: Title,
  student: Student,
) -> Bool {
  runner.title == title.id
    and runner.student == student.id
    and runner.votes == votes_of(title, student)
    and runner.votes_cast == title.votes_cast()
    and runner.standing == meaning.standing_of(vote, rules, title, student)
    and runner.is_wish == (student.wish == title.id)
}

spec fn are_runners_of(runners: [Runner], vote: Vote, rules: Rulebook) -> Bool {
  every runner in runners {
    any title in vote.titles {
      any student in vote.students {
        is_runner_for(runner, vote, rules, title, student) and qualifies(rules, title, student)
      }
    }
  }
    and every title in vote.titles {
      every student in vote.students {
        if qualifies(rules, title, student) {
          any runner in runners { is_runner_for(runner, vote, rules, title, student) }
        }
      }
    }
}

// These are runners of the vote, each of them once, and they include all that are wanted.
spec fn are_some_runners(
  runners: [Runner],
  vote: Vote,
  rules: Rulebook,
  is_wanted: fn(Int, Int) -> Bool,
) -> Bool {
  runners.all_distinct(each => (each.title, each.student))
    and every runner in runners {
      any title in vote.titles {
        any student in vote.students {
          is_runner_for(runner, vote, rules, title, student) and qualifies(rules, title, student)
        }
      }
    }
    and every title in vote.titles {
      every student in vote.students {
        if is_wanted(title.id, student.id) and qualifies(rules, title, student) {
          any runner in runners { is_runner_for(runner, vote, rules, title, student) }
        }
      }
    }
}

proof fn filter_keeps_runners(
  runners: [Runner],
  vote: Vote,
  rules: Rulebook,
  is_wanted: fn(Int, Int) -> Bool,
) {
  require are_runners_of(runners, vote, rules)
  require runners.all_distinct(each => (each.title, each.student))
  claim are_some_runners(
    runners.filter(each => is_wanted(each.title, each.student)),
    vote,
    rules,
    is_wanted,
  )
}

// The runner is this student's for this title. `own` has all of the student's runners, and `line`
// all of the title's.
spec fn is_among(
  runner: Runner,
  own: [Runner],
  line: [Runner],
  vote: Vote,
  rules: Rulebook,
  title: Title,
  student: Student,
) -> Bool {
  vote.has_distinct_ids()
    and are_some_runners(own, vote, rules, (_, id) => id == runner.student)
    and are_some_runners(line, vote, rules, (id, _) => id == runner.title)
    and is_runner_for(runner, vote, rules, title, student)
}

// A student's runners can be counted by going through the titles instead.
proof fn count_by_titles(
  runners: [Runner],
  vote: Vote,
  rules: Rulebook,
  student: Student,
  runner_test: fn(Runner) -> Bool,
  title_test: fn(Title) -> Bool,
) {
  require vote.has_distinct_ids(), vote.students.has(student)
  require are_some_runners(runners, vote, rules, (_, id) => id == student.id)
  require every runner in runners {
    every title in vote.titles {
      if is_runner_for(runner, vote, rules, title, student) {
        runner_test(runner) == title_test(title)
      }
    }
  }

  claim runners.count(runner => runner.student == student.id and runner_test(runner))
    == vote.titles.count(title => qualifies(rules, title, student) and title_test(title))

  counting.count_fits(
    runners,
    runner => runner.student == student.id and runner_test(runner),
    runner => runner.title,
    vote.titles,
    title => qualifies(rules, title, student) and title_test(title),
    title => title.id,
  )
  counting.count_fits(
    vote.titles,
    title => qualifies(rules, title, student) and title_test(title),
    title => title.id,
    runners,
    runner => runner.student == student.id and runner_test(runner),
    runner => runner.title,
  )
}

proof fn shares_match(
  runner: Runner,
  own: [Runner],
  line: [Runner],
  vote: Vote,
  rules: Rulebook,
  title: Title,
  student: Student,
) {
  require vote.students.has(student), is_among(runner, own, line, vote, rules, title, student)
  claim own.count(
    other => other.student == runner.student
      and runner.votes * other.votes_cast > other.votes * runner.votes_cast
  ) == meaning.keep_value(vote, rules, title, student, :biggest_share)

  count_by_titles(
    own,
    vote,
    rules,
    student,
    other => runner.votes * other.votes_cast > other.votes * runner.votes_cast,
    other => meaning.has_bigger_share(student, title, other),
  )
}

proof fn followers_match(
  runner: Runner,
  own: [Runner],
  line: [Runner],
  vote: Vote,
  rules: Rulebook,
  title: Title,
  student: Student,
) {
  require any each in vote.titles { identical(each, title) }
  require vote.students.has(student), is_among(runner, own, line, vote, rules, title, student)
  claim runner.next_best_votes(line)
    == vote.students
      .filter(other => meaning.is_follower(vote, rules, title, student, other))
      .map(other => votes_of(title, other))
      .max()

  behind = line.filter(
    other => other.title == runner.title
      and other.student != runner.student
      and other.standing <= runner.standing
  )
  followers = vote.students.filter(other => meaning.is_follower(vote, rules, title, student, other))
  prove every other in behind {
    any follower in followers { votes_of(title, follower) == other.votes }
  }

  prove every follower in followers {
    any other in behind { votes_of(title, follower) == other.votes }
  }

  // So the two lists have the same numbers of votes in them.
  counting.same_max(
    behind.map(other => other.votes),
    followers.map(other => votes_of(title, other)),
  )
}

spec fn Runner.can_pass(self, line: [Runner]) -> Bool {
  any other in line { @is_followed_by(other) }
}
