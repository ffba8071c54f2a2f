part of results

proof fn stays_distinct(decided: Awards, round: Int) {
  require are_distinct(decided.entries), 0 <= round < decided.rounds.size
  claim are_distinct(decided.rounds[round].board.line)

  if round > 0 { stays_distinct(decided, round - 1) }
}

// Those who have been released up to a round are those who are missing from its board.
proof fn left_by(decided: Awards, round: Int, entry: Entry) {
  require 0 <= round < decided.rounds.size
  claim decided.rounds[..round + 1].flat_map(each => each.released).has(entry)
    == (decided.entries.has(entry) and not decided.rounds[round].board.line.has(entry))
  claim if decided.rounds[round].board.line.has(entry) { decided.entries.has(entry) }

  if round > 0 {
    left_by(decided, round - 1, entry)
    prove decided.rounds[round].comes_after(decided.rounds[round - 1].board)
  }
}

proof fn lone_leaders_are_offers(board: Board) {
  require are_distinct(board.line)
  claim board.leaders()
      .filter(leader => board.leaders().count(other => other.title == leader.title) == 1)
    == board.offers()

  prove every entry in board.line {
    board.is_offer(entry)
      == (board.is_leader(entry)
        and board.leaders().count(other => other.title == entry.title) == 1)
  } by {
    is_offer_if_alone(board, entry)
  }

  counting.filter_twice(
    board.line,
    entry => board.is_leader(entry),
    leader => board.leaders().count(other => other.title == leader.title) == 1,
    entry => board.is_offer(entry),
  )
}

proof fn is_offer_if_alone(board: Board, entry: Entry) {
  require are_distinct(board.line), board.line.has(entry)
  claim board.is_offer(entry)
    == (board.is_leader(entry) and board.leaders().count(other => other.title == entry.title) == 1)

  if board.is_offer(entry) {
    prove board.is_leader(entry)
    counting.count_fits(
      board.line,
      other => board.is_leader(other) and other.title == entry.title,
      other => other.student,
      [entry],
      _ => true,
      other => other.student,
    )
  } else if board.is_leader(entry)
      and board.line.first_where(
        other => other.title == entry.title and other != entry and not board.is_ahead(entry, other)
      ) is some(rival) {
    prove board.is_leader(rival)
  }
}

proof fn leaders_tell_fate(decided: Awards, title: Int, students: [Int]) {
  require are_distinct(decided.entries)
  require students
    == decided.board.leaders().filter(entry => entry.title == title).map(entry => entry.student)
  claim if students.is_empty() { is_fate_of(:empty, title, decided) }
  claim if students.size == 1 and not decided.winners.any(winner => winner.title == title) {
    is_fate_of(:undecided(students[0]), title, decided)
  }

  claim if students.size > 1 {
    any tie in decided.ties {
      tie.subject == :title(title) and every id: Int { tie.options.has(id) == students.has(id) }
    }
  }

  board = decided.board
  stays_distinct(decided, decided.rounds.size - 1)
  leaders = board.leaders().filter(entry => entry.title == title)
  prove every entry in board.line {
    if entry.title == title { not leaders.is_empty() }
  } by {
    board.has_leader(entry)
  }

  prove every entry in leaders { board.is_offer(entry) == (students.size == 1) } by {
    is_offer_if_alone(board, entry)
  }

  if students.size == 1 and not decided.winners.any(winner => winner.title == title) {
    prove board.line.has(leaders[0]) and board.is_undecided(leaders[0])
  } else if students.size > 1 {
    prove board.line.has(leaders[0]) and board.is_tied(leaders[0])
    prove every entry in board.line {
      leaders.has(entry) == (entry.title == title and board.is_tied(entry))
    }

    prove every entry in leaders { board.line.has(entry) and students.has(entry.student) }

    prove every id: Int {
      students.has(id) == any entry in board.line {
        entry.title == title and entry.student == id and board.is_tied(entry)
      }
    }
  }
}

proof fn keeps_a_full_hand(decided: Awards, round: Int, released: Entry) {
  require 0 < round < decided.rounds.size, decided.rounds[round].ruling is none
  require decided.rounds[round].released.has(released)
  claim decided.rounds[round - 1].board.offers().count(
    offer => offer.is_preferred_to(released) and not decided.rounds[round].released.has(offer)
  ) >= decided.board.limit

  surplus_leaves_full_hands(
    decided.rounds[round - 1].board,
    decided.rounds[round].released,
    released,
  )
}
