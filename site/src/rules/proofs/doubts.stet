part of doubts

// Everyone who is ahead of the entry may go.
spec fn is_reachable(board: Board, may_go: [Entry], entry: Entry) -> Bool {
  every other in board.line {
    if board.is_ahead(other, entry) { may_go.has(other) }
  }
}

spec fn rivals(board: Board, may_go: [Entry], entry: Entry) -> Int {
  board.line.count(other => is_reachable(board, may_go, other) and other.is_as_good_as(entry))
}

spec fn is_crowded(board: Board, may_go: [Entry], entry: Entry) -> Bool {
  is_reachable(board, may_go, entry) and rivals(board, may_go, entry) > board.limit
}

// Even if all of these go, nobody else is crowded out.
spec fn is_worst_case(board: Board, may_go: [Entry]) -> Bool {
  every entry in board.line {
    if is_crowded(board, may_go, entry) { may_go.has(entry) }
  }
}

spec fn is_safe(board: Board, winner: Entry) -> Bool {
  any may_go: List<Entry> { is_worst_case(board, may_go) and not may_go.has(winner) }
}

proof fn finds_the_crowded(board: Board, remaining: Board, may_go: [Entry]) {
  require identical(remaining.rulings, board.rulings)
  require every entry in remaining.line { board.line.has(entry) and not may_go.has(entry) }
  require every entry in board.line { remaining.line.has(entry) or may_go.has(entry) }

  spec reachable = board.line.filter(entry => remaining.is_leader(entry))
  claim reachable.filter(
    entry => reachable.count(other => other.is_as_good_as(entry)) > board.limit
  ) == board.line.filter(entry => is_crowded(board, may_go, entry))

  prove every entry in board.line {
    remaining.is_leader(entry) == is_reachable(board, may_go, entry)
  }

  counting.filter_twice(
    board.line,
    entry => remaining.is_leader(entry),
    entry => reachable.count(other => other.is_as_good_as(entry)) > board.limit,
    entry => is_crowded(board, may_go, entry),
  )
}

// Each pass doubts all that the last one did, so one that doubts no more has found the worst case.
proof fn doubt_grows(board: Board, may_go: [Entry], crowded: [Entry]) {
  require may_go == board.line.filter(entry => may_go.has(entry))
  require every entry in may_go { is_crowded(board, may_go, entry) }
  require crowded == board.line.filter(entry => is_crowded(board, may_go, entry))
  claim may_go.size <= crowded.size <= board.line.size
  claim crowded == board.line.filter(entry => crowded.has(entry))
  claim every entry in may_go { crowded.has(entry) }
  claim every entry in crowded { is_crowded(board, crowded, entry) } by {
    counting.count_grows(
      board.line,
      other => is_reachable(board, may_go, other) and other.is_as_good_as(entry),
      other => is_reachable(board, crowded, other) and other.is_as_good_as(entry),
    )
  }

  claim if crowded.size == may_go.size { is_worst_case(board, may_go) }

  filter_same(board.line, entry => is_crowded(board, may_go, entry), entry => crowded.has(entry))
  if board.line.first_where(entry => is_crowded(board, may_go, entry) and not may_go.has(entry))
      is some(extra) {
    counting.count_shrinks(
      board.line,
      extra,
      entry => may_go.has(entry),
      entry => is_crowded(board, may_go, entry),
    )
  }
}

// Two counts of one vote, of which `now` has had only the first of the rulings.
spec fn is_recount(now: Awards, later: Awards, rulings: [Ruling], so_far: Int) -> Bool {
  0 <= so_far <= rulings.size
    and now.entries == later.entries
    and now.board.limit == later.board.limit
    and takes_the_earliest(now.rounds, rulings[..so_far])
    and takes_the_earliest(later.rounds, rulings)
    and every ruling in rulings { not later.ties.has(ruling.tie) }
}

// Further rulings only add rounds at the end.
proof fn starts_the_same(now: Awards, later: Awards, rulings: [Ruling], so_far: Int, at: Int) {
  require is_recount(now, later, rulings, so_far), 0 <= at < now.rounds.size
  claim at < later.rounds.size and identical(now.rounds[at].board, later.rounds[at].board)

  if at > 0 {
    starts_the_same(now, later, rulings, so_far, at - 1)
    before = now.rounds[at - 1].board
    prove every ruling in rulings { not later.board.is_open(ruling.tie) } by {
      is_asked(later.board, later.ties, ruling.tie)
    }

    prove not identical(before, later.board)
  }
}

// `board` has only lost entries that were expected to go, and the offers that remain still stand.
spec fn is_foreseen(board: Board, first: Board, may_go: [Entry]) -> Bool {
  board.limit == first.limit
    and are_distinct(board.line)
    and every entry in board.line {
      first.line.has(entry) and (board.is_offer(entry) or not first.is_offer(entry))
    }
    and every entry in first.line { board.line.has(entry) or may_go.has(entry) }
}

// An entry that's at the front of its line is crowded if too many others there are as good.
proof fn counts_rivals(board: Board, first: Board, may_go: [Entry], entry: Entry) {
  require first.obeys_all(), is_foreseen(board, first, may_go)
  require board.line.has(entry), board.is_leader(entry)
  claim is_reachable(first, may_go, entry)
  claim board.good_offers(entry) <= rivals(first, may_go, entry)
  claim board.better_offers(entry) < rivals(first, may_go, entry)

  prove every other in board.line {
    if board.is_offer(other) { board.is_leader(other) }
  }

  prove every other in board.line {
    if board.is_leader(other) { is_reachable(first, may_go, other) }
  }

  counting.count_fits(
    board.line,
    other => board.is_leader(other) and other.is_as_good_as(entry),
    other => other.title,
    first.line,
    other => is_reachable(first, may_go, other) and other.is_as_good_as(entry),
    other => other.title,
  )

  // The entry is among its own rivals, but isn't preferred to itself.
  counting.count_shrinks(
    board.line,
    entry,
    other => board.is_offer(other) and other.is_preferred_to(entry),
    other => board.is_leader(other) and other.is_as_good_as(entry),
  )
}

proof fn stays_foreseen(later: Awards, from: Int, at: Int, may_go: [Entry]) {
  require 0 <= from <= at < later.rounds.size

  spec first = later.rounds[from].board

  require first.obeys_all(), are_distinct(first.line), is_worst_case(first, may_go)

  claim is_foreseen(later.rounds[at].board, first, may_go)

  if at > from {
    stays_foreseen(later, from, at - 1, may_go)
    (before, round) = (later.rounds[at - 1].board, later.rounds[at])
    prove round.comes_after(before)
    prove every entry in round.released { before.line.has(entry) and before.is_leader(entry) }
    prove every entry in round.released {
      before.better_offers(entry) >= before.limit or before.is_undecided(entry)
    }

    prove every entry in round.released { may_go.has(entry) } by {
      counts_rivals(before, first, may_go, entry)
    }
  }
}

proof fn safe_winner_stays(
  now: Awards,
  later: Awards,
  rulings: [Ruling],
  so_far: Int,
  winner: Entry,
) {
  require is_recount(now, later, rulings, so_far),
    now.board.obeys_all(),
    are_distinct(now.board.line)
  require now.winners.has(winner), is_safe(now.board, winner)
  claim later.winners.has(winner)

  starts_the_same(now, later, rulings, so_far, now.rounds.size - 1)
  prove every may_go: List<Entry> {
    if is_worst_case(now.board, may_go) and not may_go.has(winner) { later.winners.has(winner) }
  } by {
    stays_foreseen(later, now.rounds.size - 1, later.rounds.size - 1, may_go)
    prove later.board.line.has(winner) and later.board.is_offer(winner)
    prove later.board.is_leader(winner)
    counts_rivals(later.board, now.board, may_go, winner)
  }
}
