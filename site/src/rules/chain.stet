// Passes each released title down its line, a round at a time, until nothing moves.
import ./board { Board, Entry, are_distinct }
import ./clauses { Limit }
import ./ruling { Ruling, Tie }

part proofs/chain

// What was given up in one round, and who led each title afterward. The first round is the count
// itself. A round that has a `ruling` is the committee's, and the others are the clauses'. The
// claims also need the `board` that it left, which the page doesn't keep.
pub data Round {
  ruling: Ruling?,
  released: List<Entry>,
  leaders: List<Entry>,
  board: ProofOnly<Board>,
}

pub data Chain { board: Board, rounds: List<Round> }

// The rounds tell just what happened, from the count of these entries to the final board.
pub spec fn tells(rounds: [Round], entries: [Entry], board: Board) -> Bool {
  rounds.size > 0
    and rounds[0].is_the_count_of(entries)
    and (every at in 1..rounds.size { rounds[at].comes_after(rounds[at - 1].board) })
    and identical(rounds[rounds.size - 1].board, board)
    and every round in rounds {
      round.leaders == round.board.leaders() and round.board.limit == board.limit
    }
}

pub spec fn Round.is_the_count_of(self, entries: [Entry]) -> Bool {
  @ruling is none and @released.is_empty() and @board.line == entries and @board.rulings.is_empty()
}

// The clauses take away every title that they can, and no other. Only when they can take none is a
// ruling followed, and then it answers an open tie exactly, and takes just what it didn't choose.
pub spec fn Round.comes_after(self, before: Board) -> Bool {
  opaque
  @board.line == before.line.filter(entry => not @released.has(entry))
    and @board.follows_from(before)
    and if @ruling is some(ruling) {
      before.is_settled()
        and before.is_open(ruling.tie)
        and identical(@board.rulings, before.rulings + [ruling])
        and @released == before.line.filter(
          entry => before.is_offer(entry) and ruling.releases(entry.title, entry.student)
        )
    } else {
      not before.is_settled()
        and identical(@board.rulings, before.rulings)
        and @released == before.line.filter(
          entry => before.is_leader(entry) and before.better_offers(entry) >= before.limit
        )
    }
}

// Of the rulings that answer an open tie, it's always the earliest that's followed.
pub spec fn takes_the_earliest(rounds: [Round], rulings: [Ruling]) -> Bool {
  every at in 1..rounds.size {
    if rounds[at].ruling is some(ruling) { is_earliest(ruling, rulings, rounds[at - 1].board) }
  }
}

spec fn is_earliest(ruling: Ruling, rulings: [Ruling], board: Board) -> Bool {
  rulings.find_where(each => board.is_open(each.tie)) is some(at) and identical(ruling, rulings[at])
}

// Everyone who is over the limit gives up their surplus in the same round, so nobody goes first.
// When that stalls, the earliest ruling that answers an open tie is followed.
pub fn follow_chain(entries: [Entry], limit: Limit, rulings: [Ruling]) -> Chain {
  claim terminates
  claim result.board.limit == limit and result.board.surplus().is_empty()
  claim every entry in result.board.line { entries.has(entry) }
  claim if are_distinct(entries) { are_distinct(result.board.line) }
  claim every entry in entries {
    result.board.line.has(entry) or result.board.has_full_hand(entry)
  }

  claim every ruling in result.board.rulings { rulings.has(ruling) }
  claim tells(result.rounds, entries, result.board)
  claim if are_distinct(entries) { result.board.obeys_all() }
  claim if are_distinct(entries) {
    every ruling in rulings { not result.board.is_open(ruling.tie) }
  }

  claim if are_distinct(entries) { takes_the_earliest(result.rounds, rulings) }

  var board = Board { limit, line: entries }
  var rounds: List<Round> = [round_for(board, none, [])]
  loop {
    // Whoever has left a line had a full hand then, and a hand only gets better.
    invariant every entry in entries { board.line.has(entry) or board.has_full_hand(entry) }
    invariant every ruling in board.rulings { rulings.has(ruling) }
    invariant tells(rounds, entries, board)
    invariant if are_distinct(entries) {
      are_distinct(board.line) and board.obeys_all() and takes_the_earliest(rounds, rulings)
    }

    decreases board.line.size + rulings.count(ruling => not board.rulings.has(ruling))

    spec before = board
    surplus = board.surplus()
    if not surplus.is_empty() {
      board = board.after_passing(surplus)
      rounds.push(round_for(board, none, surplus))
    } else {
      ruling = rulings[next_ruling(board, rulings) else break]
      released = board.released_by(ruling)
      board = board.after_ruling(ruling, released)
      rounds.push(round_for(board, ruling, released))
    }

    prove if are_distinct(entries) { board.obeys_all() } by {
      round_keeps_rulings(before, rounds[rounds.size - 1])
    }
  }

  Chain { board, rounds }
}

// The position of the earliest ruling that answers an open tie.
fn next_ruling(board: Board, rulings: [Ruling]) -> Size? {
  claim if result is some(at) {
    at < rulings.size and board.is_open(rulings[at].tie) and not board.rulings.has(rulings[at])
  }

  claim if board.obeys_all() {
    result == rulings.find_where(ruling => board.is_open(ruling.tie))
  }

  ties = board.ties()
  prove every ruling in rulings { ties.has(ruling.tie) == board.is_open(ruling.tie) } by {
    is_asked(board, ties, ruling.tie)
  }

  prove every ruling in rulings {
    if board.obeys_all() and board.is_open(ruling.tie) { not board.rulings.has(ruling) }
  } by {
    is_unanswered(board, ruling)
  }

  rulings.find_where(ruling => ties.has(ruling.tie) and not board.rulings.has(ruling))
}

fn round_for(board: Board, take ruling: Ruling?, take released: List<Entry>) -> Round {
  Round { ruling, released, leaders: board.find_leaders(), board: proof_only(board) }
}
