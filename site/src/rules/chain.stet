// Passes each released title down its line, a round at a time, until nothing moves.
import ./board { Board, Entry, are_distinct }
import ./clauses { Limit }
import ./ruling { Ruling }

// What was given up in one round, and who led each title afterward. The first round is the count
// itself. A round that has a `ruling` is the committee's, and the others are the clauses'.
pub data Round { ruling: Ruling?, released: List<Entry>, leaders: List<Entry> }

pub data Chain { board: Board, rounds: List<Round> }

// Everyone who is over the limit gives up their surplus in the same round, so nobody goes first.
// When that stalls, the earliest ruling that answers an open tie is followed.
pub fn follow_chain(entries: [Entry], limit: Limit, rulings: [Ruling]) -> Chain {
  claim terminates
  claim result.board.limit == limit and result.board.surplus().is_empty()
  claim every entry in result.board.line { entries.has(entry) }
  claim if are_distinct(entries) { are_distinct(result.board.line) }
  claim every entry in entries {
    result.board.line.has(entry) or result.board.has_full_hand(entry)
  }

  claim every ruling in result.board.rulings { rulings.has(ruling) }

  var board = Board { limit, line: entries }
  var rounds: List<Round> = [Round { ruling: none, released: [], leaders: board.leaders() }]
  var unused: List<Ruling> = rulings
  loop {
    // Whoever has left a line had a full hand then, and a hand only gets better.
    invariant every entry in entries { board.line.has(entry) or board.has_full_hand(entry) }
    invariant if are_distinct(entries) { are_distinct(board.line) }
    invariant every ruling in board.rulings { rulings.has(ruling) }
    invariant every ruling in unused { rulings.has(ruling) }
    decreases board.line.size + unused.size

    surplus = board.surplus()
    if not surplus.is_empty() {
      board = board.after_passing(surplus)
      rounds.push(Round { ruling: none, released: surplus, leaders: board.leaders() })
      continue
    }

    ties = board.ties()
    ruling = unused.remove(unused.find_where(ruling => ties.has(ruling.tie)) else break)
    released = board.released_by(ruling)
    board = board.after_ruling(ruling, released)
    rounds.push(Round { ruling, released, leaders: board.leaders() })
  }

  Chain { board, rounds }
}
