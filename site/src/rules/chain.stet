// Passes each released title down its line, a round at a time, until nothing moves.
import ./board { Board, Entry, are_distinct }
import ./clauses { Limit }
import ./ruling { Ruling }

// What was given up in one round, and who led each title afterward. The first round is the count
// itself. A round that has a `ruling` is the committee's, and the others are the clauses'. The
// claims also need the `board` that it left, which the page doesn't keep.
pub data Round {
  ruling: Ruling?,
  released: List<Entry>,
  leaders: List<Entry>,
  board: ProofOnly<Board>,
}

pub data Chain { board: Board, rounds: List<Round> }

// The rounds tell just what happened, from the count of these entries to the final board.
pub spec fn tells(rounds: [Round], entries: [Entry], board: Board) -> Bool {
  rounds.size > 0
    and rounds[0].is_the_count_of(entries)
    and (every at in 1..rounds.size { rounds[at].comes_after(rounds[at - 1].board) })
    and identical(rounds[rounds.size - 1].board, board)
    and every round in rounds {
      round.leaders == round.board.leaders() and round.board.limit == board.limit
    }
}

pub spec fn Round.is_the_count_of(self, entries: [Entry]) -> Bool {
  @ruling is none and @released.is_empty() and @board.line == entries and @board.rulings.is_empty()
}

// The clauses take away every title that they can, and no other. Only when they can take none is a
// ruling followed, and then it answers an open tie exactly, and takes just what it didn't choose.
pub spec fn Round.comes_after(self, before: Board) -> Bool {
  opaque
  @board.line == before.line.filter(entry => not @released.has(entry))
    and if @ruling is some(ruling) {
      before.is_settled()
        and before.is_open(ruling.tie)
        and identical(@board.rulings, before.rulings + [ruling])
        and @released == before.line.filter(
          entry => before.is_offer(entry) and ruling.releases(entry.title, entry.student)
        )
    } else {
      not before.is_settled()
        and identical(@board.rulings, before.rulings)
        and @released == before.line.filter(
          entry => before.is_leader(entry) and before.better_offers(entry) >= before.limit
        )
    }
}

// Everyone who is over the limit gives up their surplus in the same round, so nobody goes first.
// When that stalls, the earliest ruling that answers an open tie is followed.
pub fn follow_chain(entries: [Entry], limit: Limit, rulings: [Ruling]) -> Chain {
  claim terminates
  claim result.board.limit == limit and result.board.surplus().is_empty()
  claim every entry in result.board.line { entries.has(entry) }
  claim if are_distinct(entries) { are_distinct(result.board.line) }
  claim every entry in entries {
    result.board.line.has(entry) or result.board.has_full_hand(entry)
  }

  claim every ruling in result.board.rulings { rulings.has(ruling) }
  claim tells(result.rounds, entries, result.board)

  var board = Board { limit, line: entries }
  var rounds: List<Round> = [round_for(board, none, [])]
  var unused: List<Ruling> = rulings
  loop {
    // Whoever has left a line had a full hand then, and a hand only gets better.
    invariant every entry in entries { board.line.has(entry) or board.has_full_hand(entry) }
    invariant if are_distinct(entries) { are_distinct(board.line) }
    invariant every ruling in board.rulings { rulings.has(ruling) }
    invariant every ruling in unused { rulings.has(ruling) }
    invariant tells(rounds, entries, board)
    decreases board.line.size + unused.size

    surplus = board.surplus()
    if not surplus.is_empty() {
      board = board.after_passing(surplus)
      rounds.push(round_for(board, none, surplus))
      continue
    }

    ties = board.ties()
    ruling = unused.remove(unused.find_where(ruling => ties.has(ruling.tie)) else break)
    prove every tie in ties {
      if tie == ruling.tie { board.is_open(ruling.tie) }
    } by {
      board.equal_ties_are_open(tie, ruling.tie)
    }

    prove board.is_open(ruling.tie) and board.is_settled()
    released = board.released_by(ruling)
    board = board.after_ruling(ruling, released)
    rounds.push(round_for(board, ruling, released))
  }

  Chain { board, rounds }
}

fn round_for(board: Board, take ruling: Ruling?, take released: List<Entry>) -> Round {
  Round { ruling, released, leaders: board.leaders(), board: proof_only(board) }
}
