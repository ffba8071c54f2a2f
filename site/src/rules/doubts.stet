// Finds the titles that could still change hands when the open ties are settled.
import ./awards { Awards, decide }
import ./board { Board, Entry, are_distinct }
import ./chain { is_asked, takes_the_earliest }
import ./clauses { Rulebook }
import ./counting
import ./ruling { Ruling }
import ./vote { Vote }

part proofs/doubts

// It may doubt a title that no set of rulings would really move, but a title that it doesn't doubt
// is final.
pub fn doubtful_winners(board: Board) -> List<Entry> {
  claim terminates
  claim every winner in board.winners() { result.has(winner) or is_safe(board, winner) }

  may_go = entries_at_risk(board)
  board.find_winners().filter(winner => may_go.has(winner))
}

// This follows the chain again, supposing the worst of every tie at once.
fn entries_at_risk(board: Board) -> List<Entry> {
  claim terminates
  claim every entry in board.line {
    if is_crowded(board, result, entry) { result.has(entry) }
  }

  var may_go = List<Entry>(), remaining = copy board
  loop {
    // Whatever is doubted stays doubted, so each pass doubts more until one finds nothing new.
    invariant every entry in may_go { is_crowded(board, may_go, entry) }
    invariant every entry in remaining.line { board.line.has(entry) }
    decreases board.line.size - may_go.size

    // A title may reach anyone who is only behind students that may give it up.
    doubted = Set.of(may_go)
    remaining.line.retain(entry => not doubted.has(entry))
    reachable = remaining.leaders_among(board.line)
    crowded = crowded_among(reachable, board.limit)
    proof finds_the_crowded(board, remaining, may_go)
    proof doubt_grows(board, may_go, crowded)
    if crowded.size == may_go.size { break }
    may_go = crowded
  }

  may_go
}

fn crowded_among(entries: [Entry], limit: Int) -> List<Entry> {
  claim terminates
  claim result
    == entries.filter(entry => entries.count(other => other.is_as_good_as(entry)) > limit)

  hands = entries.group_by(entry => entry.student)
  prove every entry in entries {
    hands.get(entry.student) is some(hand)
      and identical(hand, entries.filter(other => other.student == entry.student))
  }

  prove every entry in entries {
    hands[entry.student].count(other => other.is_as_good_as(entry))
      == entries.count(other => other.is_as_good_as(entry))
  }

  entries.filter(entry => hands[entry.student].count(other => other.is_as_good_as(entry)) > limit)
}

// A winner who isn't doubted is still the winner after any further rulings, in any order.
pub proof fn undoubted_winners_stay(
  vote: Vote,
  rules: Rulebook,
  rulings: [Ruling],
  so_far: Int,
  winner: Entry,
) {
  require vote.has_distinct_ids(), 0 <= so_far <= rulings.size

  spec now = decide(vote, rules, rulings[..so_far])
  spec later = decide(vote, rules, rulings)

  require now.winners.has(winner), not doubtful_winners(now.board).has(winner)

  claim later.winners.has(winner)

  spec current = rulings.filter(ruling => ruling.is_current(vote))
  spec earlier = rulings[..so_far].filter(ruling => ruling.is_current(vote))
  prove earlier.size <= current.size and identical(earlier, current[..earlier.size])
  safe_winner_stays(now, later, current, earlier.size, winner)
}
