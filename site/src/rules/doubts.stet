// Finds the titles that could still change hands when the open ties are settled.
import ./board { Board, Entry }

// This follows the chain again, supposing the worst of every tie at once. So it may doubt a title
// that no set of rulings would really move, but a title that it doesn't doubt is final.
pub fn doubtful_winners(board: Board) -> List<Entry> {
  var may_go = List<Entry>(), remaining = copy board
  loop {
    // A title may reach anyone who is only behind students that may give it up.
    remaining.line.retain(entry => not may_go.has(entry))
    reachable = board.line.filter(entry => remaining.is_leader(entry))
    crowded =
      reachable.filter(entry => reachable.count(other => other.is_as_good_as(entry)) > board.limit)
    if crowded.size == may_go.size { break }
    may_go = crowded
  }

  board.winners().filter(winner => may_go.has(winner))
}
