// Passes each released title down its line, a round at a time, until nothing moves.
import ./board { Board, Entry }
import ./clauses { Limit }
import ./ruling { Ruling }

// What was given up in one round, and who led each title afterward. The first round is the count
// itself. A round that has a `ruling` is the committee's, and the others are the clauses'.
pub data Round { ruling: Ruling?, released: List<Entry>, leaders: List<Entry> }

pub data Chain { board: Board, rounds: List<Round> }

// Everyone who is over the limit gives up their surplus in the same round, so nobody goes first.
// When that stalls, the earliest ruling that answers an open tie is followed.
pub fn follow_chain(entries: [Entry], limit: Limit, rulings: [Ruling]) -> Chain {
  var board = Board { limit, line: entries }
  var rounds: List<Round> = [Round { ruling: none, released: [], leaders: board.leaders() }]
  var unused: List<Ruling> = rulings
  loop {
    var released = board.surplus()
    var followed: Ruling? = none
    if released.is_empty() {
      ties = board.ties()
      ruling = unused.remove(unused.find_where(ruling => ties.has(ruling.tie)) else break)
      released = board.released_by(ruling)
      board.rulings.push(ruling)
      followed = ruling
    }

    board = board.without(released)
    rounds.push(Round { ruling: followed, released, leaders: board.leaders() })
  }

  Chain { board, rounds }
}
