// Applies a rulebook to a vote. The claims here are the page's promises.
import ./board { Board, Entry }
import ./chain { Round, follow_chain }
import ./clauses { Rulebook }
import ./ruling { Ruling, Tie }
import ./scores
import ./vote { Vote }

// `entries` has everyone who qualified, and `board` is where the chain stopped.
pub type Awards {
  pub readonly entries: List<Entry>,
  pub readonly rounds: List<Round>,
  pub readonly board: Board,
  pub readonly winners: List<Entry>,
  pub readonly ties: List<Tie>,
}

pub fn decide(vote: Vote, rules: Rulebook, rulings: [Ruling]) -> Awards {
  entries = scores.entries_for(vote, rules)
  chain = follow_chain(entries, rules.limit, rulings)
  board = chain.board
  Awards { entries, rounds: chain.rounds, board, winners: board.winners(), ties: board.ties() }
}

pub fn Awards.winner_of(self, title: Int) -> Int? {
  @winners.first_where(winner => winner.title == title)?.student
}
