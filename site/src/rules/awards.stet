// Applies a rulebook to a vote. The claims here are the page's promises.
import ./board { Board, Entry, are_distinct }
import ./chain {
  Round, follow_chain, is_asked, is_picked_over, rulings_have_rounds, takes_the_earliest, tells,
}
import ./clauses { Rulebook }
import ./ruling { Ruling, Tie, filter_keeps_current }
import ./scores
import ./vote { Vote }

// `entries` has everyone who qualified, and `board` is where the chain stopped.
pub type Awards {
  pub readonly entries: List<Entry>,
  pub readonly rounds: List<Round>,
  pub readonly board: Board,
  pub readonly winners: List<Entry>,
  pub readonly ties: List<Tie>,
}
  claim @winners == @board.winners()
  // Each question lists just those who are tied, with the seats that are left, and none is missing.
  claim @board.has_questions(@ties)
  // Nobody leaves a line without a full hand.
  claim @board.is_settled()
  claim every entry in @entries { @board.line.has(entry) or @board.has_full_hand(entry) }
  // The handovers, their explanations and the map are all read from the rounds.
  claim tells(@rounds, @entries, @board)
  // A ruling only counts if it has a round of its own, just before which its exact tie stood.
  claim every ruling in @board.rulings {
    any at in 1..@rounds.size {
      identical(@rounds[at].ruling, some(ruling)) and @rounds[at - 1].board.is_open(ruling.tie)
    }
  }

pub fn decide(vote: Vote, rules: Rulebook, rulings: [Ruling]) -> Awards {
  claim terminates

  // Nobody holds more awards than the limit.
  claim every student: Int {
    result.winners.count(winner => winner.student == student) <= rules.limit
  }

  // A title only goes to someone who is eligible for it and has the minimum vote.
  claim result.entries == scores.entries_for(vote, rules)
  claim scores.are_entries_of(result.entries, vote, rules)
  claim every winner in result.winners { result.entries.has(winner) }

  // The scores are just what the clauses mean, so no name, id or position gets into one.
  claim if vote.has_distinct_ids() { scores.are_scored_by(result.entries, vote, rules) }

  // Hands are counted over the line, which has only real entries, and none of them twice.
  claim every entry in result.board.line { result.entries.has(entry) }
  claim if vote.has_distinct_ids() {
    are_distinct(result.entries) and are_distinct(result.board.line)
  }

  // If a rival stands as high as a winner, then either the rival has a full hand of other titles,
  // or the two are level and the committee picked the winner.
  claim every winner in result.winners {
    every rival in result.entries {
      if rival.title == winner.title
          and rival.student != winner.student
          and rival.standing >= winner.standing {
        result.board.has_full_hand(rival)
          or (rival.standing == winner.standing and result.board.is_picked(winner))
      }
    }
  }

  // That pick was made between these very students, and not in some other tie for the title.
  claim every winner in result.winners {
    every rival in result.board.line {
      if vote.has_distinct_ids()
          and rival.title == winner.title
          and rival.student != winner.student
          and rival.standing >= winner.standing {
        any ruling in result.board.rulings {
          ruling.tie.subject == :title(winner.title)
            and ruling.chosen.has(winner.student)
            and ruling.tie.options.has(rival.student)
            and not ruling.chosen.has(rival.student)
        }
      }
    }
  } by {
    is_picked_over(result.board, winner, rival)
  }

  // A ruling never settles a tie whose votes differ from those that the committee saw.
  claim every ruling in result.board.rulings { ruling.was_made_on(vote) }

  // No other ruling is ignored, and the committee is never asked what it has already answered.
  claim every ruling in rulings {
    if vote.has_distinct_ids() and ruling.was_made_on(vote) { not result.ties.has(ruling.tie) }
  }

  claim if vote.has_distinct_ids() {
    result.board.obeys_all()
      and takes_the_earliest(result.rounds, rulings.filter(ruling => ruling.is_current(vote)))
  }

  claim result.board.limit == rules.limit
  claim every ruling in result.board.rulings { rulings.has(ruling) }

  // An offer is won just when there's room for it and for all that the student likes as much. So
  // nothing picks between titles that the clauses leave level.
  claim every entry in result.board.line {
    result.winners.has(entry)
      == (result.board.is_offer(entry) and result.board.good_offers(entry) <= rules.limit)
  }

  // The chain is followed until nothing moves: nobody still leads a title that they must give up.
  claim every entry in result.board.line {
    if result.board.is_leader(entry) { result.board.better_offers(entry) < rules.limit }
  }

  // The committee is asked just when someone at the front of a line hasn't won.
  claim result.ties.is_empty()
    == every leader in result.board.leaders() { result.winners.has(leader) }

  // No question is empty or pointless: there's always a seat, and more options than seats.
  claim every tie in result.ties {
    if vote.has_distinct_ids() { 0 < tie.seats < tie.options.size }
  } by {
    result.board.is_a_real_choice(tie)
  }

  // No title has two winners.
  claim every winner in result.winners {
    every other in result.winners {
      if other.title == winner.title { other.student == winner.student }
    }
  }

  // When no tie is open, every offer has been won, and a title is only empty if everyone who
  // qualified for it has a full hand.
  claim if result.ties.is_empty() {
    every entry in result.entries {
      result.board.has_full_hand(entry)
        or any winner in result.winners { winner.title == entry.title }
    }
  }

  claim if result.ties.is_empty() {
    every entry in result.board.line {
      if result.board.is_offer(entry) { result.winners.has(entry) }
    }
  }

  // Once it's final, nobody can say that they were passed over. Either the title went to someone
  // who stands as high, or they hold all the awards they may, and like each at least as much.
  claim every entry in result.entries {
    if result.ties.is_empty() {
      result.winners.any(
        winner => winner.title == entry.title and winner.standing >= entry.standing
      )
        or result.winners.count(
          winner => winner.student == entry.student and winner.liking >= entry.liking
        ) >= rules.limit
    }
  } by {
    result.board.is_not_passed_over(entry)
  }

  entries = scores.entries_for(vote, rules)
  current = rulings.filter(ruling => ruling.is_current(vote))
  chain = follow_chain(entries, rules.limit, current)
  board = chain.board
  (winners, ties) = (board.find_winners(), board.ties())
  proof rulings_have_rounds(chain.rounds, entries, board)
  prove every ruling in board.rulings { rulings.has(ruling) and ruling.was_made_on(vote) } by {
    filter_keeps_current(rulings, vote, ruling)
  }

  prove every ruling in current { ties.has(ruling.tie) == board.is_open(ruling.tie) } by {
    is_asked(board, ties, ruling.tie)
  }

  prove every winner in winners {
    every other in board.line {
      if other.title == winner.title and other != winner { board.is_ahead(winner, other) }
    }
  }

  prove if ties.is_empty() {
    every entry in board.line {
      any winner in winners { winner.title == entry.title }
    }
  } by {
    prove every entry in board.line {
      any winner in winners { winner.title == entry.title }
    } by {
      board.has_leader(entry)
    }
  }

  Awards { entries, rounds: chain.rounds, board, winners, ties }
}

pub fn Awards.winner_of(self, title: Int) -> Int? {
  @winners.first_where(winner => winner.title == title)?.student
}
