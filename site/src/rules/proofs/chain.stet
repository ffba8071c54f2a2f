part of chain

proof fn round_keeps_rulings(before: Board, round: Round) {
  require are_distinct(before.line), before.obeys_all()
  require round.comes_after(before)
  claim round.board.obeys_all()

  prove every ruling in before.rulings { round.board.obeys(ruling) }

  if round.ruling is some(ruling) {
    before.is_a_real_choice(ruling.tie)
    match ruling.tie.subject {
      :title(_) => pick_is_obeyed(before, round.board, ruling)
      :student(_) => prove round.board.obeys(ruling)
    }
  }
}

proof fn pick_is_obeyed(before: Board, after: Board, ruling: Ruling) {
  require are_distinct(before.line), before.obeys_all(), before.is_open(ruling.tie)
  require ruling.tie.subject is :title(_), 0 < ruling.tie.seats < ruling.tie.options.size
  require every entry in after.line { before.line.has(entry) }
  require identical(after.rulings, before.rulings + [ruling])
  claim after.obeys(ruling)

  prove every entry in before.line {
    if ruling.picks(entry.title, entry.student) { before.is_tied(entry) }
  }

  prove every entry in before.line {
    every rival in before.line {
      if ruling.picks(entry.title, entry.student)
          and rival.title == entry.title
          and rival != entry {
        after.is_ahead(entry, rival)
          and (rival.standing != entry.standing or ruling.tie.options.has(rival.student))
      }
    }
  } by {
    goes_ahead(before, after, ruling, entry, rival)
  }
}

proof fn goes_ahead(before: Board, after: Board, ruling: Ruling, entry: Entry, rival: Entry) {
  require are_distinct(before.line), before.obeys_all(), before.is_open(ruling.tie)
  require identical(after.rulings, before.rulings + [ruling])
  require before.line.has(entry), before.is_tied(entry), ruling.picks(entry.title, entry.student)
  require before.line.has(rival), rival.title == entry.title, rival != entry
  claim after.is_ahead(entry, rival)
  claim rival.standing != entry.standing or ruling.tie.options.has(rival.student)

  prove not before.is_offer(rival)
  prove not before.is_picked(entry) and not before.is_picked(rival)
  prove not ruling.chosen.has(rival.student)
  prove if rival.standing == entry.standing { before.is_tied(rival) }
}

// A tie that has been ruled on never stands again.
proof fn is_unanswered(board: Board, ruling: Ruling) {
  require board.obeys_all(), board.is_open(ruling.tie)
  claim not board.rulings.has(ruling)

  if board.rulings.first_where(each => each == ruling) is some(same) {
    board.equal_ties_are_open(ruling.tie, same.tie)
    is_closed(board, same)
  }
}

proof fn is_closed(board: Board, ruling: Ruling) {
  require board.obeys(ruling)
  claim not board.is_open(ruling.tie)

  (chosen, options) = (ruling.chosen.keys(), ruling.tie.options.keys())
  prove ruling.chosen.has(chosen[0]) and ruling.tie.options.has(chosen[0])
  if options.first_where(id => not ruling.chosen.has(id)) is some(id) {
    prove ruling.tie.options.has(id)
  } else {
    pigeonhole(options, id => id, chosen)
  }
}

pub proof fn is_asked(board: Board, ties: [Tie], tie: Tie) {
  require board.has_questions(ties)
  claim ties.has(tie) == board.is_open(tie)

  if ties.first_where(each => each == tie) is some(same) {
    board.equal_ties_are_open(same, tie)
  } else if board.is_open(tie)
      and ties.first_where(each => each.subject == tie.subject) is some(asked) {
    prove every id: Int { asked.options.has(id) == tie.options.has(id) }
    prove asked.options == tie.options
  }
}

pub proof fn rulings_have_rounds(rounds: [Round], entries: [Entry], board: Board) {
  require tells(rounds, entries, board)
  claim every ruling in board.rulings {
    any at in 1..rounds.size {
      identical(rounds[at].ruling, some(ruling)) and rounds[at - 1].board.is_open(ruling.tie)
    }
  }

  rulings_so_far(rounds, entries, board, rounds.size - 1)
}

proof fn rulings_so_far(rounds: [Round], entries: [Entry], board: Board, last: Int) {
  require tells(rounds, entries, board), 0 <= last < rounds.size
  claim every ruling in rounds[last].board.rulings {
    any at in 1..rounds.size {
      identical(rounds[at].ruling, some(ruling)) and rounds[at - 1].board.is_open(ruling.tie)
    }
  }

  if last > 0 { rulings_so_far(rounds, entries, board, last - 1) }
}

pub proof fn is_picked_over(board: Board, winner: Entry, rival: Entry) {
  require board.obeys_all(), board.line.has(winner), board.is_offer(winner), board.line.has(rival)
  require rival.title == winner.title,
    rival.student != winner.student,
    rival.standing >= winner.standing
  claim any ruling in board.rulings {
    ruling.tie.subject == :title(winner.title)
      and ruling.chosen.has(winner.student)
      and ruling.tie.options.has(rival.student)
      and not ruling.chosen.has(rival.student)
  }
}
