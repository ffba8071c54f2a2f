part of board

// If any entry passes a test, then one of those that do is liked least.
proof fn has_least_liked(entries: [Entry], test: fn(Entry) -> Bool) {
  require any entry in entries { test(entry) }
  claim any least in entries {
    test(least) and every entry in entries {
      if test(entry) { entry.liking >= least.liking }
    }
  }

  rest = entries[..entries.size - 1]
  if rest.any(test) { has_least_liked(rest, test) }
}

// All of a student's winning titles are as good as the one they like least, and that one has room.
proof fn winners_fit(offers: [Entry], limit: Limit, student: Int) {
  claim offers.count(entry => has_room(offers, limit, entry) and entry.student == student) <= limit

  if offers.any(entry => has_room(offers, limit, entry) and entry.student == student) {
    has_least_liked(offers, entry => has_room(offers, limit, entry) and entry.student == student)
  }
}

// Whatever is given up as surplus, the better titles that pushed it out aren't all given up too.
pub proof fn surplus_leaves_full_hands(board: Board, released: [Entry], entry: Entry) {
  require every gone in released { board.better_offers(gone) >= board.limit }
  require board.better_offers(entry) >= board.limit
  claim board.line.count(
    offer => board.is_offer(offer) and offer.is_preferred_to(entry) and not released.has(offer)
  ) >= board.limit
  decreases board.better_offers(entry)

  if board.line.first_where(
    offer => board.is_offer(offer) and offer.is_preferred_to(entry) and released.has(offer)
  ) is some(better) {
    count_shrinks(
      board.line,
      better,
      offer => board.is_offer(offer) and offer.is_preferred_to(better),
      offer => board.is_offer(offer) and offer.is_preferred_to(entry),
    )
    surplus_leaves_full_hands(board, released, better)
  }
}

// `after` is `before` without the released entries, and the offers that remain still stand.
spec fn is_step(before: Board, after: Board, released: [Entry]) -> Bool {
  after.limit == before.limit
    and after.line == before.line.filter(entry => not released.has(entry))
    and every entry in after.line {
      if before.is_offer(entry) { after.is_offer(entry) }
    }
    and every gone in released { before.good_offers_beside(released, gone) >= before.limit }
}

// Take any hand of one student's, from some level of liking up. If it's full, it stays full.
proof fn hand_stays_full(
  before: Board,
  after: Board,
  released: [Entry],
  in_hand: fn(Entry) -> Bool,
) {
  require is_step(before, after, released)
  require every low in before.line {
    every high in before.line {
      if in_hand(low) and high.is_as_good_as(low) { in_hand(high) }
    }
  }

  require before.line.count(offer => before.is_offer(offer) and in_hand(offer)) >= before.limit
  claim after.line.count(offer => after.is_offer(offer) and in_hand(offer)) >= before.limit

  if before.line.first_where(offer => in_hand(offer) and released.has(offer)) is some(gone) {
    count_grows(
      before.line,
      offer => before.is_offer(offer) and offer.is_as_good_as(gone) and not released.has(offer),
      offer => not released.has(offer) and after.is_offer(offer) and in_hand(offer),
    )
  }
}

proof fn hands_stay_full(before: Board, after: Board, released: [Entry], entry: Entry) {
  require is_step(before, after, released)
  claim if before.better_offers(entry) >= before.limit {
    after.better_offers(entry) >= before.limit
  }

  claim if before.good_offers(entry) >= before.limit { after.good_offers(entry) >= before.limit }

  if before.better_offers(entry) >= before.limit {
    hand_stays_full(before, after, released, offer => offer.is_preferred_to(entry))
  }

  if before.good_offers(entry) >= before.limit {
    hand_stays_full(before, after, released, offer => offer.is_as_good_as(entry))
  }
}

proof fn passing_is_fair(before: Board, after: Board, surplus: [Entry]) {
  require after.limit == before.limit, after.rulings == before.rulings
  require after.line == before.line.filter(entry => not surplus.has(entry))
  require every entry in surplus { before.better_offers(entry) >= before.limit }
  claim after.follows_from(before)

  prove every gone in surplus { before.good_offers_beside(surplus, gone) >= before.limit } by {
    surplus_leaves_full_hands(before, surplus, gone)
    count_grows(
      before.line,
      offer => before.is_offer(offer) and offer.is_preferred_to(gone) and not surplus.has(offer),
      offer => before.is_offer(offer) and offer.is_as_good_as(gone) and not surplus.has(offer),
    )
  }

  prove every entry in after.line {
    if before.is_offer(entry) { after.is_offer(entry) }
  }

  prove every entry: Entry {
    if before.has_full_hand(entry) { after.has_full_hand(entry) }
  } by {
    hands_stay_full(before, after, surplus, entry)
  }
}

proof fn ruling_is_fair(before: Board, after: Board, ruling: Ruling, released: [Entry]) {
  require after.limit == before.limit, after.rulings == before.rulings + [ruling]
  require after.line == before.line.filter(entry => not released.has(entry))
  require every entry in before.line {
    if ruling.tie.subject == :title(entry.title) { not before.is_offer(entry) }
  }

  require every entry in released {
    ruling.releases(entry.title, entry.student)
      and before.good_offers_beside(released, entry) >= before.limit
  }

  claim after.follows_from(before)

  prove every entry in before.line {
    if ruling.tie.subject != :title(entry.title) {
      after.is_picked(entry) == before.is_picked(entry)
    }
  }

  prove every entry in after.line {
    if before.is_offer(entry) { after.is_offer(entry) }
  }

  prove is_step(before, after, released)
  prove every entry: Entry {
    if before.has_full_hand(entry) { after.has_full_hand(entry) }
  } by {
    hands_stay_full(before, after, released, entry)
  }

  prove every gone in released { after.has_full_hand(gone) } by {
    count_grows(
      before.line,
      offer => before.is_offer(offer) and offer.is_as_good_as(gone) and not released.has(offer),
      offer => before.is_offer(offer) and offer.is_as_good_as(gone),
    )
    hands_stay_full(before, after, released, gone)
  }
}

// A line that has anyone in it has someone at its front.
pub proof fn Board.has_leader(self, entry: Entry) {
  require @line.has(entry)
  claim any leader in @leaders() { leader.title == entry.title }
  decreases @line.count(other => @is_ahead(other, entry))

  if @line.first_where(other => @is_ahead(other, entry)) is some(better) {
    count_shrinks(
      @line,
      better,
      other => @is_ahead(other, better),
      other => @is_ahead(other, entry),
    )
    @has_leader(better)
  }
}

proof fn counts_good_offers(board: Board, entry: Entry) {
  claim board.offers().count(offer => offer.is_as_good_as(entry)) == board.good_offers(entry)
}

// When everyone at the front of a line has won, a full hand is a hand of awards.
pub proof fn Board.is_not_passed_over(self, entry: Entry) {
  require every leader in @leaders() { @winners().has(leader) }
  require @line.has(entry) or @has_full_hand(entry)
  claim @winners().any(winner => winner.title == entry.title and winner.standing >= entry.standing)
    or @winners().count(winner => winner.student == entry.student and winner.liking >= entry.liking)
      >= @limit

  if @line.has(entry) {
    @has_leader(entry)
  } else {
    count_grows(
      @line,
      offer => @is_offer(offer) and offer.is_preferred_to(entry),
      offer => @is_offer(offer) and offer.is_as_good_as(entry),
    )
    prove every offer in @offers() { @is_leader(offer) and @leaders().has(offer) }
    prove every offer in @offers() { has_room(@offers(), @limit, offer) }
    filter_all(@offers(), offer => has_room(@offers(), @limit, offer))
    counts_good_offers(self, entry)
    prove identical(@winners(), @offers())
    prove @good_offers(entry) >= @limit
    count_same(
      @offers(),
      offer => offer.is_as_good_as(entry),
      winner => winner.student == entry.student and winner.liking >= entry.liking,
    )
  }
}

// Once the clauses can do no more, a student's undecided titles are all level, and the titles that
// they've won are just those that they prefer.
proof fn undecided_are_level(board: Board, entry: Entry) {
  require board.is_settled(), board.line.has(entry), board.is_undecided(entry)
  claim every other in board.line {
    if other.student == entry.student and board.is_offer(other) {
      other.liking >= entry.liking and board.is_undecided(other) == (other.liking == entry.liking)
    }
  } by {
    ranks_beside(board, entry, other)
  }
}

proof fn ranks_beside(board: Board, entry: Entry, other: Entry) {
  require board.is_settled(), board.line.has(entry), board.is_undecided(entry)
  require board.line.has(other), other.student == entry.student, board.is_offer(other)
  claim other.liking >= entry.liking and board.is_undecided(other) == (other.liking == entry.liking)

  prove board.is_leader(entry) and board.is_leader(other)

  if other.liking < entry.liking {
    count_grows(
      board.line,
      offer => board.is_offer(offer) and offer.is_as_good_as(entry),
      offer => board.is_offer(offer) and offer.is_preferred_to(other),
    )
  } else if other.liking > entry.liking {
    count_grows(
      board.line,
      offer => board.is_offer(offer) and offer.is_as_good_as(other),
      offer => board.is_offer(offer) and offer.is_preferred_to(entry),
    )
  }
}

proof fn wins_the_better_offers(board: Board, entry: Entry) {
  require board.is_settled(), board.line.has(entry), board.is_undecided(entry)
  claim board.winners().count(winner => winner.student == entry.student)
    == board.better_offers(entry)

  undecided_are_level(board, entry)
  prove every offer in board.line {
    has_room(board.offers(), board.limit, offer) == (board.good_offers(offer) <= board.limit)
  } by {
    counts_good_offers(board, offer)
  }

  count_same(
    board.line,
    offer => board.is_offer(offer)
      and has_room(board.offers(), board.limit, offer)
      and offer.student == entry.student,
    offer => board.is_offer(offer) and offer.is_preferred_to(entry),
  )
}

pub proof fn Board.is_a_real_choice(self, tie: Tie) {
  require @is_settled(), are_distinct(@line), @is_open(tie)
  claim 0 < tie.seats < tie.options.size

  match tie.subject {
    :title(title) => if @line.first_where(entry => entry.title == title and @is_tied(entry))
        is some(entry) {
      if @line.first_where(
        other => other.title == title and other != entry and not @is_ahead(entry, other)
      ) is some(other) {
        prove @is_tied(other) and other.student != entry.student
        prove tie.options.has(entry.student) and tie.options.has(other.student)
      }
    }
    :student(student) => if @line.first_where(
      entry => entry.student == student and @is_undecided(entry)
    ) is some(entry) {
      wins_the_better_offers(self, entry)
      seats_are_too_few(self, tie, entry)
      prove @is_leader(entry)
    }
  }
}

proof fn seats_are_too_few(board: Board, tie: Tie, entry: Entry) {
  require board.is_settled(),
    are_distinct(board.line),
    board.is_open(tie),
    tie.subject == :student(entry.student)
  require board.line.has(entry), board.is_undecided(entry)
  claim board.limit < board.better_offers(entry) + tie.options.size

  undecided_are_level(board, entry)
  options = tie.options.keys()
  prove every offer in board.line {
    if is_level_offer(board, entry, offer) {
      tie.options.has(offer.title) and options.has(offer.title)
    }
  }

  counting.count_fits(
    board.line,
    offer => is_level_offer(board, entry, offer),
    offer => offer.title,
    options,
    _ => true,
    title => title,
  )
  counting.count_splits(
    board.line,
    offer => board.is_offer(offer) and offer.is_as_good_as(entry),
    offer => board.is_offer(offer) and offer.is_preferred_to(entry),
    offer => is_level_offer(board, entry, offer),
  )
}

spec fn is_level_offer(board: Board, entry: Entry, offer: Entry) -> Bool {
  board.is_offer(offer) and offer.student == entry.student and offer.liking == entry.liking
}

// The awards that a student has already won, and the titles that a ruling chooses, fill their hand.
proof fn ruling_leaves_a_full_hand(board: Board, ruling: Ruling, entry: Entry) {
  require board.is_settled(), board.is_open(ruling.tie)
  require board.line.has(entry), board.is_offer(entry), ruling.releases(entry.title, entry.student)
  claim board.line.count(
    offer => board.is_offer(offer)
      and not ruling.releases(offer.title, offer.student)
      and offer.is_as_good_as(entry)
  ) >= board.limit

  prove board.is_undecided(entry)

  undecided_are_level(board, entry)
  wins_the_better_offers(board, entry)
  prove every offer in board.line {
    if board.is_offer(offer) and offer.student == entry.student {
      ruling.tie.options.has(offer.title) == (offer.liking == entry.liking)
    }
  }

  chosen = ruling.chosen.keys()
  prove every title in chosen { ruling.chosen.has(title) and ruling.tie.options.has(title) }
  counting.count_fits(
    chosen,
    _ => true,
    title => title,
    board.line,
    offer => is_level_offer(board, entry, offer) and ruling.chosen.has(offer.title),
    offer => offer.title,
  )
  counting.count_splits(
    board.line,
    offer => board.is_offer(offer)
      and not ruling.releases(offer.title, offer.student)
      and offer.is_as_good_as(entry),
    offer => board.is_offer(offer) and offer.is_preferred_to(entry),
    offer => is_level_offer(board, entry, offer) and ruling.chosen.has(offer.title),
  )
}

pub proof fn Board.equal_ties_are_open(self, tie: Tie, same: Tie) {
  require @is_open(tie), tie == same
  claim @is_open(same)
}

proof fn finds_the_surplus(board: Board) {
  claim board.leaders()
      .filter(entry => board.offers().count(offer => offer.is_preferred_to(entry)) >= board.limit)
    == board.line.filter(
      entry => board.is_leader(entry) and board.better_offers(entry) >= board.limit
    )

  prove every entry in board.line {
    board.offers().count(offer => offer.is_preferred_to(entry)) == board.better_offers(entry)
  }

  counting.filter_twice(
    board.line,
    entry => board.is_leader(entry),
    entry => board.offers().count(offer => offer.is_preferred_to(entry)) >= board.limit,
    entry => board.is_leader(entry) and board.better_offers(entry) >= board.limit,
  )
}

spec fn kept_offers(board: Board, ruling: Ruling, entry: Entry) -> Int {
  board.offers()
    .filter(offer => not ruling.releases(offer.title, offer.student))
    .count(offer => offer.is_as_good_as(entry))
}

proof fn counts_kept_offers(board: Board, ruling: Ruling, released: [Entry], entry: Entry) {
  require every gone in released { ruling.releases(gone.title, gone.student) }
  claim kept_offers(board, ruling, entry) <= board.good_offers_beside(released, entry)
}

proof fn finds_the_released(board: Board, ruling: Ruling) {
  require board.is_settled(), board.is_open(ruling.tie)
  claim board.offers().filter(
    entry => ruling.releases(entry.title, entry.student)
      and kept_offers(board, ruling, entry) >= board.limit
  )
    == board.line.filter(
      entry => board.is_offer(entry) and ruling.releases(entry.title, entry.student)
    )

  prove every entry in board.line {
    if board.is_offer(entry) and ruling.releases(entry.title, entry.student) {
      kept_offers(board, ruling, entry) >= board.limit
    }
  } by {
    ruling_leaves_a_full_hand(board, ruling, entry)
  }

  counting.filter_twice(
    board.line,
    entry => board.is_offer(entry),
    entry => ruling.releases(entry.title, entry.student)
      and kept_offers(board, ruling, entry) >= board.limit,
    entry => board.is_offer(entry) and ruling.releases(entry.title, entry.student),
  )
}
