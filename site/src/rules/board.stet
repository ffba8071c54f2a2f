// Who is still in line for each title, and what follows from that.
//
// No name reaches this file, and nothing here depends on the order of a list. Two entries are told
// apart only by their scores, or by a ruling of the committee's. A student has a "full hand" when
// they're offered as many titles as the limit allows.
import ./clauses { Limit }
import ./counting { count_grows, count_shrinks }
import ./ruling { Ruling, Tie }

part proofs/board

// A number for each clause, in the order that the clauses are tried. The higher score is better.
pub type Score = List<Int>

// One student who qualifies for one title. `standing` ranks the students within a title, and
// `liking` ranks the titles that a student could keep.
pub data Entry { title: Int, student: Int, standing: Score, liking: Score }

// Nobody stands in a title's line twice.
pub spec fn are_distinct(entries: [Entry]) -> Bool {
  entries.all_distinct(entry => (entry.title, entry.student))
}

// `line` has the entries that haven't been given up, and `rulings` those that have been followed.
pub data Board { limit: Limit, line: List<Entry>, rulings: List<Ruling> = [] }

pub fn Board.is_picked(self, entry: Entry) -> Bool {
  @rulings.any(ruling => ruling.picks(entry.title, entry.student))
}

pub fn Board.is_ahead(self, entry: Entry, other: Entry) -> Bool {
  if entry.title != other.title { return false }
  if entry.standing != other.standing { return entry.standing > other.standing }
  @is_picked(entry) and not @is_picked(other)
}

// A leader is at the front of a title's line, alone or in a tie.
pub fn Board.is_leader(self, entry: Entry) -> Bool {
  not @line.any(other => @is_ahead(other, entry))
}

// A title is only offered to a student who is alone at the front of its line.
pub fn Board.is_offer(self, entry: Entry) -> Bool {
  @line.all(other => other.title != entry.title or other == entry or @is_ahead(entry, other))
}

pub spec fn Board.leaders(self) -> [Entry] { @line.filter(entry => @is_leader(entry)) }

pub spec fn Board.offers(self) -> [Entry] { @line.filter(entry => @is_offer(entry)) }

// One leader of each title. Whoever isn't behind that one isn't behind anyone, so it makes no
// difference which it is, and a long line needn't be searched again for each of its entries.
fn Board.fronts(self) -> Map<Int, Entry> {
  claim terminates
  claim every title, front in result { front.title == title and @line.has(front) }
  claim every entry in @line {
    result.get(entry.title) is some(front) and not @is_ahead(entry, front)
  }

  var fronts = Map<Int, Entry>()
  for entry in @line {
    if fronts.get(entry.title) is not some(front) or @is_ahead(entry, front) {
      fronts[entry.title] = entry
    }
  }

  fronts
}

pub fn Board.leaders_among(self, entries: [Entry]) -> List<Entry> {
  claim identical(result, entries.filter(entry => @is_leader(entry)))

  fronts = @fronts()
  prove every entry in entries { @is_leader(entry) == @keeps_up(entry, fronts) }
  entries.filter(entry => @keeps_up(entry, fronts))
}

fn Board.keeps_up(self, entry: Entry, fronts: Map<Int, Entry>) -> Bool {
  fronts.get(entry.title) is not some(front) or not @is_ahead(front, entry)
}

pub fn Board.find_leaders(self) -> List<Entry> {
  claim identical(result, @leaders())

  @leaders_among(@line)
}

pub fn Board.find_offers(self) -> List<Entry> {
  claim identical(result, @offers())

  (fronts, leaders) = (@fronts(), @find_leaders())
  tied = Set.of(leaders.filter(leader => fronts.get(leader.title) != leader).map(it => it.title))
  prove every entry in @line {
    @is_offer(entry) == (@is_leader(entry) and not tied.has(entry.title))
  } by {
    if fronts.get(entry.title) is some(front) {
      prove @is_leader(front)
      if @is_offer(entry) {
        prove entry == front
        prove every leader in leaders { leader.title != entry.title or leader == front }
      } else if @is_leader(entry)
          and @line.first_where(
            other => other.title == entry.title and other != entry and not @is_ahead(entry, other)
          ) is some(rival) {
        prove @is_leader(rival)
        prove leaders.has(rival) and leaders.has(entry)
        prove tied.has(entry.title)
      }
    }
  }

  proof counting.filter_twice(
    @line,
    entry => @is_leader(entry),
    leader => not tied.has(leader.title),
    entry => @is_offer(entry),
  )
  leaders.filter(leader => not tied.has(leader.title))
}

pub fn Entry.is_preferred_to(self, other: Entry) -> Bool {
  @student == other.student and @liking > other.liking
}

pub fn Entry.is_as_good_as(self, other: Entry) -> Bool {
  @student == other.student and @liking >= other.liking
}

// The titles that have to be given up now, because the student has a full hand of better ones. A
// student steps out of a tie for the same reason, which spares the committee a pointless ruling.
pub fn Board.surplus(self) -> List<Entry> {
  claim result == @line.filter(entry => @is_leader(entry) and @better_offers(entry) >= @limit) by {
    finds_the_surplus(self)
  }

  offers = @find_offers()
  @find_leaders().filter(entry => offers.count(offer => offer.is_preferred_to(entry)) >= @limit)
}

// An offer is won if there's room for it beside all of the student's offers that are as good.
pub spec fn Board.winners(self) -> [Entry] {
  claim every student: Int { result.count(winner => winner.student == student) <= @limit } by {
    winners_fit(@offers(), @limit, student)
  }

  claim every winner in result { @line.has(winner) and @is_offer(winner) }
  claim every entry in @line {
    result.has(entry) == (@is_offer(entry) and @good_offers(entry) <= @limit)
  }

  offers = @offers()
  prove every entry in @line {
    has_room(offers, @limit, entry) == (@good_offers(entry) <= @limit)
  } by {
    counts_good_offers(self, entry)
  }

  offers.filter(entry => has_room(offers, @limit, entry))
}

pub fn Board.find_winners(self) -> List<Entry> {
  claim identical(result, @winners())

  offers = @find_offers()
  offers.filter(entry => has_room(offers, @limit, entry))
}

fn has_room(offers: [Entry], limit: Limit, entry: Entry) -> Bool {
  offers.count(offer => offer.is_as_good_as(entry)) <= limit
}

pub fn Board.after_passing(self, surplus: [Entry]) -> Board {
  proved require not surplus.is_empty()
  proved require every entry in surplus { @line.has(entry) and @better_offers(entry) >= @limit }
  claim result.follows_from(self)
    and identical(result.rulings, @rulings)
    and result.line.size < @line.size
  claim result.line == @line.filter(entry => not surplus.has(entry))

  next = Board { ..copy self, line: @line.filter(entry => not surplus.has(entry)) }
  proof passing_is_fair(self, next, surplus)
  proof count_shrinks(@line, surplus[0], entry => not surplus.has(entry), _ => true)
  next
}

pub fn Board.after_ruling(self, ruling: Ruling, released: [Entry]) -> Board {
  proved require @is_open(ruling.tie)
  proved require every entry in released {
    ruling.releases(entry.title, entry.student) and @good_offers_beside(released, entry) >= @limit
  }

  claim result.follows_from(self) and identical(result.rulings, @rulings + [ruling])
  claim result.line == @line.filter(entry => not released.has(entry))

  line = @line.filter(entry => not released.has(entry))
  next = Board { limit: @limit, line, rulings: copy @rulings + [ruling] }

  proof ruling_is_fair(self, next, ruling, released)
  next
}

// The questions that only the committee can answer, once there's no surplus left to pass down.
pub fn Board.ties(self) -> List<Tie> {
  claim result.is_empty() == every leader in @leaders() { @winners().has(leader) }
  claim @has_questions(result)

  (offers, winners) = (@find_offers(), @find_winners())
  waiting = @find_leaders().filter(leader => not winners.has(leader))
  level = waiting.filter(leader => not offers.has(leader))
  undecided = waiting.filter(leader => offers.has(leader))
  prove every entry in @line {
    if @is_offer(entry) { @is_leader(entry) }
  }

  @ties_for_titles(level) + @ties_for_students(undecided, winners)
}

fn Board.ties_for_titles(self, level: [Entry]) -> List<Tie> {
  proved require every entry in level { @line.has(entry) and @is_tied(entry) }
  proved require every entry in @line {
    if @is_tied(entry) { level.has(entry) }
  }

  claim result.is_empty() == level.is_empty() and result.all_distinct(tie => tie.subject)
  claim every tie in result { tie.subject is :title(_) and @is_open(tie) }
  claim every entry in level {
    any tie in result { tie.subject == :title(entry.title) }
  }

  titles = Set.of(level.map(entry => entry.title)).into_list()
  titles.map(title => tie_for_title(title, level))
}

fn Board.ties_for_students(self, undecided: [Entry], winners: [Entry]) -> List<Tie> {
  proved require winners == @winners()
  proved require every entry in undecided { @line.has(entry) and @is_undecided(entry) }
  proved require every entry in @line {
    if @is_undecided(entry) { undecided.has(entry) }
  }

  claim result.is_empty() == undecided.is_empty() and result.all_distinct(tie => tie.subject)
  claim every tie in result { tie.subject is :student(_) and @is_open(tie) }
  claim every entry in undecided {
    any tie in result { tie.subject == :student(entry.student) }
  }

  students = Set.of(undecided.map(entry => entry.student)).into_list()
  prove every student in students {
    any entry in undecided { entry.student == student }
  }

  prove every entry in undecided { students.has(entry.student) }
  students.map(student => tie_for_student(student, undecided, @seats_left(student, winners)))
}

fn Board.seats_left(self, student: Int, winners: [Entry]) -> Int {
  @limit - winners.count(winner => winner.student == student)
}

fn tie_for_title(title: Int, level: [Entry]) -> Tie {
  claim result.subject == :title(title) and result.seats == 1
  claim every student: Int {
    result.options.has(student)
      == any entry in level { entry.title == title and entry.student == student }
  }

  students = level.filter(entry => entry.title == title).map(entry => entry.student)
  Tie { subject: :title(title), options: Set.of(students), seats: 1 }
}

fn tie_for_student(student: Int, undecided: [Entry], seats: Int) -> Tie {
  claim result.subject == :student(student) and result.seats == seats
  claim every title: Int {
    result.options.has(title)
      == any entry in undecided { entry.title == title and entry.student == student }
  }

  titles = undecided.filter(entry => entry.student == student).map(entry => entry.title)
  Tie { subject: :student(student), options: Set.of(titles), seats }
}

// The titles that a ruling takes from a student, who has to be left with a full hand.
pub fn Board.released_by(self, ruling: Ruling) -> List<Entry> {
  claim every entry in result {
    ruling.releases(entry.title, entry.student) and @good_offers_beside(result, entry) >= @limit
  } by {
    counts_kept_offers(self, ruling, result, entry)
  }

  // A ruling on an open tie always does leave one, so it's followed in full.
  claim if @is_settled() and @is_open(ruling.tie) {
    result
      == @line.filter(entry => @is_offer(entry) and ruling.releases(entry.title, entry.student))
  } by {
    finds_the_released(self, ruling)
  }

  offers = @find_offers()
  kept = offers.filter(offer => not ruling.releases(offer.title, offer.student))
  offers.filter(
    entry => ruling.releases(entry.title, entry.student)
      and kept.count(offer => offer.is_as_good_as(entry)) >= @limit
  )
}

// The student is at the front of the title's line, but not alone.
pub spec fn Board.is_tied(self, entry: Entry) -> Bool { @is_leader(entry) and not @is_offer(entry) }

// The student is offered the title, but hasn't room for it and all that they like as much.
pub spec fn Board.is_undecided(self, entry: Entry) -> Bool {
  @is_offer(entry) and @good_offers(entry) > @limit
}

// This exact tie stands on the board, with nobody left out of it and nobody added.
pub spec fn Board.is_open(self, tie: Tie) -> Bool {
  match tie.subject {
    :title(title) => tie.seats == 1
      and (any entry in @line { entry.title == title and @is_tied(entry) })
      and every student: Int {
        tie.options.has(student) == any entry in @line {
          entry.title == title and entry.student == student and @is_tied(entry)
        }
      }
    :student(student) => tie.seats == @limit - @winners().count(winner => winner.student == student)
      and (any entry in @line { entry.student == student and @is_undecided(entry) })
      and every title: Int {
        tie.options.has(title) == any entry in @line {
          entry.title == title and entry.student == student and @is_undecided(entry)
        }
      }
  }
}

// Each of the ties is open, and there's one for each title and each student that's waiting.
pub spec fn Board.has_questions(self, ties: [Tie]) -> Bool {
  ties.all_distinct(tie => tie.subject)
    and every tie in ties { @is_open(tie) }
    and every entry in @line {
      if @is_tied(entry) {
        any tie in ties { tie.subject == :title(entry.title) }
      }
    }
    and every entry in @line {
      if @is_undecided(entry) {
        any tie in ties { tie.subject == :student(entry.student) }
      }
    }
}

// A ruling that has been followed stays followed. Whoever it picked has the title to themselves for
// as long as they want it, and was picked from among all who are level with them. A title that it
// took away stays away.
pub spec fn Board.obeys(self, ruling: Ruling) -> Bool {
  0 < ruling.tie.seats < ruling.tie.options.size
    and every entry in @line { not ruling.releases(entry.title, entry.student) }
    and every entry in @line {
      if ruling.picks(entry.title, entry.student) { @is_offer(entry) }
    }
    and every entry in @line {
      every rival in @line {
        if ruling.picks(entry.title, entry.student)
            and rival.title == entry.title
            and rival.standing == entry.standing {
          ruling.tie.options.has(rival.student)
        }
      }
    }
}

pub spec fn Board.obeys_all(self) -> Bool {
  every ruling in @rulings { @obeys(ruling) }
}

// Nobody leads a title that the clauses would have them give up.
pub spec fn Board.is_settled(self) -> Bool {
  every entry in @line {
    if @is_leader(entry) { @better_offers(entry) < @limit }
  }
}

// How many of the titles that a student is offered they would keep ahead of this entry's.
pub spec fn Board.better_offers(self, entry: Entry) -> Int {
  @line.count(
    offer => @is_offer(offer) and offer.student == entry.student and offer.liking > entry.liking
  )
}

// The same, but counting titles that the clauses can't tell from this entry's as well.
pub spec fn Board.good_offers(self, entry: Entry) -> Int {
  @line.count(
    offer => @is_offer(offer) and offer.student == entry.student and offer.liking >= entry.liking
  )
}

// The same again, leaving out the entries that are about to be released.
pub spec fn Board.good_offers_beside(self, released: [Entry], entry: Entry) -> Int {
  @line.count(offer => @is_offer(offer) and offer.is_as_good_as(entry) and not released.has(offer))
}

// The only reason for which a student may lose their place in a line: they have a full hand of
// titles that the clauses prefer, or of titles as good, among which the committee has chosen.
pub spec fn Board.has_full_hand(self, entry: Entry) -> Bool {
  @better_offers(entry) >= @limit
    or (@good_offers(entry) >= @limit
      and any ruling in @rulings { ruling.releases(entry.title, entry.student) })
}

// Nobody has joined a line, no offer has been taken back, whoever left a line had a full hand, and
// every full hand is still full.
pub spec fn Board.follows_from(self, before: Board) -> Bool {
  @limit == before.limit
    and every entry in @line { before.line.has(entry) }
    and (are_distinct(@line) or not are_distinct(before.line))
    and every entry in @line {
      if before.is_offer(entry) { @is_offer(entry) }
    }
    and every entry in before.line { @line.has(entry) or @has_full_hand(entry) }
    and every entry: Entry {
      if before.has_full_hand(entry) { @has_full_hand(entry) }
    }
}
