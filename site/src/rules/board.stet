// Who is still in line for each title, and what follows from that.
//
// No name reaches this file, and nothing here depends on the order of a list. Two entries are told
// apart only by their scores, or by a ruling of the committee's.
import ./clauses { Limit }
import ./ruling { Ruling, Tie }

// A number for each clause, in the order that the clauses are tried. The higher score is better.
pub type Score = List<Int>

// One student who qualifies for one title. `standing` ranks the students within a title, and
// `liking` ranks the titles that a student could keep.
pub data Entry { title: Int, student: Int, standing: Score, liking: Score }

// `line` has the entries that haven't been given up, and `rulings` those that have been followed.
pub data Board { limit: Limit, line: List<Entry>, rulings: List<Ruling> = [] }

pub fn Board.is_picked(self, entry: Entry) -> Bool {
  @rulings.any(ruling => ruling.picks(entry.title, entry.student))
}

pub fn Board.is_ahead(self, entry: Entry, other: Entry) -> Bool {
  if entry.title != other.title { return false }
  if entry.standing != other.standing { return entry.standing > other.standing }
  @is_picked(entry) and not @is_picked(other)
}

// A leader is at the front of a title's line, alone or in a tie.
pub fn Board.is_leader(self, entry: Entry) -> Bool {
  not @line.any(other => @is_ahead(other, entry))
}

// A title is only offered to a student who is alone at the front of its line.
pub fn Board.is_offer(self, entry: Entry) -> Bool {
  @line.all(
    other => other.title != entry.title or other.student == entry.student or @is_ahead(entry, other)
  )
}

pub fn Board.leaders(self) -> List<Entry> { @line.filter(entry => @is_leader(entry)) }

pub fn Board.offers(self) -> List<Entry> { @line.filter(entry => @is_offer(entry)) }

pub fn Entry.is_preferred_to(self, other: Entry) -> Bool {
  @student == other.student and @liking > other.liking
}

pub fn Entry.is_as_good_as(self, other: Entry) -> Bool {
  @student == other.student and @liking >= other.liking
}

// The titles that have to be given up now, because the student has a full hand of better ones. A
// student steps out of a tie for the same reason, which spares the committee a pointless ruling.
pub fn Board.surplus(self) -> List<Entry> {
  offers = @offers()
  @leaders().filter(entry => offers.count(offer => offer.is_preferred_to(entry)) >= @limit)
}

// An offer is won if there's room for it beside all of the student's offers that are as good.
pub fn Board.winners(self) -> List<Entry> {
  offers = @offers()
  offers.filter(entry => offers.count(offer => offer.is_as_good_as(entry)) <= @limit)
}

pub fn Board.without(self, released: [Entry]) -> Board {
  Board { ..self, line: @line.filter(entry => not released.has(entry)) }
}

// The questions that only the committee can answer, once there's no surplus left to pass down.
pub fn Board.ties(self) -> List<Tie> {
  (leaders, offers, winners) = (@leaders(), @offers(), @winners())
  level = leaders.filter(entry => not @is_offer(entry))
  undecided = offers.filter(entry => not winners.has(entry))
  titles = Set.of(level.map(entry => entry.title)).into_list()
  students = Set.of(undecided.map(entry => entry.student)).into_list()
  titles.map(title => tie_for_title(title, level))
    + students.map(student => tie_for_student(student, undecided, @seats_left(student, winners)))
}

fn Board.seats_left(self, student: Int, winners: [Entry]) -> Int {
  @limit - winners.count(winner => winner.student == student)
}

fn tie_for_title(title: Int, level: [Entry]) -> Tie {
  students = level.filter(entry => entry.title == title).map(entry => entry.student)
  Tie { subject: :title(title), options: Set.of(students), seats: 1 }
}

fn tie_for_student(student: Int, undecided: [Entry], seats: Int) -> Tie {
  titles = undecided.filter(entry => entry.student == student).map(entry => entry.title)
  Tie { subject: :student(student), options: Set.of(titles), seats }
}

// The titles that a ruling takes from a student, who has to be left with a full hand.
pub fn Board.released_by(self, ruling: Ruling) -> List<Entry> {
  offers = @offers()
  kept = offers.filter(offer => not ruling.releases(offer.title, offer.student))
  offers.filter(
    entry => ruling.releases(entry.title, entry.student)
      and kept.count(offer => offer.is_as_good_as(entry)) >= @limit
  )
}
