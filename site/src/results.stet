// A yearbook together with how its vote came out, in the terms that the page shows.
import ./english
import ./naming
import ./rules/awards { Awards }
import ./rules/board { Board, Entry, are_distinct, surplus_leaves_full_hands }
import ./rules/counting
import ./rules/doubts
import ./yearbook { Yearbook }

part proofs/results

// What became of a title. The numbers are students' ids.
pub type Fate =
  | won(Int)
  | won_for_now(Int)  // An open tie could still move it.
  | tied(Set<Int>)
  | undecided(Int)  // The committee has to choose between this and another of the student's titles.
  | empty

// Each time that a student gives up a title, or a place in a tie for one, is a handover.
pub type Results {
  pub readonly book: Yearbook,
  pub readonly awards: Awards,
  pub readonly handovers: List<Entry>,
  doubtful: List<Entry>,
}
  claim if @book.vote.has_distinct_ids() { are_distinct(@awards.entries) }

pub fn Results.new(book: Yearbook) -> Results {
  claim identical(result.book, book)
  claim identical(result.awards, awards.decide(book.vote, book.rules, book.rulings))

  claim result.doubtful == doubts.doubtful_winners(result.awards.board)

  // Everyone who has left a line is listed as a handover, and nobody else is.
  claim every entry: Entry {
    result.handovers.has(entry)
      == (result.awards.entries.has(entry) and not result.awards.board.line.has(entry))
  } by {
    left_by(result.awards, result.awards.rounds.size - 1, entry)
  }

  decided = awards.decide(book.vote, book.rules, book.rulings)
  handovers = decided.rounds.flat_map(round => round.released)
  Results { book, awards: decided, handovers, doubtful: doubts.doubtful_winners(decided.board) }
}

pub fn Results.student_name(self, id: Int) -> Str { @book.vote.student(id).name }

pub fn Results.listed_names(self, students: [Int]) -> Text {
  english.listed(naming.alphabetical(students.map(id => @student_name(id))))
}

pub fn Results.title_name(self, id: Int) -> Str { @book.vote.title(id).name }

pub fn Results.votes(self, title: Int, student: Int) -> Int {
  @book.vote.title(title).votes_for(student)
}

pub fn Results.fate(self, title: Int) -> Fate {
  // Each card says what the final board says, and each one that's waiting has its question.
  claim if @book.vote.has_distinct_ids() { is_fate_of(result, title, @awards) } by {
    leaders_tell_fate(@awards, title, @leaders(title, @last_round()))
  }

  // A card only goes without the "Could change" stamp if its winner isn't doubted.
  claim if result is :won(_) {
    every entry in @doubtful { entry.title != title }
  }

  if @awards.winner_of(title) is some(student) {
    return if @doubtful.any(entry => entry.title == title) {
      :won_for_now(student)
    } else {
      :won(student)
    }
  }

  match @leaders(title, @last_round()) {
    [] => :empty
    [student] => :undecided(student)
    students => :tied(Set.of(students))
  }
}

spec fn is_fate_of(fate: Fate, title: Int, decided: Awards) -> Bool {
  match fate {
    :won(student) | :won_for_now(student) => any winner in decided.winners {
      winner.title == title and winner.student == student
    }
    :tied(students) => any tie in decided.ties {
      tie.subject == :title(title) and every id: Int { tie.options.has(id) == students.has(id) }
    }
    :undecided(student) => any tie in decided.ties {
      tie.subject == :student(student) and tie.options.has(title)
    }
    :empty => every entry in decided.entries {
      if entry.title == title {
        not decided.board.line.has(entry) and decided.board.has_full_hand(entry)
      }
    }
  }
}

// Whoever has a title, is tied for it, or is waiting to hear whether they keep it.
pub fn Fate.students(self) -> List<Int> {
  match self {
    :won(student) | :won_for_now(student) | :undecided(student) => [student]
    :tied(students) => students.keys()
    :empty => []
  }
}

pub fn Fate.is_waiting(self) -> Bool { self is :tied(_) | :undecided(_) }

pub fn Results.last_round(self) -> Int { @awards.rounds.size - 1 }

// The students at the front of a title's line after a round.
pub fn Results.leaders(self, title: Int, round: Int) -> List<Int> {
  @awards.rounds[round].leaders.filter(entry => entry.title == title).map(entry => entry.student)
}

// The leaders who were alone at the front of their lines after a round.
pub fn Results.offers(self, round: Int) -> List<Entry> {
  claim if @book.vote.has_distinct_ids() { result == @awards.rounds[round].board.offers() } by {
    lone_leaders_are_offers(@awards.rounds[round].board)
  }

  leaders = @awards.rounds[round].leaders
  leaders.filter(leader => is_alone(leader, leaders))
}

fn is_alone(leader: Entry, leaders: [Entry]) -> Bool {
  leaders.count(other => other.title == leader.title) == 1
}

// The titles for whose sake the clauses made a student give one up in a round.
pub fn Results.kept_instead(self, round: Int, released: Entry) -> List<Entry> {
  // Each is a title that the student prefers and really keeps, and together they fill a hand.
  claim every kept in result {
    if @book.vote.has_distinct_ids() {
      kept.student == released.student
        and kept.liking > released.liking
        and @awards.rounds[round - 1].board.is_offer(kept)
        and @awards.rounds[round].board.line.has(kept)
    }
  }

  claim if @book.vote.has_distinct_ids()
      and @awards.rounds[round].ruling is none
      and @awards.rounds[round].released.has(released) {
    result.size >= @awards.board.limit
  } by {
    keeps_a_full_hand(@awards, round, released)
  }

  gone = @awards.rounds[round].released
  prove if round > 0 {
    @awards.rounds[round].comes_after(@awards.rounds[round - 1].board)
  }

  // A tie can have hundreds of leaders, so only the student's own are looked at closely.
  leaders = @awards.rounds[round - 1].leaders
  spec before = @awards.rounds[round - 1].board
  prove if @book.vote.has_distinct_ids() {
    leaders.filter(leader => is_alone(leader, leaders)) == before.offers()
  } by {
    stays_distinct(@awards, round - 1)
    lone_leaders_are_offers(before)
  }

  proof counting.filter_twice(
    leaders,
    leader => is_alone(leader, leaders),
    offer => offer.is_preferred_to(released) and not gone.has(offer),
    offer => offer.is_preferred_to(released) and is_alone(offer, leaders) and not gone.has(offer),
  )
  leaders.filter(
    offer => offer.is_preferred_to(released) and is_alone(offer, leaders) and not gone.has(offer)
  )
}

// The line under a title's portrait.
pub fn Results.caption(self, title: Int) -> Text {
  students = @fate(title).students()
  givers = @handovers.filter(entry => entry.title == title)
  student = students.first() else {
    return if givers.is_empty() { "Nobody qualifies" } else { "Nobody else qualifies" }
  }

  votes = english.votes(@votes(title, student))
  if students.size > 1 { return "{votes} each" }
  if givers.is_empty() { return votes }
  if givers.size > 2 { return "{votes}, after {givers.size} handovers" }
  "{votes}, passed on by {english.listed(givers.map(entry => @student_name(entry.student)))}"
}

// The names of whoever has a title or is waiting on it, which is blank for an empty one.
pub fn Results.holders(self, title: Int) -> Text { @listed_names(@fate(title).students()) }

// The titles that are in other hands than they were. One that has only become final hasn't moved.
pub fn Results.moved_since(self, before: Results) -> List<Int> {
  @book.vote.titles
    .map(title => title.id)
    .filter(
      id => @awards.winner_of(id) != before.awards.winner_of(id)
        or Set.of(@fate(id).students()) != Set.of(before.fate(id).students())
    )
}

// "8 of 10 titles awarded, 1 waiting on a ruling and 1 left empty"
pub fn Results.summary(self) -> Text {
  (titles, won) = (@book.vote.titles, @awards.winners.size)
  empty = titles.count(title => @fate(title.id) is :empty)
  waiting = titles.count(title => @fate(title.id).is_waiting())
  var parts: List<Text> = ["{won} of {titles.size.with_noun("title", "titles")} awarded"]
  if waiting > 0 { parts.push("{waiting} waiting on a ruling") }
  if empty > 0 { parts.push("{empty} left empty") }
  english.listed(parts)
}
