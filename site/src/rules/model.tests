// Compares `decide` with a slow, plain count of the same vote, in small classes that are full of
// ties. The model shares no code with it, and breaks every tie by drawing lots.
import random
import ./awards { Awards, decide }
import ./board { Entry }
import ./clauses { Eligibility, Keep, Limit, Minimum, Rulebook, Scope, Tiebreak }
import ./doubts
import ./ruling { Ruling, Tie }
import ./vote { Stray, Student, Title, Vote, Votes }

const size = 5

pub fn random_vote(edit rng: random.Rng) -> Vote {
  var vote = Vote {}
  for id in 0..size {
    groups: List<Text> = if rng.below(2) == 0 { ["Band"] } else { [] }
    vote.students.push(Student { id, name: "Student {id}", groups, wish: rng.below(size) })
    var tally = Map<Int, Votes>()
    for student in 0..size { tally[student] = rng.below(8 - student) }
    removed = List<Votes>.filled_by(rng.below(3), _ => rng.below(6))
    var strays = Map<Text, Stray>()
    strays["zed"] = Stray { spelling: "Zed", votes: rng.below(3) }
    strays["idk"] = Stray { spelling: "idk", votes: rng.below(3), recipient: :nobody }
    vote.titles.push(Title { id, name: "Title {id}", tally, removed, strays })
  }

  vote
}

pub fn random_rules(edit rng: random.Rng) -> Rulebook {
  var keeps: List<Keep> = [
    :most_votes, :biggest_share, :biggest_lead, :own_wish, :last_in_line, :named(2),
  ]
  var tiebreaks: List<Tiebreak> = [:most_votes_overall, :fewest_chances, :in_group("Band")]
  rng.shuffle(edit keeps)
  rng.shuffle(edit tiebreaks)
  Rulebook {
    eligibility: [
      Eligibility { scope: :title(rng.below(2 * size)), access: :only, who: :group("Band") },
    ],
    minimums: [
      Minimum { scope: :every_title, amount: rng.below(3), unit: :votes },
      Minimum { scope: :title(rng.below(size)), amount: rng.below(40), unit: :percent },
    ],
    limit: 1 + rng.below(2),
    keeps: keeps[..rng.below(4)],
    tiebreaks: tiebreaks[..rng.below(3)],
  }
}

type Model { vote: Vote, rules: Rulebook, lots: List<F64> }

fn Model.votes(self, title: Int, student: Int) -> Int { @vote.titles[title].tally[student] }

fn Model.cast(self, title: Int) -> Int {
  (@vote.titles[title].tally.values() + @vote.titles[title].removed).sum()
    + @vote.titles[title].strays["zed"].votes
    + @vote.titles[title].strays["idk"].votes
}

fn Model.is_in_band(self, student: Int) -> Bool { @vote.students[student].groups == ["Band"] }

fn Model.qualifies(self, title: Int, student: Int) -> Bool {
  votes = @votes(title, student)
  [flat, share] = @rules.minimums else panic("there are two minimums")
  if @rules.eligibility[0].scope == :title(title) and not @is_in_band(student) { return false }
  if share.scope == :title(title) and votes * 100 < share.amount * @cast(title) { return false }
  votes >= max(1, flat.amount)
}

fn Model.rank(self, title: Int, student: Int) -> List<F64> {
  everyone = List.filled_by(size, id => id)
  scores = @rules.tiebreaks.map(clause => match clause {
    :most_votes_overall => F64(everyone.sum(each => @votes(each, student)))
    :fewest_chances => F64(everyone.count(each => not @qualifies(each, student)))
    :in_group(_) => if @is_in_band(student) { 1.0 } else { 0.0 }
  })

  [F64(@votes(title, student))] + scores
}

fn Model.standing(self, title: Int, student: Int) -> List<F64> {
  @rank(title, student) + [@lots[title * size + student]]
}

fn Model.liking(self, title: Int, student: Int) -> List<F64> {
  votes = @votes(title, student)
  var next = 0
  for other in 0..size {
    is_ahead = is_higher(@rank(title, other), @rank(title, student))
    if other != student and @qualifies(title, other) and not is_ahead {
      next = max(next, @votes(title, other))
    }
  }

  scores = @rules.keeps.map(clause => match clause {
    :most_votes => F64(votes)
    :biggest_share => F64(votes) / F64(@cast(title))
    :biggest_lead => F64(votes - next)
    :own_wish => if @vote.students[student].wish == title { 1.0 } else { 0.0 }
    :last_in_line => if next == 0 { 1.0 } else { 0.0 }
    :named(named) => if named == title { 1.0 } else { 0.0 }
  })

  scores + [@lots[(size + title) * size + student]]
}

fn is_higher(scores: [F64], others: [F64]) -> Bool {
  for at, score in scores {
    if score != others[at] { return score > others[at] }
  }

  false
}

// Hands out one title at a time, and takes back a student's worst whenever they have too many.
fn Model.winners(self) -> List<Int?> {
  var holders = List<Int?>.filled(size, none), asked = Set<(Int, Int)>()
  var waiting = List.filled_by(size, title => title)
  while waiting.pop() is some(title) {
    var best: Int? = none
    for student in 0..size {
      if not @qualifies(title, student) or asked.has((title, student)) { continue }
      if is_higher(@standing(title, student), @standing(title, best else student)) or best is none {
        best = student
      }
    }

    student = best else continue
    asked.add((title, student))
    holders[title] = student
    if holders.count(holder => holder == student) <= @rules.limit { continue }
    var worst = title
    for other, holder in holders {
      if holder == student and is_higher(@liking(worst, student), @liking(other, student)) {
        worst = other
      }
    }

    holders[worst] = none
    waiting.push(worst)
  }

  holders
}

fn winners_of(awards: Awards) -> List<Int?> {
  List.filled_by(size, title => awards.winner_of(title))
}

test "whatever is called final comes out the same, however the lots fall" (seed: u64) {
  var rng = random.new(seed)
  (vote, rules) = (random_vote(edit rng), random_rules(edit rng))
  awards = decide(vote, rules, [])
  doubtful = doubts.doubtful_winners(awards.board)
  for _ in 0..6 {
    drawn = Model { vote, rules, lots: List.filled_by(2 * size * size, _ => rng.float()) }.winners()
    if awards.ties.is_empty() { expect drawn == winners_of(awards) and doubtful.is_empty() }
    for winner in awards.winners {
      expect doubtful.has(winner) or drawn[winner.title] == winner.student
    }
  }
}

test "renaming and reordering the class and the titles changes nothing" (seed: u64) {
  var rng = random.new(seed)
  (vote, rules) = (random_vote(edit rng), random_rules(edit rng))
  var shuffled = copy vote
  rng.shuffle(edit shuffled.students)
  rng.shuffle(edit shuffled.titles)
  for edit student in shuffled.students { student.name = "{rng.below(100)}" }
  for edit title in shuffled.titles {
    title.name = "{rng.below(100)}"
    title.tally = Map.of(shuffled.students, student => (student.id, title.tally[student.id]))
  }

  (before, after) = (decide(vote, rules, []), decide(shuffled, rules, []))
  expect winners_of(before) == winners_of(after)
  expect before.rounds.size == after.rounds.size
  expect before.ties.size == after.ties.size and before.ties.all(tie => after.ties.has(tie))
}

test "swapping the ids of two students only swaps their awards" (seed: u64) {
  var rng = random.new(seed)
  (vote, rules) = (random_vote(edit rng), random_rules(edit rng))
  var mirrored = copy vote
  for edit student in mirrored.students { student.id = size - 1 - student.id }
  for edit title in mirrored.titles {
    title.tally = Map.of(vote.students, student => (size - 1 - student.id, title.tally[student.id]))
  }

  expected = winners_of(decide(vote, rules, [])).map(winner => winner.map(id => size - 1 - id))
  expect winners_of(decide(mirrored, rules, [])) == expected
}

// The new id of each student and each title, by its old one.
type Renumbering { students: List<Int>, titles: List<Int> }

fn Renumbering.vote(self, take vote: Vote) -> Vote {
  for edit student in vote.students {
    student.id = @students[student.id]
    student.wish = student.wish.map(id => @titles[id])
  }

  for edit title in vote.titles {
    title.id = @titles[title.id]
    title.tally = Map.of(title.tally.keys(), id => (@students[id], title.tally[id]))
  }

  vote
}

fn Renumbering.scope(self, scope: Scope) -> Scope {
  if scope is :title(id) { :title(@titles[id]) } else { scope }
}

fn Renumbering.rules(self, take rules: Rulebook) -> Rulebook {
  for edit clause in rules.eligibility { clause.scope = @scope(clause.scope) }
  for edit clause in rules.minimums { clause.scope = @scope(clause.scope) }
  rules.keeps =
    rules.keeps.map(clause => if clause is :named(id) { :named(@titles[id]) } else { clause })
  rules
}

fn Renumbering.entries(self, entries: [Entry]) -> Set<Entry> {
  Set.of(entries.map(entry => Entry {
    ..entry,
    title: @titles[entry.title],
    student: @students[entry.student],
  }))
}

fn Renumbering.options(self, tie: Tie, ids: Set<Int>) -> Set<Int> {
  Set.of(ids.map(id => if tie.subject is :title(_) { @students[id] } else { @titles[id] }))
}

fn Renumbering.tie(self, tie: Tie) -> Tie {
  Tie {
    subject: match tie.subject {
      :title(id) => :title(@titles[id])
      :student(id) => :student(@students[id])
    },
    options: @options(tie, tie.options),
    seats: tie.seats,
  }
}

fn Renumbering.ruling(self, made: Ruling, renumbered: Vote) -> Ruling {
  Ruling(@tie(made.tie), @options(made.tie, made.chosen), renumbered)
}

pub fn random_ruling(edit rng: random.Rng, ties: [Tie], vote: Vote) -> Ruling {
  tie = ties[rng.below(ties.size)]
  var options = tie.options.keys()
  rng.shuffle(edit options)
  Ruling(tie, Set.of(options[..tie.seats]), vote)
}

test "new ids and a new order, for students and titles, change no score, round or tie" (seed: u64) {
  var rng = random.new(seed)
  (vote, rules) = (random_vote(edit rng), random_rules(edit rng))
  var ids = List.filled_by(3 * size, id => id)
  rng.shuffle(edit ids)
  new = Renumbering { students: ids[..size], titles: ids[size..] }
  var other = new.vote(vote), rulings = List<Ruling>()
  rng.shuffle(edit other.students)
  rng.shuffle(edit other.titles)
  loop {
    before = decide(vote, rules, rulings)
    after = decide(other, new.rules(rules), rulings.map(made => new.ruling(made, other)))
    expect Set.of(after.entries) == new.entries(before.entries)
    expect Set.of(after.winners) == new.entries(before.winners)
    expect after.rounds.map(round => (Set.of(round.released), Set.of(round.leaders)))
      == before.rounds.map(round => (new.entries(round.released), new.entries(round.leaders)))
    expect after.ties.size == before.ties.size
    expect before.ties.all(tie => after.ties.has(new.tie(tie)))
    if before.ties.is_empty() { break }
    rulings.push(random_ruling(edit rng, before.ties, vote))
  }
}

test "every ruling is followed, moves nothing final, and brings the end nearer" (seed: u64) {
  var rng = random.new(seed)
  (vote, rules) = (random_vote(edit rng), random_rules(edit rng))
  var rulings = List<Ruling>(), awards = decide(vote, rules, [])
  while not awards.ties.is_empty() {
    tie = awards.ties[rng.below(awards.ties.size)]
    expect 0 < tie.seats < tie.options.size and rulings.size < 2 * size * size
    var options = tie.options.keys()
    rng.shuffle(edit options)
    rulings.push(Ruling(tie, Set.of(options[..tie.seats]), vote))
    doubtful = doubts.doubtful_winners(awards.board)
    next = decide(vote, rules, rulings)
    expect next.board.rulings == rulings and not next.ties.has(tie)
    expect awards.winners.all(winner => doubtful.has(winner) or next.winners.has(winner))
    awards = next
  }
}

test "a recount sets aside just the rulings whose own counts it changes" (seed: u64) {
  var rng = random.new(seed)
  (vote, rules) = (random_vote(edit rng), random_rules(edit rng))
  ties = decide(vote, rules, []).ties
  if ties.is_empty() { return }
  made = random_ruling(edit rng, ties, vote)

  // Raising all of a title's counts together leaves its students level.
  var recounted = copy vote
  (title, student) = (rng.below(size), rng.below(2 * size))
  raised = if student < size { [student][..] } else { List.filled_by(size, id => id) }
  for id in raised { recounted.titles[title].tally[id] += 1 }
  is_touched = match made.tie.subject {
    :title(id) => id == title and raised.any(each => made.tie.options.has(each))
    :student(id) => raised.has(id) and made.tie.options.has(title)
  }

  (unruled, ruled) = (decide(recounted, rules, []), decide(recounted, rules, [made]))
  expect ruled.board.rulings.has(made) == (unruled.ties.has(made.tie) and not is_touched)
  if is_touched {
    expect ruled.ties == unruled.ties and ruled.winners == unruled.winners
  }
}
