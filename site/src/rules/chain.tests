import ./ruling { Subject, Tie }

const ana = 1
const ben = 2
const cy = 3
const funny = 11
const dressed = 12
const travel = 13

// In these tests, a student keeps the title in which they had the most votes.
fn entries_of(votes: [(Int, Int, Int)]) -> List<Entry> {
  votes.map(((title, student, count)) => Entry {
    title,
    student,
    standing: [count],
    liking: [count],
  })
}

fn winners_of(chain: Chain) -> List<(Int, Int)> {
  chain.board.find_winners().map(entry => (entry.title, entry.student)).sorted()
}

fn tie_of(subject: Subject, options: [Int], seats: Int = 1) -> Tie {
  Tie { subject, options: Set.of(options), seats }
}

fn choose(tie: Tie, chosen: [Int]) -> Ruling { Ruling { tie, chosen: Set.of(chosen) } }

test "a released title displaces another, which passes down in its turn" {
  entries = entries_of([
    (funny, ana, 40),
    (dressed, ana, 30),
    (dressed, ben, 25),
    (travel, ben, 20),
    (travel, cy, 5),
  ])

  chain = follow_chain(entries, 1, [])
  expect winners_of(chain) == [(funny, ana), (dressed, ben), (travel, cy)]
  expect chain.rounds.map(round => round.released) == [[], [entries[1]], [entries[3]]]
  expect winners_of(follow_chain(entries, 2, [])) == [(funny, ana), (dressed, ana), (travel, ben)]
}

test "a title is left empty when its line runs out" {
  chain = follow_chain(entries_of([(funny, ana, 40), (dressed, ana, 30)]), 1, [])
  expect winners_of(chain) == [(funny, ana)]
  expect chain.board.ties().is_empty()
}

test "a tie for a title waits for a ruling" {
  entries = entries_of([(funny, ana, 9), (funny, ben, 9), (funny, cy, 3)])
  tie = tie_of(:title(funny), [ana, ben])
  expect winners_of(follow_chain(entries, 1, [])).is_empty()
  expect follow_chain(entries, 1, []).board.ties() == [tie]
  expect winners_of(follow_chain(entries, 1, [choose(tie, [ben])])) == [(funny, ben)]
}

test "a student who already holds a better title steps out of a tie" {
  chain = follow_chain(entries_of([(funny, ana, 9), (funny, ben, 9), (travel, ana, 20)]), 1, [])
  expect winners_of(chain) == [(funny, ben), (travel, ana)]
}

test "the loser of a ruling is still next in line" {
  entries = entries_of([
    (funny, ana, 9),
    (funny, ben, 9),
    (funny, cy, 3),
    (travel, ana, 20),
    (travel, cy, 20),
  ])

  rulings = [
    choose(tie_of(:title(funny), [ana, ben]), [ana]),
    choose(tie_of(:title(travel), [ana, cy]), [ana]),
  ]

  expect winners_of(follow_chain(entries, 1, rulings)) == [(funny, ben), (travel, ana)]
}

test "a student wins neither of two level titles until the committee chooses" {
  entries = entries_of([
    (funny, ana, 40),
    (dressed, ana, 30),
    (travel, ana, 30),
    (dressed, ben, 5),
    (travel, cy, 5),
  ])

  tie = tie_of(:student(ana), [dressed, travel])
  expect winners_of(follow_chain(entries, 2, [])) == [(funny, ana)]
  expect follow_chain(entries, 2, []).board.ties() == [tie]
  settled = follow_chain(entries, 2, [choose(tie, [travel])])
  expect winners_of(settled) == [(funny, ana), (dressed, ben), (travel, ana)]
}

test "a ruling doesn't settle a tie that someone has joined since" {
  entries = entries_of([(funny, ana, 9), (funny, ben, 9), (funny, cy, 9)])
  chain = follow_chain(entries, 1, [choose(tie_of(:title(funny), [ana, ben]), [ana])])
  expect winners_of(chain).is_empty() and chain.board.rulings.is_empty()
  expect chain.board.ties() == [tie_of(:title(funny), [ana, ben, cy])]
}

test "a ruling doesn't settle a tie that someone has left since" {
  entries = entries_of([(funny, ana, 9), (funny, ben, 9), (funny, cy, 9), (travel, cy, 20)])
  chain = follow_chain(entries, 1, [choose(tie_of(:title(funny), [ana, ben, cy]), [ana])])
  expect winners_of(chain) == [(travel, cy)]
  expect chain.board.ties() == [tie_of(:title(funny), [ana, ben])]
}

test "a ruling on one seat doesn't settle the same titles once there are two" {
  entries = entries_of([(funny, ana, 9), (dressed, ana, 9), (travel, ana, 9)])
  rulings = [choose(tie_of(:student(ana), [funny, dressed, travel]), [funny])]
  expect winners_of(follow_chain(entries, 1, rulings)) == [(funny, ana)]
  expect follow_chain(entries, 2, rulings).board.ties()
    == [tie_of(:student(ana), [funny, dressed, travel], seats: 2)]
}

test "of two rulings on one tie, only the earlier is followed" {
  tie = tie_of(:title(funny), [ana, ben])
  rulings = [choose(tie, [ben]), choose(tie, [ana]), choose(tie, [ben])]
  chain = follow_chain(entries_of([(funny, ana, 9), (funny, ben, 9)]), 1, rulings)
  expect winners_of(chain) == [(funny, ben)] and chain.board.rulings == rulings[..1]
}
