// Lays out the map of the chain. Each student has a lane and each round a column, and a title is a
// line that changes lanes when it's handed over. Lengths are in pixels.
import ./results { Results }

pub const names_width = 150
pub const header_height = 26

const usual_width = 850
const least_column_width = 84
const last_column_width = 210
const widest_bend = 100
const track_height = 23
const lane_padding = 10

pub data Lane { key student: Int, top: Int, height: Int }

// One title's stay with one student, for one round. It bends in from each height in `from`, and
// `is_first` if the student didn't have it in the round before.
pub data Leg {
  title: Int,
  student: Int,
  round: Int,
  y: Int,
  from: List<Int>,
  is_first: Bool,
  is_tied: Bool,
}

// Where a title's line stops, because it was given up with nobody left to pass to.
pub data DeadEnd { title: Int, round: Int, y: Int }

// `columns` has the left edge of each round, and then the right edge of the last.
pub data ChainMap {
  lanes: List<Lane>,
  legs: List<Leg>,
  dead_ends: List<DeadEnd>,
  columns: List<Int>,
  height: Int,
}

// The height of each title's track within each student's lane.
type Tracks = Map<(Int, Int), Int>

// How much of the start of a column is used for changing lanes.
pub fn ChainMap.bend_width(self) -> Int { min(widest_bend, (@columns[1] - @columns[0]) * 2 / 5) }

pub fn lay_out(results: Results) -> ChainMap {
  rounds = results.awards.rounds
  leaders = rounds.flat_map(round => round.leaders)
  var lanes = List<Lane>(), tracks = Tracks(), top = header_height
  for student in students_involved(results) {
    // The title that a student would most like to keep runs along the top of their lane.
    own = leaders.filter(entry => entry.student == student).sorted_by(entry => entry.liking)
    titles = Set.of(own.reversed().map(entry => entry.title)).into_list()
    for at, title in titles { tracks[(title, student)] = top + (at + 1) * track_height }
    height = titles.size * track_height + lane_padding
    lanes.push(Lane { student, top, height })
    top += height
  }

  ChainMap {
    lanes,
    legs: List.filled_by(rounds.size, round => legs_in(results, round, tracks)).flatten(),
    dead_ends: List.filled_by(rounds.size, round => dead_ends_in(results, round, tracks)).flatten(),
    columns: columns(rounds.size),
    height: top,
  }
}

fn legs_in(results: Results, round: Int, tracks: Tracks) -> List<Leg> {
  now = results.awards.rounds[round]
  now.leaders.filter_map(entry => {
    y = try tracks.get((entry.title, entry.student))
    is_first = round == 0 or not results.leaders(entry.title, round - 1).has(entry.student)
    givers = now.released.filter(giver => is_first and giver.title == entry.title)
    Leg {
      title: entry.title,
      student: entry.student,
      round,
      y,
      from: givers.map(giver => tracks[(giver.title, giver.student)]),
      is_first,
      is_tied: results.leaders(entry.title, round).size > 1,
    }
  })
}

fn dead_ends_in(results: Results, round: Int, tracks: Tracks) -> List<DeadEnd> {
  released = results.awards.rounds[round].released
  released
    .filter(entry => results.leaders(entry.title, round).is_empty())
    .map(entry => DeadEnd { title: entry.title, round, y: tracks[(entry.title, entry.student)] })
}

fn columns(rounds: Int) -> List<Int> {
  room = usual_width - names_width - last_column_width
  width = max(least_column_width, room / max(1, rounds - 1))
  lefts = List.filled_by(rounds, round => names_width + round * width)
  lefts + [max(usual_width, lefts[rounds - 1] + last_column_width)]
}

// Everyone who gives up a title, receives one or is in a tie. Each chain is followed to its end
// before the next is begun, which keeps the lines from crossing much.
fn students_involved(results: Results) -> List<Int> {
  var order = Set<Int>()
  var waiting = results.handovers.map(entry => entry.student) + students_in_ties(results)
  waiting.reverse()
  while waiting.pop() is some(student) {
    if order.add(student) { waiting.append(receivers_from(results, student).reversed()) }
  }

  order.into_list()
}

fn students_in_ties(results: Results) -> List<Int> {
  ties = results.awards.ties
  ever_tied = results.awards.rounds.flat_map(
    round => round.leaders.filter(
      entry => round.leaders.count(other => other.title == entry.title) > 1
    )
  )
  ever_tied.map(entry => entry.student)
    + ties.filter_map(tie => if tie.subject is :student(id) { id } else { none })
}

fn receivers_from(results: Results, student: Int) -> List<Int> {
  var receivers = List<Int>()
  for at, round in results.awards.rounds {
    for entry in round.released {
      if entry.student == student { receivers.append(results.leaders(entry.title, at)) }
    }
  }

  receivers
}
