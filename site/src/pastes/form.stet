// Reads the sheet that a voting form gives, with a row for each voter and a column for each title.
// The voters go no further than this file.
import csv
import ../naming
import ./splitting { BadLine, Row }

pub type Sheet { headings: Row, rows: List<Row> }

// `at` counts from 0.
pub data Column { key at: Int, heading: Text }

// One title's column on the ballots that count, without its blank cells.
pub data Poll { title: Text, cells: List<Text> }

pub data Ballots { polls: List<Poll>, counted: Int, repeats: Int }

type Role = blank | timestamp | voter | title

fn Column.role(self) -> Role {
  match naming.identity_key(@heading) {
    "" => :blank
    "timestamp" => :timestamp
    "email address" | "email" | "voter" => :voter
    else => :title
  }
}

fn Column.described(self) -> Text { "“{@heading}” in column {@at + 1}" }

pub fn read(text: Str) -> Sheet {
  rows = splitting.rows(text, separator_of(text))
  headings = rows.first() else fail BadLine { number: 1, reason: "needs a heading for each title" }
  Sheet { headings, rows: rows[1..] }
}

// The titles can be ticked even while a later line is refused.
pub fn titles_in(text: Str) -> List<Column> {
  top = splitting.rows(text, separator_of(text), most: 1) catch _ { return [] }
  headings = top.first() else return []
  Sheet { headings, rows: [] }.titles()
}

// The headings decide if they can, since a voter may type anything.
fn separator_of(text: Str) -> csv.Separator {
  first = text.lines().first_where(line => not line.is_blank()) else return ','
  if first.has('\t') or (text.has('\t') and not first.has(',')) { '\t' } else { ',' }
}

fn Sheet.columns(self, role: Role) -> List<Column> {
  List
    .filled_by(@headings.cells.size, at => Column { at, heading: @headings.cells[at] })
    .filter(column => column.role() == role)
}

pub fn Sheet.titles(self) -> List<Column> { @columns(:title) }

pub fn Sheet.ballots(self, unticked: [Column]) -> Ballots {
  (voters, ticked) = (@columns(:voter), @titles().filter(column => not unticked.has(column)))
  @check(voters, ticked)
  counted = if voters.first() is some(voter) { last_of_each(@rows, voter.at) } else { @rows }
  Ballots {
    polls: ticked.map(column => Poll {
      title: column.heading,
      cells: counted.map(row => cell(row, column.at)).filter(cell => not naming.is_blank(cell)),
    }),
    counted: counted.size,
    repeats: @rows.size - counted.size,
  }
}

fn Sheet.check(self, voters: [Column], ticked: [Column]) {
  number = @headings.number
  if voters is [one, other, ..] {
    fail BadLine {
      number,
      reason: "has two voter columns: {one.described()} and {other.described()}",
    }
  }

  var seen = Map<Text, Column>()
  for column in ticked {
    if seen.put(naming.identity_key(column.heading), column) is some(earlier) {
      fail BadLine {
        number,
        reason: "has two ticked columns for one title: {earlier.described()} and {column.described()}",
      }
    }
  }

  unheaded = Set.of(@columns(:blank).map(column => column.at))
  for row in @rows {
    for at, text in row.cells {
      if (at >= @headings.cells.size or unheaded.has(at)) and not naming.is_blank(text) {
        fail BadLine {
          number: row.number,
          reason: "has “{text}” in column {at + 1}, which has no heading",
        }
      }
    }
  }

  if ticked.is_empty() { fail BadLine { number, reason: "has no title to count" } }
  if @rows.is_empty() {
    fail BadLine { number, reason: "has headings, but no ballot below them" }
  }
}

// A row may leave off its last cells.
fn cell(row: Row, at: Int) -> Text { row.cells.get(at) else "" }

fn last_of_each(rows: [Row], voter_at: Int) -> List<Row> {
  counted_positions(rows.map(row => naming.identity_key(cell(row, voter_at)))).map(at => rows[at])
}

// A row counts if it has no voter, or is that voter's last.
spec fn is_counted(voters: [Text], at: Int) -> Bool {
  voters[at].is_empty() or every later in at + 1..voters.size { voters[later] != voters[at] }
}

fn counted_positions(voters: [Text]) -> List<Int> {
  claim result == range_list(0, voters.size).filter(at => is_counted(voters, at))

  var last = Map<Text, Int>()
  for at, voter in voters {
    invariant every earlier in 0..at {
      last.get(voters[earlier]) is some(latest)
        and earlier <= latest < at
        and voters[latest] == voters[earlier]
    }

    last[voter] = at
  }

  positions = List<Int>.filled_by(voters.size, at => at)
  prove identical(positions, range_list(0, voters.size))
  prove every at in 0..voters.size {
    is_counted(voters, at) == (voters[at].is_empty() or last[voters[at]] == at)
  }

  proof filter_same(
    positions,
    at => is_counted(voters, at),
    at => voters[at].is_empty() or last[voters[at]] == at,
  )
  positions.filter(at => voters[at].is_empty() or last[voters[at]] == at)
}
