// Reads tallies that were pasted from a spreadsheet, with a title, a student and votes on each
// line.
import csv
import ../naming
import ../rules/vote { Votes, max_votes }
import ../yearbook { Yearbook }
import ./changes
import ./directory
import ./splitting { BadLine }

// Any cells after the votes are groups that the student is in.
pub data Line { title: Text, student: Text, votes: Votes, groups: List<Text> }

const usual_separators: List<csv.Separator> = [',', ';']

// Of the three pastes, only this one may be split at semicolons.
pub fn read(text: Str) -> List<Line> {
  likeliest: csv.Separator = if text.has('\t') { '\t' } else { csv.guess_separator(text) }
  read_with(text, likeliest) catch problem {
    // The guess goes by a header, and can be wrong if there's none.
    for other in usual_separators {
      return read_with(text, other) catch _ { continue }
    }

    // A quotation that's left open hides the separators after it from the guess, so look for one.
    if likeliest != '\t' {
      _ = splitting.rows(text, csv.guess_separator(text.replace("\"", "")))
    }

    fail problem
  }
}

fn read_with(text: Str, separator: csv.Separator) -> List<Line> {
  var lines = List<Line>(), seen = Set<(Text, Text)>()
  for row in splitting.rows(text, separator) {
    if lines.is_empty() and is_header(row.cells) { continue }
    line = line_from(row.cells, row.number, separator)

    // Adding the two up, or taking either, would be a guess that could change a winner.
    if not seen.add((naming.identity_key(line.title), naming.identity_key(line.student))) {
      fail BadLine {
        number: row.number,
        reason: "counts {line.student} for {line.title} a second time",
      }
    }

    lines.push(line)
  }

  lines
}

fn is_header(cells: [Text]) -> Bool {
  cells.size > 2 and naming.identity_key(cells[2]) is "votes" | "count"
}

fn line_from(cells: [Text], number: Int, separator: csv.Separator) -> Line {
  if cells.size < 3 or naming.is_blank(cells[0]) or naming.is_blank(cells[1]) {
    fail BadLine { number, reason: "needs a title, a student and a number of votes" }
  }

  votes = Votes.of(cells[2].to_int() else -1) else fail BadLine {
    number,
    reason: "has “{cells[2]}” for its votes, which isn’t a whole number from 0 to {max_votes.with_commas()}",
  }

  // "1,200" between commas would otherwise be one vote, for a student in the group "200".
  if separator == ',' and cells.size > 3 and cells[3].size == 3 and cells[3].to_int() is not none {
    fail BadLine { number, reason: "seems to have a comma inside its number of votes" }
  }

  Line { title: cells[0], student: cells[1], votes, groups: cells[3..] }
}

// Each title that's named gets a new tally, and the others keep theirs. New names are added.
pub fn apply(edit book: Yearbook, lines: [Line]) {
  claim if (old book).has_sound_ids() { book.has_sound_ids() }

  // If an older yearbook has two titles that read alike, both lose their old votes.
  named = Set.of(lines.map(line => naming.identity_key(line.title)))
  for edit title in book.vote.titles {
    if named.has(naming.identity_key(title.name)) { title.replace_tally(Map(), is_made_up: false) }
  }

  var titles = directory.of_titles(book), students = directory.of_students(book)
  for line in lines {
    title = titles.find_or_add(edit book, line.title)
    student = students.find_or_add(edit book, line.student)
    book.set_votes(title, student, line.votes)
    book.join_groups(student, line.groups)
  }
}

// The titles that are replaced are in the order of the cards.
pub fn preview(book: Yearbook, lines: [Line]) -> List<Text> {
  var after = copy book
  apply(edit after, lines)
  replaced = book.vote.titles
    .map(title => title.name)
    .filter(name => lines.any(line => naming.is_same_name(line.title, name)))
  changes.to_titles(book, after, replaced) + changes.to_class(book, after)
}
