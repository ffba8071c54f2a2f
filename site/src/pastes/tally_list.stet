// Reads tallies that were pasted from a spreadsheet, with a title, a student and votes on each
// line.
import csv
import ../rules/vote { Votes, max_votes }
import ../words
import ../yearbook { Yearbook }
import ./splitting { BadLine }

// Any cells after the votes are groups that the student is in.
pub data Line { title: Text, student: Text, votes: Votes, groups: List<Text> }

const usual_separators: List<csv.Separator> = [',', ';']

// Of the three pastes, only this one may be split at semicolons.
pub fn read(text: Str) -> List<Line> {
  likeliest: csv.Separator = if text.has('\t') { '\t' } else { csv.guess_separator(text) }
  read_with(text, likeliest) catch problem {
    // The guess goes by a header, and can be wrong if there's none.
    for other in usual_separators {
      return read_with(text, other) catch _ { continue }
    }

    // A quotation that's left open hides the separators after it from the guess, so look for one.
    if likeliest != '\t' {
      _ = splitting.rows(text, csv.guess_separator(text.replace("\"", "")))
    }

    fail problem
  }
}

fn read_with(text: Str, separator: csv.Separator) -> List<Line> {
  var lines = List<Line>(), seen = Set<(Text, Text)>()
  for row in splitting.rows(text, separator) {
    if lines.is_empty() and is_header(row.cells) { continue }
    line = line_from(row.cells, row.number, separator)

    // Adding the two up, or taking either, would be a guess that could change a winner.
    if not seen.add((words.sort_key(line.title), words.sort_key(line.student))) {
      fail BadLine {
        number: row.number,
        reason: "counts {line.student} for {line.title} a second time",
      }
    }

    lines.push(line)
  }

  lines
}

fn is_header(cells: [Text]) -> Bool {
  cells.size > 2 and words.sort_key(cells[2]) is "votes" | "count"
}

fn line_from(cells: [Text], number: Int, separator: csv.Separator) -> Line {
  if cells.size < 3 or words.is_blank(cells[0]) or words.is_blank(cells[1]) {
    fail BadLine { number, reason: "needs a title, a student and a number of votes" }
  }

  votes = Votes.of(cells[2].to_int() else -1) else fail BadLine {
    number,
    reason: "has “{cells[2]}” for its votes, which isn’t a whole number from 0 to {max_votes.with_commas()}",
  }

  // "1,200" between commas would otherwise be one vote, for a student in the group "200".
  if separator == ',' and cells.size > 3 and cells[3].size == 3 and cells[3].to_int() is not none {
    fail BadLine { number, reason: "seems to have a comma inside its number of votes" }
  }

  Line { title: cells[0], student: cells[1], votes, groups: cells[3..] }
}

// Each title that's named gets a new tally, and the others keep theirs. New names are added.
pub fn apply(edit book: Yearbook, lines: [Line]) {
  claim if (old book).has_sound_ids() { book.has_sound_ids() }

  // If a saved yearbook has two names that read alike, the earlier one gets the votes.
  var titles = Map.of(book.vote.titles.reversed(), title => (words.sort_key(title.name), title.id))
  var students =
    Map.of(book.vote.students.reversed(), student => (words.sort_key(student.name), student.id))
  named = Set.of(lines.map(line => words.sort_key(line.title)))
  for edit title in book.vote.titles {
    if named.has(words.sort_key(title.name)) { title.replace_tally(Map(), is_made_up: false) }
  }

  for line in lines {
    (title_key, student_key) = (words.sort_key(line.title), words.sort_key(line.student))
    _ = {
      if not titles.has(title_key) { titles[title_key] = book.add_title(line.title) }
      if not students.has(student_key) { students[student_key] = book.add_student(line.student) }
    } catch _ {
      panic("the name is new, and isn't blank")
    }

    student = students[student_key]
    book.set_votes(titles[title_key], student, line.votes)
    if not line.groups.is_empty() {
      book.set_groups(student, book.vote.student(student).groups + line.groups)
    }
  }
}

// What applying the lines would do. It spells out the new names, since one may be a typing mistake.
pub fn preview(book: Yearbook, lines: [Line]) -> List<Text> {
  var after = copy book
  apply(edit after, lines)
  titles = after.vote.titles[book.vote.titles.size..].map(title => title.name)
  students = after.vote.students[book.vote.students.size..].map(student => student.name)
  replaced = book.vote.titles
    .map(title => title.name)
    .filter(name => lines.any(line => words.is_same_name(line.title, name)))
  [("Replaces the votes for", replaced), ("New titles:", titles), ("New students:", students)]
      .filter(((_, names)) => not names.is_empty())
      .map(((lead, names)) => "{lead} {words.listed(names)}.")
    + group_changes(book, after)
}

// A group can decide who is eligible, so nobody joins one unannounced.
pub fn group_changes(before: Yearbook, after: Yearbook) -> List<Text> {
  known = before.groups()
  old_groups = Map.of(before.vote.students, student => (student.id, student.groups))
  after.groups().filter_map(group => {
    joining = after.vote.students.filter(
      student => student.groups.has(group)
        and not (old_groups.get(student.id)?.has(group) else false)
    )
    if joining.is_empty() { return none }
    named = if known.has(group) { group } else { "a new group, “{group}”" }
    "Adds {words.listed(joining.map(student => student.name))} to {named}."
  })
}
