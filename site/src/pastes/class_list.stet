// Reads a class list that was pasted, with a student and then any groups on each line.
import csv
import ../naming
import ../yearbook { Yearbook }
import ./changes
import ./directory
import ./splitting { BadLine }

pub data Line { student: Text, groups: List<Text> }

pub fn read(text: Str) -> List<Line> {
  separator: csv.Separator = if text.has('\t') { '\t' } else { ',' }
  splitting.rows(text, separator).map(row => {
    if naming.is_blank(row.cells[0]) {
      fail BadLine { number: row.number, reason: "needs a student before any groups" }
    }

    Line { student: row.cells[0], groups: row.cells[1..] }
  })
}

pub fn apply(edit book: Yearbook, lines: [Line]) {
  claim if (old book).has_sound_ids() { book.has_sound_ids() }

  // No vote moves.
  claim identical(book.vote.titles, (old book).vote.titles)

  var students = directory.of_students(book)
  for line in lines {
    student = students.find_or_add(edit book, line.student)
    book.join_groups(student, line.groups)
  }
}

pub fn preview(book: Yearbook, lines: [Line]) -> List<Text> {
  if lines.is_empty() { return [] }
  var after = copy book
  apply(edit after, lines)
  if after == book {
    return ["These students and groups are all in the class already."]
  }

  changes.to_class(book, after)
}
