// Reads a class list that was pasted, with a student and then any groups on each line.
import csv
import ../words
import ../yearbook { Yearbook }
import ./splitting { BadLine }
import ./tally_list

pub data Line { student: Text, groups: List<Text> }

pub fn read(text: Str) -> List<Line> {
  separator: csv.Separator = if text.has('\t') { '\t' } else { ',' }
  splitting.rows(text, separator).map(row => {
    if words.is_blank(row.cells[0]) {
      fail BadLine { number: row.number, reason: "needs a student before any groups" }
    }

    Line { student: row.cells[0], groups: row.cells[1..] }
  })
}

pub fn apply(edit book: Yearbook, lines: [Line]) {
  claim if (old book).has_sound_ids() { book.has_sound_ids() }

  // No vote moves.
  claim identical(book.vote.titles, (old book).vote.titles)

  // If a saved yearbook has two names that read alike, the earlier one joins the groups.
  var students =
    Map.of(book.vote.students.reversed(), student => (words.sort_key(student.name), student.id))
  for line in lines {
    key = words.sort_key(line.student)
    if not students.has(key) {
      students[key] = book.add_student(line.student) catch _ {
        panic("the name is new, and isn't blank")
      }
    }

    if not line.groups.is_empty() {
      book.set_groups(students[key], book.vote.student(students[key]).groups + line.groups)
    }
  }
}

pub fn preview(book: Yearbook, lines: [Line]) -> List<Text> {
  if lines.is_empty() { return [] }
  var after = copy book
  apply(edit after, lines)
  if after == book {
    return ["These students and groups are all in the class already."]
  }

  added = after.vote.students[book.vote.students.size..].map(student => student.name)
  joins = tally_list.group_changes(book, after)
  if added.is_empty() { joins } else { ["New students: {words.listed(added)}."] + joins }
}
