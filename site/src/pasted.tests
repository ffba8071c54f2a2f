import ./class_list
import ./example
import ./form
import ./results { Results }
import ./saved

test "commas, semicolons and tabs all do, with or without a header" {
  expected: List<Line> = [Line { title: "Funniest", student: "Ana", votes: 12, groups: [] }]
  expect read("Funniest, Ana, 12") == expected
  expect read("Title;Student;Votes\r\nFunniest;Ana;12\r\n") == expected
  expect read("\t\t\nFunniest\tAna\t12\n") == expected
  expect read("Funniest\tLee, Ana\t12\tSeniors")[0].student == "Lee, Ana"
}

test "a comma in a cell isn't taken for the separator when there's no header" {
  lines = read("Funniest;Ana;3;Band, Choir\nKindest;Ana;2;Band;Chess, Go")
  expect lines.map(line => line.groups) == [["Band, Choir"], ["Band", "Chess, Go"]]
}

test "a mistake is refused with its line, even on the first" {
  expect read("Funniest,Ana,1O") fails BadLine { number: 1, .. }
  expect read("Funniest,Ana,1\n\nFunniest,Ben") fails BadLine { number: 3, .. }
  expect read("Funniest,Ana,-1") fails BadLine { number: 1, .. }
  expect read("Funniest,Ana,100000") fails BadLine { number: 1, .. }
  expect read("Funniest,Ana,1\nfunniest,ANA,2") fails BadLine { number: 2, .. }
  expect read("Funniest,\"Ana,1") fails BadLine { number: 1, .. }
  expect read("Funniest;Ana;5;\"\nFunniest;Ben;4;6'2\" or so") fails BadLine {
    number: 1,
    reason: left_open,
  }
}

test "a count with a thousands comma isn't taken for a small count and a group" {
  expect read("Funniest,Ana,1,200") fails BadLine { number: 1, .. }
}

const samples: List<Text> = [
  "Ana",
  "Lee, Ana",
  "Robert \"Bobby\" Lee",
  "\"Bobby\" Lee",
  "Band; Choir",
  "204",
  "2027",
  "Votes",
]

// A spreadsheet copies its cells as they are, with tabs between. A file that it saves quotes them.
test "whatever a spreadsheet copies or saves is read back as it was" (
  rows: List<(u8, Votes, List<u8>)>,
) {
  separator: csv.Separator = each('\t', ';', ',')
  var writer = csv.Writer.for_programs(separator), copied = "", expected = List<Line>()
  for at, (student, votes, picks) in rows {
    groups = picks.map(pick => samples[Int(pick) % samples.size])
    line = Line {
      title: "Title {at}",
      student: samples[Int(student) % samples.size],
      votes,
      groups,
    }

    // Between commas, "1,204" can't be told from a count with a comma in it.
    if separator == ',' and groups.first() == "204" { continue }
    row = [line.title, line.student, "{votes}"] + groups
    writer.write_row(row)
    copied.add("{row.join("\t")}\n")
    expected.push(line)
  }

  expect read(if separator == '\t' { copied } else { writer.take_text() }) == expected
}

type Paste = tallies | class_list | ballots

fn Paste.second_cells(self, text: Str) -> List<Text> {
  match self {
    :tallies => read(text).map(line => line.student)
    :class_list => class_list.read(text).map(line => line.groups[0])
    :ballots => {
      sheet = form.read(text)
      [sheet.titles()[1].heading] + sheet.ballots(sheet.titles()[2..]).polls[1].cells
    }
  }
}

const closed_cells: List<Text> = [
  "Band", "6'2\"", "6'2\" or so", "\"Band\"", "\"Bo\" Li", "\"a\"\"b\"",
]

const open_cells: List<Text> = ["\"", "\"Best year ever", " \"Band", "\"a\"\""]

test "each line of any paste is one row, or else the first that leaves a quotation open is named" (
  picks: List<u8>,
) {
  (paste, separator) = each(
    (Paste.tallies, "\t"),
    (Paste.tallies, ","),
    (Paste.tallies, ";"),
    (Paste.class_list, "\t"),
    (Paste.class_list, ","),
    (Paste.ballots, "\t"),
    (Paste.ballots, ","),
  )
  if picks.size < 2 { return }
  var text = "", number = 0, first_open: Int? = none
  ending = ["\n", "\r\n", "\r"][picks.size % 3]
  for at, pick in picks {
    is_open = pick % 5 == 0
    last = if is_open { open_cells[pick / 5 % 4] } else { closed_cells[pick % 6] }
    if pick % 7 == 1 { text.add(ending) }
    text.add("Title {at}{separator}Kid {at}{separator}5{separator}{last}{ending}")
    number += 1 + Int(pick % 7 == 1)
    if is_open and first_open is none { first_open = number }
  }

  found = paste.second_cells(text) catch bad {
    expect first_open == bad.number and bad.reason.contains("runs past the end of the line")
    return
  }

  expect first_open is none and found == List.filled_by(picks.size, at => "Kid {at}")
}

test "whatever can be read can be applied" (cells: List<(Text, Text, Votes, Text)>) {
  var writer = csv.Writer.for_programs(',')
  for (title, student, votes, group) in cells {
    writer.write_row([title, student, "{votes}", group])
  }

  lines = read(writer.take_text()) catch _ { return }
  var book = example.yearbook()
  apply(edit book, lines)
  expect saved.is_sound(book)
}

test "a stray space in a name doesn't win a student a second award" {
  var book = Yearbook {}
  book.rules.keeps = [:most_votes]
  apply(edit book, read("Funniest,Ana Reyes,9\nKindest,Ana  Reyes,7\nKindest,Ben Cole,4"))
  outcome = Results(book)
  expect book.vote.titles.map(title => outcome.holders(title.id)) == ["Ana Reyes", "Ben Cole"]
}

test "a nickname in quotation marks can be pasted, and so can a homeroom's number" {
  expect read("Funniest\tRobert \"Bobby\" Lee\t12")[0].student == "Robert \"Bobby\" Lee"
  expect read("Funniest, \"Lee, Ana\", 12")[0].student == "Lee, Ana"
  expect read("Funniest\tAna\t12\t204")[0].groups == ["204"]
}

test "the preview says who joins a group, and shows up a group that's new" {
  lines =
    read("Funniest\tDev Patel\t50\tyearbook staff\nFunniest\tLucy Tran\t9\tBand, Yearbook staff")
  expect preview(example.yearbook(), lines) == [
    "Replaces the votes for Funniest.",
    "Adds Lucy Tran to a new group, “Band, Yearbook staff”.",
    "Adds Dev Patel to Yearbook staff.",
  ]
}

test "a paste sets just the votes in its lines, and its preview names all that it changes" (
  rows: List<(u8, u8, Votes, List<u8>)>,
) {
  before = example.yearbook()
  titles = before.vote.titles[..2].map(title => title.name) + ["Kindest"]
  students = before.vote.students[..3].map(student => student.name) + ["Ana Reyes"]
  groups = before.groups() + ["Chess"]
  lines = Map
    .of(
      rows,
      ((title, student, votes, picks)) => (
        (title % 3, student % 4),
        Line {
          title: titles[title % 3],
          student: students[student % 4],
          votes,
          groups: picks.map(pick => groups[Int(pick) % groups.size]),
        },
      ),
    )
    .values()

  var after = copy before
  apply(edit after, lines)
  told = preview(before, lines)
  expect after.rules == before.rules
  for at, title in after.vote.titles {
    own = lines.filter(line => line.title == title.name)
    if own.is_empty() {
      expect title == before.vote.titles[at]
      continue
    }

    expect told.any(sentence => sentence.contains(title.name))
    for student in after.vote.students {
      expect title.votes_for(student.id)
        == (own.first_where(line => line.student == student.name)?.votes else 0)
    }
  }

  for at, student in after.vote.students {
    had = before.vote.students.get(at)?.groups else []
    given = lines.filter(line => line.student == student.name).flat_map(line => line.groups)
    about = told.filter(sentence => sentence.contains(student.name))
    expect Set.of(student.groups) == Set.of(had + given)
    expect at < before.vote.students.size or not about.is_empty()
    expect given.all(group => had.has(group) or about.any(sentence => sentence.contains(group)))
  }
}

test "a paste replaces the votes for removed students in just the titles that it names" {
  var book = example.yearbook()
  book.remove_student(1)
  apply(edit book, read("Best Dressed,Dev Patel,3"))
  expect book.vote.titles[..3].map(title => title.removed_votes()) == [48, 0, 37]
}
