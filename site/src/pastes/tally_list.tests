import ../example
import ../results { Results }
import ../saved

test "commas, semicolons and tabs all do, with or without a header" {
  expected: List<Line> = [Line { title: "Funniest", student: "Ana", votes: 12, groups: [] }]
  expect read("Funniest, Ana, 12") == expected
  expect read("Title;Student;Votes\r\nFunniest;Ana;12\r\n") == expected
  expect read("\t\t\nFunniest\tAna\t12\n") == expected
  expect read("Funniest\tLee, Ana\t12\tSeniors")[0].student == "Lee, Ana"
}

test "a comma in a cell isn't taken for the separator when there's no header" {
  lines = read("Funniest;Ana;3;Band, Choir\nKindest;Ana;2;Band;Chess, Go")
  expect lines.map(line => line.groups) == [["Band, Choir"], ["Band", "Chess, Go"]]
}

test "a mistake is refused with its line, even on the first" {
  expect read("Funniest,Ana,1O") fails BadLine { number: 1, .. }
  expect read("Funniest,Ana,1\n\nFunniest,Ben") fails BadLine { number: 3, .. }
  expect read("Funniest,Ana,-1") fails BadLine { number: 1, .. }
  expect read("Funniest,Ana,100000") fails BadLine { number: 1, .. }
  expect read("Funniest,Ana,1\nfunniest,ANA,2") fails BadLine { number: 2, .. }
  expect read("Funniest,\"Ana,1") fails BadLine { number: 1, .. }
}

test "a count with a thousands comma isn't taken for a small count and a group" {
  expect read("Funniest,Ana,1,200") fails BadLine { number: 1, .. }
}

const samples: List<Text> = [
  "Ana",
  "Lee, Ana",
  "Robert \"Bobby\" Lee",
  "\"Bobby\" Lee",
  "Band; Choir",
  "204",
  "2027",
  "Votes",
]

// A spreadsheet copies its cells as they are, with tabs between. A file that it saves quotes them.
test "whatever a spreadsheet copies or saves is read back as it was" (
  rows: List<(u8, Votes, List<u8>)>,
) {
  separator: csv.Separator = each('\t', ';', ',')
  var writer = csv.Writer.for_programs(separator), copied = "", expected = List<Line>()
  for at, (student, votes, picks) in rows {
    groups = picks.map(pick => samples[Int(pick) % samples.size])
    line = Line {
      title: "Title {at}",
      student: samples[Int(student) % samples.size],
      votes,
      groups,
    }

    // Between commas, "1,204" can't be told from a count with a comma in it.
    if separator == ',' and groups.first() == "204" { continue }
    row = [line.title, line.student, "{votes}"] + groups
    writer.write_row(row)
    copied.add("{row.join("\t")}\n")
    expected.push(line)
  }

  expect read(if separator == '\t' { copied } else { writer.take_text() }) == expected
}

test "whatever can be read can be applied" (cells: List<(Text, Text, Votes, Text)>) {
  var writer = csv.Writer.for_programs(',')
  for (title, student, votes, group) in cells {
    writer.write_row([title, student, "{votes}", group])
  }

  lines = read(writer.take_text()) catch _ { return }
  var book = example.yearbook()
  apply(edit book, lines)
  expect saved.is_sound(book)
}

test "a stray space in a name doesn't win a student a second award" {
  var book = Yearbook {}
  book.rules.keeps = [:most_votes]
  apply(edit book, read("Funniest,Ana Reyes,9\nKindest,Ana  Reyes,7\nKindest,Ben Cole,4"))
  outcome = Results(book)
  expect book.vote.titles.map(title => outcome.holders(title.id)) == ["Ana Reyes", "Ben Cole"]
}

test "a nickname in quotation marks can be pasted, and so can a homeroom's number" {
  expect read("Funniest\tRobert \"Bobby\" Lee\t12")[0].student == "Robert \"Bobby\" Lee"
  expect read("Funniest, \"Lee, Ana\", 12")[0].student == "Lee, Ana"
  expect read("Funniest\tAna\t12\t204")[0].groups == ["204"]
}

test "the preview says who joins a group, and shows up a group that's new" {
  lines =
    read("Funniest\tDev Patel\t50\tyearbook staff\nFunniest\tLucy Tran\t9\tBand, Yearbook staff")
  expect preview(example.yearbook(), lines) == [
    "Replaces the votes for Funniest.",
    "Adds Lucy Tran to a new group, “Band, Yearbook staff”.",
    "Adds Dev Patel to Yearbook staff.",
  ]
}

test "a paste sets just the votes in its lines, and its preview names all that it changes" (
  rows: List<(u8, u8, Votes, List<u8>)>,
) {
  before = example.yearbook()
  titles = before.vote.titles[..2].map(title => title.name) + ["Kindest"]
  students = before.vote.students[..3].map(student => student.name) + ["Ana Reyes"]
  groups = before.groups() + ["Chess"]
  lines = Map
    .of(
      rows,
      ((title, student, votes, picks)) => (
        (title % 3, student % 4),
        Line {
          title: titles[title % 3],
          student: students[student % 4],
          votes,
          groups: picks.map(pick => groups[Int(pick) % groups.size]),
        },
      ),
    )
    .values()

  var after = copy before
  apply(edit after, lines)
  told = preview(before, lines)
  expect after.rules == before.rules
  for at, title in after.vote.titles {
    own = lines.filter(line => line.title == title.name)
    if own.is_empty() {
      expect title == before.vote.titles[at]
      continue
    }

    expect told.any(sentence => sentence.contains(title.name))
    for student in after.vote.students {
      expect title.votes_for(student.id)
        == (own.first_where(line => line.student == student.name)?.votes else 0)
    }
  }

  for at, student in after.vote.students {
    had = before.vote.students.get(at)?.groups else []
    given = lines.filter(line => line.student == student.name).flat_map(line => line.groups)
    about = told.filter(sentence => sentence.contains(student.name))
    expect Set.of(student.groups) == Set.of(had + given)
    expect at < before.vote.students.size or not about.is_empty()
    expect given.all(group => had.has(group) or about.any(sentence => sentence.contains(group)))
  }
}

test "a paste replaces the votes for removed students in just the titles that it names" {
  var book = example.yearbook()
  book.remove_student(1)
  apply(edit book, read("Best Dressed,Dev Patel,3"))
  expect book.vote.titles[..3].map(title => title.removed_votes()) == [48, 0, 37]
}
