import ../example
import ../saved

test "tabs or commas part a student from their groups, and empty lines are skipped" {
  expected: List<Line> = [
    Line { student: "Lee, Ana", groups: ["Band", "204"] },
    Line { student: "Ben", groups: [] },
  ]
  expect read("Lee, Ana\tBand\t204\n\t\t\nBen\n") == expected
  expect read("\r\n\"Lee, Ana\", Band, 204\r\n , \r\nBen") == expected
  expect read("Ben\n\n\u{200b},Band") fails BadLine { number: 3, .. }
  expect read("Ben\n\"Ana") fails BadLine { number: 2, .. }
}

test "a list adds just its own students and groups, and its preview names them" (
  rows: List<(u8, List<u8>)>,
) {
  before = example.yearbook()
  students = before.vote.students[..2].map(student => student.name) + ["Ana Reyes", "Ben Cole"]
  groups = before.groups() + ["Chess"]
  lines = rows.map(((student, picks)) => Line {
    student: students[student % 4],
    groups: picks.map(pick => groups[Int(pick) % groups.size]),
  })

  var after = copy before
  apply(edit after, lines)
  told = preview(before, lines)
  expect after.rules == before.rules and saved.is_sound(after)
  expect after.vote.students.map(student => student.name)
    == Set.of(before.vote.students.map(student => student.name) + lines.map(line => line.student))
      .into_list()
  for at, student in after.vote.students {
    had = before.vote.students.get(at)?.groups else []
    given = lines.filter(line => line.student == student.name).flat_map(line => line.groups)
    about = told.filter(sentence => sentence.contains(student.name))
    expect student.groups == Set.of(had + given).into_list()
    expect at < before.vote.students.size or not about.is_empty()
    expect given.all(group => had.has(group) or about.any(sentence => sentence.contains(group)))
  }
}

test "the preview says so when a list has nothing new" {
  expect preview(example.yearbook(), read("maya  okafor, seniors,"))
    == ["These students and groups are all in the class already."]
}
