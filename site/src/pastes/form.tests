import ../helpers

// The ballots on a sheet that has every title ticked.
pub fn ballots_in(text: Str) -> Ballots { read(text).ballots([]) }

fn refusal(text: Str, unticked: [Column] = []) -> Text {
  _ = read(text).ballots(unticked) catch bad { return bad.message() }
  "none"
}

test "of one voter's rows only the last counts, blanks included" {
  sheet = read(helpers.sheet)
  expect sheet.titles().map(column => column.heading) == ["Funniest", "Kindest", "Comments"]
  expect sheet.ballots([sheet.titles()[2]]) == Ballots {
    polls: [
      Poll {
        title: "Funniest",
        cells: ["Ben Cole", "Ben Cole", "ana reyes", "Anna Reyes", "anna  reyes", "idk", "Cy Diaz"],
      },
      Poll { title: "Kindest", cells: ["Cy Diaz", "Cy Diaz", "Ben Cole", "Anna Reyes", "Cy Diaz"] },
    ],
    counted: 7,
    repeats: 1,
  }
}

test "rows with no voter all count, and an empty row is no ballot" {
  voter = each("EMAIL  address", " Email", "voter")
  expect ballots_in("\n{voter},Funniest,\n,Ana\n\u{200b},Ana\n , ,\u{a0}\n\np,Ben,,\nP")
    == Ballots {
      polls: [Poll { title: "Funniest", cells: ["Ana", "Ana"] }],
      counted: 3,
      repeats: 1,
    }
}

test "the headings tell tabs from commas, whatever the voters typed" {
  expect ballots_in("Funny, by far\tKind\nLee, Ana\t\"Bo\" Li").polls == [
    Poll { title: "Funny, by far", cells: ["Lee, Ana"] },
    Poll { title: "Kind", cells: ["\"Bo\" Li"] },
  ]
  expect ballots_in("Funny,Kind\nAna\tLee,Bo;Cy").polls.map(poll => poll.cells)
    == [["Ana\tLee"], ["Bo;Cy"]]
  expect ballots_in("Funny\tKind\tTall\n\t\t\"Bo\"").polls.map(poll => poll.cells)
    == [[], [], ["Bo"]]
}

test "a sheet that can't be counted is refused, with why and where" {
  expect refusal("Email,Funniest,voter\np,Ana,q")
    == "Line 1 has two voter columns: “Email” in column 1 and “voter” in column 3."
  expect refusal("\nFunniest,funniest\nAna,Ben")
    == "Line 2 has two ticked columns for one title: “Funniest” in column 1 and “funniest” in column 2."
  expect refusal("Funniest,funniest\nAna,Ben", [Column { at: 0, heading: "Funniest" }]) == "none"
  expect refusal("Funniest,Kindest\nAna,Ben,Cy")
    == "Line 2 has “Cy” in column 3, which has no heading."
  expect refusal("\tKindest\n\t\"Ben Cole\"\n\nAna\tBen")
    == "Line 4 has “Ana” in column 1, which has no heading."
  expect refusal("Funniest\nAna\tBen") == "Line 2 has “Ben” in column 2, which has no heading."
  expect refusal("Timestamp,Voter\n9:01,p") == "Line 1 has no title to count."
  expect refusal("Funniest\nAna", [Column { at: 0, heading: "Funniest" }])
    == "Line 1 has no title to count."
  expect refusal(",,\n") == "Line 1 needs a heading for each title."
  expect refusal("Funniest,Kindest\n,\n") == "Line 1 has headings, but no ballot below them."
  expect refusal("Funniest\nAna\n\"Ben\nCy")
    == "Line 3 has a quoted cell that runs past the end of the line. "
      + "Take out the quotation mark or the line break, or copy the sheet without that column."
  expect refusal("Funniest\nAna\n\"Ben \"\"B\"\"\" Cole")
    == "Line 3 has a quotation mark out of place."
}

const voters: List<Text> = ["", "p", "q", "r"]
const typed: List<Text> = ["", "Ana", "Lee, Ana", "Robert \"Bobby\" Lee", "Ben Cy", "a\tb", "a;b"]

// One of these is enough to have a sheet refused, so they're rare.
fn typed_for(pick: u8) -> Text {
  if pick == 200 { "Ben\nCy" } else { typed[pick % 7] }
}

test "whatever a form saves is read back as the last ballot of each voter" (
  picks: List<(u8, u8, u8)>,
) {
  var writer = csv.Writer.for_programs(each('\t', ','))
  writer.write_row(["Funniest", "Timestamp", "Email", "Kindest"])
  rows: List<List<Text>> = picks.map(((voter, one, other)) => [
    typed_for(one),
    "9:01",
    voters[voter % 4],
    typed_for(other),
  ])
  for row in rows { writer.write_row(row) }
  if rows.is_empty() { return }
  if rows.find_where(row => row.has("Ben\nCy")) is some(at) {
    expect refusal(writer.take_text()).starts_with("Line {at + 2} has a quoted cell that runs past")
    return
  }

  counted = List
    .filled_by(rows.size, at => at)
    .filter(at => rows[at][2] == "" or rows[at + 1..].all(later => later[2] != rows[at][2]))
  found = ballots_in(writer.take_text())
  expect found.counted == counted.size and found.counted + found.repeats == rows.size
  expect found.polls.map(poll => poll.cells)
    == [0, 3].map(column => counted.map(at => rows[at][column]).filter(text => text != ""))
}
