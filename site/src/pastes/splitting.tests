import ./class_list
import ./form
import ./tally_list

type Paste = tallies | class_list | ballots

fn Paste.second_cells(self, text: Str) -> List<Text> {
  match self {
    :tallies => tally_list.read(text).map(line => line.student)
    :class_list => class_list.read(text).map(line => line.groups[0])
    :ballots => {
      sheet = form.read(text)
      [sheet.titles()[1].heading] + sheet.ballots(sheet.titles()[2..]).polls[1].cells
    }
  }
}

const closed_cells: List<Text> = [
  "Band", "6'2\"", "6'2\" or so", "\"Band\"", "\"Bo\" Li", "\"a\"\"b\"",
]

const open_cells: List<Text> = ["\"", "\"Best year ever", " \"Band", "\"a\"\""]

test "each line of any paste is one row, or else the first that leaves a quotation open is named" (
  picks: List<u8>,
) {
  (paste, separator) = each(
    (Paste.tallies, "\t"),
    (Paste.tallies, ","),
    (Paste.tallies, ";"),
    (Paste.class_list, "\t"),
    (Paste.class_list, ","),
    (Paste.ballots, "\t"),
    (Paste.ballots, ","),
  )
  if picks.size < 2 { return }
  var text = "", number = 0, first_open: Int? = none
  ending = ["\n", "\r\n", "\r"][picks.size % 3]
  for at, pick in picks {
    is_open = pick % 5 == 0
    last = if is_open { open_cells[pick / 5 % 4] } else { closed_cells[pick % 6] }
    if pick % 7 == 1 { text.add(ending) }
    text.add("Title {at}{separator}Kid {at}{separator}5{separator}{last}{ending}")
    number += 1 + Int(pick % 7 == 1)
    if is_open and first_open is none { first_open = number }
  }

  found = paste.second_cells(text) catch bad {
    expect first_open == bad.number and bad.reason.contains("runs past the end of the line")
    return
  }

  expect first_open is none and found == List.filled_by(picks.size, at => "Kid {at}")
}

test "a quotation that's left open is named, though it hides the semicolons after it" {
  expect tally_list.read("Funniest;Ana;5;\"\nFunniest;Ben;4;6'2\" or so") fails BadLine {
    number: 1,
    reason: left_open,
  }
}
