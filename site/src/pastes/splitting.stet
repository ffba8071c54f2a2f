// Splits any paste into rows and cells. Each kind of paste chooses its own separator.
import csv
import unicode
import ../naming

// A line's number, and its trimmed cells.
pub data Row { number: Int, cells: List<Text> }

pub data BadLine { number: Int, reason: Text }

pub fn BadLine.message(self) -> Text { "Line {@number} {@reason}." }

// A spreadsheet copies a nickname's quotation marks as they are, and people type a space after a
// comma.
const leniency = csv.Leniency { quotes: :allow_stray, trim_around_quotes: true }

const left_open = "has a quoted cell that runs past the end of the line. "
  + "Take out the quotation mark or the line break, or copy the sheet without that column"

// The rows that aren't empty, up to `most` of them. Each line is read by itself, since a cell of
// several lines can't be told from two stray quotation marks with other rows between them.
pub fn rows(text: Str, separator: csv.Separator, most: Int? = none) -> List<Row> {
  unified = text.replace("\r\n", "\n").replace("\r", "\n")
  var found = List<Row>()
  for at, line in unified.lines() {
    if found.size == most { break }
    row = row_from(line, at + 1, separator)
    if not row.cells.all(cell => naming.is_blank(cell)) { found.push(row) }
  }

  found
}

fn row_from(line: Str, number: Int, separator: csv.Separator) -> Row {
  repaired = csv.repair(line, separator, leniency)
  var reader = csv.reader(repaired, separator)
  _ = reader.next() catch problem {
    if problem.kind == :unclosed_quote { fail BadLine { number, reason: left_open } }
    fail BadLine { number, reason: "has a quotation mark out of place" }
  }

  Row { number, cells: reader.row.map(cell => "{unicode.trim(cell)}") }
}
