// The winners as rows for a spreadsheet, from which a template sets every row just as it is.
import csv
import unicode
import ./english
import ./notices
import ./results { Results }

// The numbers are ids.
data Row { title: Int, winner: Int }

// The list has no place for a notice, so while there is one, there's no list.
pub fn write(results: Results) -> Text? {
  spec titles = results.book.vote.titles
  spec is_made_up = any title in titles { title.is_made_up }
  spec is_unchecked = any title in titles {
    any _, stray in title.strays { stray.recipient is none and stray.votes > 0 }
  }

  spec has_winner = any title in titles { results.fate(title.id) is :won(_) }
  claim (result is none) == (is_made_up or is_unchecked or not has_winner)

  if not notices.all(results.book.vote).is_empty() { return none }
  listed = rows(results)
  if listed.is_empty() { return none }
  lines = listed.map(row => line(results.title_name(row.title), results.student_name(row.winner)))
  "Title\tWinner\n{lines.join("")}"
}

// A row can't say "Tied" or "Could change", so only a winner who is final gets one.
fn rows(results: Results) -> List<Row> {
  spec vote = results.book.vote
  claim result.map(row => row.title)
    == vote.titles.map(title => title.id).filter(id => results.fate(id) is :won(_))
  claim every row in result { results.fate(row.title) == :won(row.winner) }

  // Nobody is printed under a title that they didn't win.
  claim every row in result {
    if vote.has_distinct_ids() {
      any won in results.awards.winners { won.title == row.title and won.student == row.winner }
    }
  }

  results.book.vote.titles.filter_map(title => if results.fate(title.id) is :won(winner) {
    Row { title: title.id, winner }
  } else {
    none
  })
}

fn line(title: Str, winner: Str) -> Text {
  var text = ""
  csv.add_exact_row(
    edit text,
    [single_spaced(title), single_spaced(winner)],
    '\t',
    line_ending: :lf,
  )
  text
}

fn single_spaced(name: Str) -> Text { unicode.words(name).join(" ") }

// What the page says when the list has been copied, or when there's none to copy.
pub fn report(results: Results) -> Text {
  warnings = notices.all(results.book.vote)
  if not warnings.is_empty() { return "Nothing was copied. {warnings.join(" ")}" }

  var empty = List<Text>(), waiting = List<Text>()
  for title in results.book.vote.titles {
    match results.fate(title.id) {
      :won(_) => {}
      :won_for_now(_) | :tied(_) | :undecided(_) => waiting.push(title.name)
      :empty => empty.push(title.name)
    }
  }

  copied = rows(results).size
  var text = "There are no winners to copy."
  if copied == 0 and waiting.is_empty() { return text }
  if copied > 0 { text = "Copied {copied.with_noun("title", "titles")}." }
  if not empty.is_empty() { text += " Left out as empty: {english.listed(empty)}." }
  if not waiting.is_empty() {
    text += " Left out until the committee rules: {english.listed(waiting)}."
  }

  text
}
