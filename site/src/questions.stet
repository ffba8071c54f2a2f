// Puts ties and rulings into words.
import ./english
import ./naming
import ./results { Results }
import ./rules/ruling { Ruling, Tie }

// A student who could be given a title, or a title that a student could keep.
pub data TieOption { key id: Int, name: Text, title: Int, student: Int }

pub fn options(results: Results, tie: Tie) -> List<TieOption> {
  found = tie.options.map(id => match tie.subject {
    :title(title) => TieOption { id, name: results.student_name(id), title, student: id }
    :student(student) => TieOption { id, name: results.title_name(id), title: id, student }
  })

  found.sorted_by(option => naming.identity_key(option.name))
}

pub fn question(results: Results, tie: Tie) -> Text {
  match tie.subject {
    :title(id) => "Who gets {results.title_name(id)}?"
    :student(id) if tie.seats == 1 => "Which title does {results.student_name(id)} keep?"
    :student(id) => "Which {tie.seats} titles does {results.student_name(id)} keep?"
  }
}

pub fn reason(results: Results, tie: Tie) -> Text {
  level = options(results, tie)
  names = english.listed(level.map(option => option.name))
  match tie.subject {
    :title(id) => "{names} have {english.votes(results.votes(id, level[0].student))} each, and no clause separates them."
    :student(_) => "No clause separates {names}, and there’s room for only {tie.seats} of them."
  }
}

pub fn verdict(results: Results, ruling: Ruling) -> Text {
  level = options(results, ruling.tie)
  chosen =
    english.listed(level.filter(option => ruling.chosen.has(option.id)).map(option => option.name))
  others = english.listed(
    level.filter(option => not ruling.chosen.has(option.id)).map(option => option.name)
  )
  match ruling.tie.subject {
    :title(id) => "{chosen} goes ahead of {others} for {results.title_name(id)}."
    :student(id) => "{results.student_name(id)} keeps {chosen} rather than {others}."
  }
}

pub fn why_unused(results: Results, ruling: Ruling) -> Text {
  if ruling.is_current(results.book.vote) {
    return "Not in use, because this exact tie doesn’t come up now."
  }

  counts = ruling.votes.values()
  figures = if counts.all(count => count == counts[0]) {
    "{english.votes(counts[0])} each"
  } else {
    english.listed(
      options(results, ruling.tie)
        .map(option => "{english.votes(ruling.votes[option.id])} for {option.name}")
    )
  }

  "Not in use, because the votes have changed. It was made at {figures}."
}

// What an option would do beyond giving its own title to its own student.
pub fn consequences(results: Results, tie: Tie, option: TieOption) -> Text {
  var book = copy results.book
  book.rulings.push(Ruling(tie, Set.of([option.id]), book.vote))
  after = Results(book)
  moved = after.moved_since(results)
    .filter(title => title != option.title or after.awards.winner_of(title) != option.student)
  if moved.is_empty() { return "Nothing else moves." }
  settled = moved.filter(title => not after.fate(title).is_waiting())
  waiting = moved.size - settled.size
  var news = settled.map(title => {
    name = after.title_name(title)
    if after.fate(title) is :empty {
      "{name} is left empty"
    } else {
      "{name} goes to {after.holders(title)}"
    }
  })

  if waiting > 0 {
    news.push("{waiting.with_noun("title needs", "titles need")} another ruling")
  }

  "Then {english.listed(news)}."
}
