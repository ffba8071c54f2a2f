// The whole decision as plain text, for the committee's records.
import ./clause_text { Article }
import ./english
import ./notices
import ./questions
import ./results { Results }
import ./story
import ./yearbook { Yearbook }

pub fn write(results: Results) -> Text {
  claim if notices.of_made_up(results.book.vote) is some(notice) { result.starts_with(notice) }
  claim if notices.of_unchecked(results.book.vote) is some(notice) {
    match notices.of_made_up(results.book.vote) {
      some(first) => result.starts_with("{first}\n\n{notice}")
      none => result.starts_with(notice)
    }
  }

  (notices.all(results.book.vote) + [decision(results)]).join("\n\n")
}

fn decision(results: Results) -> Text {
  sections: List<(Text, List<Text>)> = [
    ("WINNERS", results.book.vote.titles.map(title => "{title.name}: {winner(results, title.id)}")),
    (
      "TIES TO BREAK",
      results.awards.ties.map(
        tie => "{questions.question(results, tie)} {questions.reason(results, tie)}"
      ),
    ),
    ("RULEBOOK", clauses(results.book)),
    (
      "HOW THE TITLES MOVED",
      story.chapters(results).flat_map(chapter => chapter_lines(results, chapter)),
    ),
  ]

  sections
    .filter(((_, lines)) => not lines.is_empty())
    .map(((heading, lines)) => "{heading}\n{lines.join("\n")}\n")
    .join("\n")
}

fn winner(results: Results, title: Int) -> Text {
  names = results.holders(title)
  match results.fate(title) {
    :won(student) => "{names} ({english.votes(results.votes(title, student))})"
    :won_for_now(student) =>
      "{names} ({english.votes(results.votes(title, student))}), unless a ruling moves it"
    :tied(_) => "tied between {names}"
    :undecided(_) => "waiting on a ruling about {names}"
    :empty => "left empty"
  }
}

fn clauses(book: Yearbook) -> List<Text> {
  (vote, rules) = (book.vote, book.rules)
  numbered(:eligibility, rules.eligibility.map(clause => clause_text.eligibility(vote, clause)))
    + numbered(:minimum, rules.minimums.map(clause => clause_text.minimum(vote, clause)))
    + numbered(:limit, ["Nobody holds more than {rules.limit.with_noun("award", "awards")}"])
    + numbered(
      :keep,
      rules.keeps.map(clause => "{Article.keep.heading}: {clause_text.keep(vote, clause)}"),
    )
    + numbered(
      :tiebreak,
      rules.tiebreaks.map(clause => "{Article.tiebreak.heading}: {clause_text.tiebreak(clause)}"),
    )
}

fn numbered(article: Article, texts: [Text]) -> List<Text> {
  List.filled_by(texts.size, at => "{article.cite(at)} {texts[at]}.")
}

fn chapter_lines(results: Results, chapter: story.Chapter) -> List<Text> {
  moves =
    chapter.moves.map(move => "- {results.title_name(move.title)}: {move.sentences.join(" ")}")
  ["{"{chapter.heading}. {chapter.summary}".trim()}"] + moves
}
