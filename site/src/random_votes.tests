// Small random classes that are full of ties, for holding what the page says and draws against the
// rounds.
import random
import ./results { Results }
import ./rules/board { Entry }
import ./rules/model { random_rules, random_ruling, random_vote }
import ./yearbook { Yearbook }

// A random yearbook, in which the committee has made up to three rulings.
pub fn random_results(seed: u64) -> Results {
  var rng = random.new(seed)
  var book = Yearbook { vote: random_vote(edit rng), rules: random_rules(edit rng) }
  for _ in 0..rng.below(4) {
    ties = Results(book).awards.ties
    if not ties.is_empty() { book.rulings.push(random_ruling(edit rng, ties, book.vote)) }
  }

  Results(book)
}

pub fn students_for(entries: [Entry], title: Int) -> Set<Int> {
  Set.of(entries.filter(entry => entry.title == title).map(entry => entry.student))
}
