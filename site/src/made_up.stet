// Makes up a vote, for trying a rulebook on tallies that it wasn't written for.
import random { Rng }
import ./rules/vote { Student, Votes }
import ./yearbook { Yearbook }

const voters = 110
const nominees = 6

// One student is far more popular than the rest, since that's the case that the rules are for.
const star_appeal = 4.0

// The old rulings go, because they were about the old votes.
pub fn recount(edit book: Yearbook, seed: Int) {
  claim if (old book).has_sound_ids() { book.has_sound_ids() }
  claim if not book.vote.students.is_empty() {
    every title in book.vote.titles { title.is_made_up }
  }

  if book.vote.students.is_empty() { return }
  var rng = random.new(seed)
  star = book.vote.students[rng.below(book.vote.students.size)].id
  for edit title in book.vote.titles {
    title.replace_tally(tally(book.vote.students, star, edit rng), is_made_up: true)
  }

  book.rulings.clear()
}

fn tally(students: [Student], star: Int, edit rng: Rng) -> Map<Int, Votes> {
  var ids = students.map(student => student.id).filter(id => id != star)
  rng.shuffle(edit ids)
  ids.truncate(nominees - 1)
  ids.push(star)

  // Each nominee has some tickets in a hat, and each voter draws one.
  var hat = List<Int>()
  for id in ids {
    appeal = rng.float() * rng.float() * (if id == star { star_appeal } else { 1.5 })
    hat.grow_by((appeal * 100.0).to_int_clamped(1, 1000), id)
  }

  var counts = Map<Int, Votes>()
  for _ in 0..voters { counts.get_or_insert(hat[rng.below(hat.size)], 0) += 1 }
  counts
}
