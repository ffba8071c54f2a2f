// The spellings on ballots that were no student's name, and the committee's choices for them.
import ./rules/vote { Recipient, Stray, Title }
import ./yearbook { Choice, Yearbook }

// `votes` is the sum over every title, and `recipient` is none while it's unchecked.
pub data Spelling { key: Text, text: Text, votes: Int, recipient: Recipient? }

// The spellings with the most votes come first.
pub fn to_check(book: Yearbook) -> List<Spelling> {
  var found = Map<Text, Spelling>()
  for title in book.vote.titles {
    for key, stray in title.strays {
      if stray.recipient is not none { continue }
      first = Spelling { key, text: stray.spelling, votes: 0, recipient: none }
      found.get_or_insert(key, first).votes += stray.votes
    }
  }

  found.values().sorted_by(spelling => (-spelling.votes, spelling.key))
}

// These are in alphabetical order, so that none moves when it's changed.
pub fn chosen(book: Yearbook) -> List<Spelling> {
  book.choices
    .map((key, choice) => Spelling {
      key,
      text: choice.spelling,
      votes: book.vote.titles.sum(title => title.strays.get(key)?.votes else 0),
      recipient: choice.recipient,
    })
    .sorted_by(spelling => spelling.key)
}

spec fn have_same_votes_cast(titles: [Title], others: [Title]) -> Bool {
  titles.size == others.size
    and every at, title in titles { title.votes_cast() == others[at].votes_cast() }
}

// Makes or changes a choice, or withdraws it if the recipient is none.
pub fn choose(edit book: Yearbook, spelling: Spelling, recipient: Recipient?) {
  require recipient is not some(:student(id)) or book.vote.students.any(each => each.id == id)
  claim if (old book).has_sound_ids() { book.has_sound_ids() }
  claim have_same_votes_cast(book.vote.titles, (old book).vote.titles)
  claim if fails { identical(book, old book) }
  claim fails
    == any title in (old book).vote.titles { title.would_overflow(spelling.key, recipient) }

  // In every title, just that spelling's votes move.
  claim if succeeds {
    every at, title in book.vote.titles {
      title.follows_from((old book).vote.titles[at], spelling.key, recipient)
    }
  }

  var titles = copy book.vote.titles
  for edit title in titles { title.assign(spelling.key, recipient) }
  book.vote.titles = titles
  match recipient {
    some(made) => book.choices[spelling.key] = Choice { spelling: spelling.text, recipient: made }
    none => book.choices.swap_remove(spelling.key)
  }
}

pub fn choose_new_student(edit book: Yearbook, spelling: Spelling) {
  claim if (old book).has_sound_ids() { book.has_sound_ids() }
  claim have_same_votes_cast(book.vote.titles, (old book).vote.titles)

  student = book.add_student(spelling.text)
  choose(edit book, spelling, :student(student))
}

pub fn count_rest_as_nobody(edit book: Yearbook) {
  claim if (old book).has_sound_ids() { book.has_sound_ids() }
  claim have_same_votes_cast(book.vote.titles, (old book).vote.titles)
  claim every at, title in book.vote.titles {
    identical(title.tally, (old book).vote.titles[at].tally)
  }

  for spelling in to_check(book) {
    book.choices[spelling.key] = Choice { spelling: spelling.text, recipient: :nobody }
  }

  for edit title in book.vote.titles { title.give_unchecked_to_nobody() }
}
