// The class, the titles that it voted on, and the tallies.

pub const max_votes = 99_999

pub type Votes = Int where 0 <= it <= max_votes, "Votes are a whole number from 0 to 99,999."

// `wish` is the title that the student asked to keep, and `look` chooses their portrait.
pub data Student {
  key id: Int,
  name: Text,
  groups: List<Text> = [],
  wish: Int? = none,
  look: Int = 0,
}

// Whom the committee takes a spelling to mean.
pub type Recipient = student(Int) | nobody

// A title's votes for one spelling that was no student's name. They're unchecked until they have a
// recipient. If that's a student, they're part of the student's count in the tally.
pub data Stray { spelling: Text, votes: Votes, recipient: Recipient? = none }

pub fn Stray.is_for(self, student: Int) -> Bool { @recipient == some(:student(student)) }

// `tally` has the votes for each student, by id, and `removed` the counts of those who have since
// been removed from the class. `strays` goes by the key that names are compared by.
pub data Title {
  key id: Int,
  name: Text,
  tally: Map<Int, Votes> = Map(),
  removed: List<Votes> = [],
  strays: Map<Text, Stray> = Map(),
  is_made_up: Bool = false,
}

pub data Vote { students: List<Student> = [], titles: List<Title> = [] }

pub spec fn Vote.has_distinct_ids(self) -> Bool {
  @students.all_distinct(student => student.id) and @titles.all_distinct(title => title.id)
}

pub fn Title.votes_for(self, student: Int) -> Votes { @tally.get(student) else 0 }

// Nothing of the old count outlasts this.
pub fn Title.replace_tally(edit self, take tally: Map<Int, Votes>, is_made_up: Bool) {
  self = Title { id: @id, name: @name, tally, removed: [], strays: Map(), is_made_up }
}

// Every vote that was cast counts, including those for students who can't win or were removed, and
// those that are unchecked or for nobody.
pub spec fn Title.votes_cast(self) -> Int {
  @tally.values().sum()
    + @removed.sum()
    + @strays.values()
      .sum(stray => if stray.recipient is some(:student(_)) { 0 } else { stray.votes })
}

pub fn Title.total(self) -> Int {
  claim result == @votes_cast()

  var total = 0
  for _, votes in @tally { total += votes }
  total + @removed_votes() + @unchecked_votes() + @votes_for_nobody()
}

pub fn Title.removed_votes(self) -> Int { @removed.sum() }

pub fn Title.unchecked_votes(self) -> Int { @strays_for(none) }

pub fn Title.votes_for_nobody(self) -> Int { @strays_for(:nobody) }

fn Title.strays_for(self, recipient: Recipient?) -> Int {
  claim result
    == @strays.values().sum(stray => if stray.recipient == recipient { stray.votes } else { 0 })

  var sum = 0
  for _, stray in @strays {
    if stray.recipient == recipient { sum += stray.votes }
  }

  sum
}

// This replaces all of the student's votes, so no spelling can take any of them away later.
pub fn Title.set_votes(edit self, student: Int, votes: Votes) {
  claim @votes_for(student) == votes and every _, stray in @strays { not stray.is_for(student) }
  claim @votes_cast() == (old self).votes_cast() - (old self).votes_for(student) + votes

  @set_count(student, votes)
  @strays.retain((_, stray) => not stray.is_for(student))
}

fn Title.set_count(edit self, student: Int, votes: Votes) {
  if votes == 0 { @tally.swap_remove(student) } else { @tally[student] = votes }
}

// A count would be more than `max_votes`.
pub data TooManyVotes { title: Text }

pub fn TooManyVotes.message(self) -> Text {
  "That would make a count of more than {max_votes.with_commas()} votes for {@title}."
}

// Gives a spelling's votes to a recipient, or to none, and takes them from whoever had them.
pub fn Title.assign(edit self, key: Str, recipient: Recipient?) {
  claim @votes_cast() == (old self).votes_cast()
  claim if fails { identical(self, old self) } else { @follows_from(old self, key, recipient) }
  claim fails == (old self).would_overflow(key, recipient)

  stray = copy (@strays.get(key) else return)
  if stray.recipient == recipient { return }
  if recipient is some(:student(to)) {
    @set_count(to, Votes.of(@votes_for(to) + stray.votes) else fail TooManyVotes { title: @name })
  }

  if stray.recipient is some(:student(from)) { @set_count(from, @votes_for(from) - stray.votes) }
  @strays[key].recipient = recipient
}

pub spec fn Title.would_overflow(self, key: Str, recipient: Recipient?) -> Bool {
  @strays.get(key) is some(stray)
    and recipient is some(:student(student))
    and stray.recipient != recipient
    and @votes_for(student) + stray.votes > max_votes
}

// One spelling's votes have left whoever had them and gone to the recipient, and no others moved.
pub spec fn Title.follows_from(self, before: Title, key: Str, recipient: Recipient?) -> Bool {
  stray = before.strays.get(key) else return identical(self, before)
  identical(self, Title { ..before, tally: @tally, strays: @strays })
    and @strays.get(key) == Stray { ..stray, recipient }
    and (every other: Text {
      other == key or @strays.get(other) == before.strays.get(other)
    })
    and every student: Int {
      @votes_for(student)
        == before.votes_for(student)
          - (if stray.recipient == some(:student(student)) { stray.votes } else { 0 })
          + (if recipient == some(:student(student)) { stray.votes } else { 0 })
    }
}

pub fn Title.give_unchecked_to_nobody(edit self) {
  claim @votes_cast() == (old self).votes_cast()
  claim identical(self, Title { ..old self, strays: @strays })

  for _, edit stray in @strays {
    if stray.recipient is none { stray.recipient = :nobody }
  }
}

// The student's votes were cast all the same, so they stay in the total.
pub fn Title.remove_student(edit self, student: Int) {
  if @tally.swap_remove(student) is some(votes) { @removed.push(votes) }
  @strays.retain((_, stray) => not stray.is_for(student))
}

pub fn Vote.student(self, id: Int) -> read Student {
  @students.first_where(student => student.id == id) else panic("no student has this id")
}

pub fn Vote.name_of(self, recipient: Recipient) -> Text {
  match recipient {
    :student(id) => @student(id).name
    :nobody => "Nobody"
  }
}

pub fn Vote.title(self, id: Int) -> read Title {
  @titles.first_where(title => title.id == id) else panic("no title has this id")
}
