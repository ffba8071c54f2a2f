// The class, the titles that it voted on, and the tallies.

pub const max_votes = 99_999

pub type Votes = Int where 0 <= it <= max_votes, "Votes are a whole number from 0 to 99,999."

// `wish` is the title that the student asked to keep, and `look` chooses their portrait.
pub data Student {
  key id: Int,
  name: Text,
  groups: List<Text> = [],
  wish: Int? = none,
  look: Int = 0,
}

// `tally` has the votes for each student, by id, and `removed` the counts of those who have since
// been removed from the class.
pub data Title {
  key id: Int,
  name: Text,
  tally: Map<Int, Votes> = Map(),
  removed: List<Votes> = [],
  is_made_up: Bool = false,
}

pub data Vote { students: List<Student> = [], titles: List<Title> = [] }

pub spec fn Vote.has_distinct_ids(self) -> Bool {
  @students.all_distinct(student => student.id) and @titles.all_distinct(title => title.id)
}

pub fn Title.votes_for(self, student: Int) -> Votes { @tally.get(student) else 0 }

// Nothing of the old count outlasts this.
pub fn Title.replace_tally(edit self, take tally: Map<Int, Votes>, is_made_up: Bool) {
  self = Title { id: @id, name: @name, tally, removed: [], is_made_up }
}

// Every vote that was cast counts, including those for students who can't win or were removed.
pub spec fn Title.votes_cast(self) -> Int { @tally.values().sum() + @removed.sum() }

pub fn Title.total(self) -> Int {
  claim result == @votes_cast()

  var total = 0
  for _, votes in @tally { total += votes }
  total + @removed_votes()
}

pub fn Title.removed_votes(self) -> Int { @removed.sum() }

// The student's votes were cast all the same, so they stay in the total.
pub fn Title.remove_student(edit self, student: Int) {
  if @tally.swap_remove(student) is some(votes) { @removed.push(votes) }
}

pub fn Vote.student(self, id: Int) -> read Student {
  @students.first_where(student => student.id == id) else panic("no student has this id")
}

pub fn Vote.title(self, id: Int) -> read Title {
  @titles.first_where(title => title.id == id) else panic("no title has this id")
}
