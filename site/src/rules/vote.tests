const ana = 1
const ben = 2

// Ana has 1 vote by name and Ben has 2, and two spellings are unchecked.
fn funniest() -> Title {
  var title = Title { id: 9, name: "Funniest" }
  title.set_votes(ana, 1)
  title.set_votes(ben, 2)
  title.strays["anna"] = Stray { spelling: "Anna", votes: 4 }
  title.strays["idk"] = Stray { spelling: "idk", votes: 8 }
  title
}

// The votes for Ana, Ben, nobody and removed students, then those unchecked and those cast.
fn sums(title: Title) -> List<Int> {
  [
    title.votes_for(ana), title.votes_for(ben), title.votes_for_nobody(), title.removed_votes(),
    title.unchecked_votes(), title.total(),
  ]
}

test "a spelling's votes go from one recipient to the next, and back to being unchecked" {
  var title = funniest()
  title.assign("anna", :student(ana))
  expect sums(title) == [5, 2, 0, 0, 8, 15]
  title.assign("anna", :student(ben))
  expect sums(title) == [1, 6, 0, 0, 8, 15]
  title.assign("anna", :nobody)
  expect sums(title) == [1, 2, 4, 0, 8, 15]
  title.assign("anna", none)
  expect title == funniest()
}

test "a typed count, or a removal, takes in the votes of the student's spellings for good" {
  var typed = funniest()
  typed.assign("anna", :student(ana))
  var removed = copy typed
  typed.set_votes(ana, 3)
  removed.remove_student(ana)
  typed.assign("anna", :student(ben))
  removed.assign("anna", :student(ben))
  expect sums(typed) == [3, 2, 0, 0, 8, 13] and sums(removed) == [0, 2, 0, 5, 8, 15]
}

test "votes that would take a count past its limit stay where they are" {
  var title = funniest()
  title.set_votes(ana, max_votes - 4)
  title.assign("anna", :student(ana))
  title.assign("anna", :student(ana))
  title.assign("idk", :student(ben))
  expect title.assign("idk", :student(ana)) fails TooManyVotes { title: "Funniest" }
  expect sums(title) == [max_votes, 10, 0, 0, 0, max_votes + 10]
}
