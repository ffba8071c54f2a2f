import ./rules/vote { Stray }

// This is as the page saved it before it counted ballots.
const older = `{"vote":{"students":[{"id":2,"name":"Ana","groups":[],"look":2}],"titles":[{"id":1,"name":"Funniest","tally":[[2,9]],"removed":[4],"is_made_up":false}]},"rules":{"eligibility":[],"minimums":[],"limit":1,"keeps":[],"tiebreaks":[]},"rulings":[],"next_id":4}`

test "a yearbook from before ballots were counted opens as it was" {
  book = read(older) else panic("it wasn't read")
  expect book.vote.titles.map(title => (title.votes_for(2), title.total())) == [(9, 13)]
  expect json.encode(book).replace(`"strays":{},`, "").replace(`"choices":{},`, "") == older
}

test "a yearbook whose spellings don't agree with its choices or its counts isn't read" {
  var book = read(older) else panic("it wasn't read")
  book.choices["anna"] = Choice { spelling: "Anna", recipient: :student(2) }
  book.vote.titles[0].strays["anna"] = Stray { spelling: "Anna", votes: 9, recipient: :student(2) }
  expect read(json.encode(book)) == book
  match each(0..4) {
    0 => book.vote.titles[0].strays["anna"].votes = 10
    1 => book.vote.titles[0].strays["anna"].recipient = :nobody
    2 => book.choices.clear()
    else => book.choices["zed"] = Choice { spelling: "Zed", recipient: :student(99) }
  }

  expect read(json.encode(book)) is none
}
