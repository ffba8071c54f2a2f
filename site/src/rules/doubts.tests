fn entry(title: Int, student: Int, votes: Int) -> Entry {
  Entry { title, student, standing: [votes], liking: [votes] }
}

test "doubt spreads down the chain from a tie, and no further" {
  // Students 1 and 2 are tied for title 1. If 2 gets it, title 2 passes to 3, who gives up title 3.
  line: List<Entry> = [
    entry(1, 1, 30), entry(1, 2, 30),
    entry(2, 2, 20), entry(2, 3, 15),
    entry(3, 3, 10), entry(3, 4, 5),
    entry(4, 4, 9),
  ]

  expect doubtful_winners(Board { limit: 1, line }).map(winner => winner.title) == [2, 3]
  expect doubtful_winners(Board { limit: 2, line }).is_empty()
}
