const ana = Student { id: 1, name: "Ana", groups: ["Seniors"] }
const ben = Student { id: 2, name: "Ben", groups: ["Seniors", "Staff"] }
const cy = Student { id: 3, name: "Cy" }

fn title_with(id: Int, votes: [(Int, Votes)]) -> Title {
  Title { id, name: "Funniest", tally: Map.of(votes, pair => pair) }
}

test "a student has to pass every eligibility clause that covers the title" {
  rules = Rulebook {
    eligibility: [
      Eligibility { scope: :every_title, access: :only, who: :group("Seniors") },
      Eligibility { scope: :title(10), access: :closed, who: :group("Staff") },
      Eligibility { scope: :title(11), access: :closed, who: :student(1) },
    ],
  }

  votes: List<(Int, Votes)> = [(1, 5), (2, 5), (3, 5)]
  bars =
    [10, 11].map(id => [ana, ben, cy].map(student => rules.bar(title_with(id, votes), student)))
  expect bars[0] == [none, some(:ineligible(1)), some(:ineligible(0))]
  expect bars[1] == [some(:ineligible(2)), none, some(:ineligible(0))]
}

test "exactly the minimum is enough, and one vote fewer isn't" {
  rules = Rulebook { minimums: [Minimum { scope: :every_title, amount: 10, unit: :votes }] }
  title = title_with(10, [(1, 10), (2, 9)])
  expect rules.bar(title, ana) is none
  expect rules.bar(title, ben) == :below_minimum(0)
}

test "a share just short of the percentage isn't rounded up to it" {
  rules = Rulebook { minimums: [Minimum { scope: :title(10), amount: 25, unit: :percent }] }
  expect rules.bar(title_with(10, [(1, 50), (2, 150)]), ana) is none
  expect rules.bar(title_with(10, [(1, 50), (2, 151)]), ana) == :below_minimum(0)
  expect rules.bar(title_with(11, [(1, 50), (2, 151)]), ana) is none
}

test "nobody qualifies without a vote, even if there's no minimum" {
  expect Rulebook {}.bar(title_with(10, [(1, 0)]), ana) == :no_votes
  expect Rulebook {}.bar(title_with(10, []), ana) == :no_votes
}
