import ./clauses { Keep, Minimum, Tiebreak }
import ./vote { Student, Title, Votes }

const ana = 0
const ben = 1
const cy = 2

// A row has the votes for Ana, Ben and Cy in one title. Ana asked for title 1, and Ben is a senior.
fn vote_of(rows: [[Votes; 3]]) -> Vote {
  students: List<Student> = [
    Student { id: ana, name: "Ana", wish: 1 },
    Student { id: ben, name: "Ben", groups: ["Seniors"] },
    Student { id: cy, name: "Cy" },
  ]

  titles = List.filled_by(rows.size, id => Title {
    id,
    name: "Title {id}",
    tally: Map.of([ana, ben, cy], at => (at, rows[id][at])),
  })

  Vote { students, titles }
}

fn kept_by_ana(rows: [[Votes; 3]], keeps: List<Keep>) -> List<Int> {
  winners = decide(vote_of(rows), Rulebook { keeps }, []).winners
  winners.filter(winner => winner.student == ana).map(winner => winner.title)
}

test "each keep clause chooses its own title" {
  rows: List<[Votes; 3]> = [[50, 45, 40], [10, 9, 1], [12, 1, 0], [40, 15, 10], [9, 8, 0]]
  expect kept_by_ana(rows, [:most_votes]) == [0]
  expect kept_by_ana(rows, [:own_wish]) == [1]
  expect kept_by_ana(rows, [:biggest_share]) == [2]
  expect kept_by_ana(rows, [:biggest_lead]) == [3]
  expect kept_by_ana(rows, [:named(4)]) == [4]
  expect kept_by_ana([[50, 1, 0], [3, 0, 0]], [:last_in_line]) == [1]
  expect kept_by_ana(rows, []).is_empty()
}

test "a later keep clause only decides what the earlier ones leave level" {
  rows: List<[Votes; 3]> = [[20, 19, 0], [20, 5, 0], [19, 0, 0]]
  expect kept_by_ana(rows, [:most_votes]).is_empty()
  expect kept_by_ana(rows, [:most_votes, :biggest_lead]) == [1]
  expect kept_by_ana(rows, [:biggest_lead, :most_votes]) == [2]
}

test "shares are compared exactly" {
  expect kept_by_ana([[6, 3, 0], [20, 10, 0]], [:biggest_share]).is_empty()
  expect kept_by_ana([[99_999, 99_998, 0], [99_998, 99_997, 0]], [:biggest_share]) == [1]
}

test "each tiebreak chooses its own student, and none outweighs a vote" {
  vote = vote_of([[7, 7, 7], [30, 1, 0], [0, 1, 0]])
  for (clause, first) in [
    (Tiebreak.most_votes_overall, ana),
    (:in_group("Seniors"), ben),
    (:fewest_chances, cy),
  ] {
    rules = Rulebook { limit: 3, tiebreaks: [clause] }
    expect decide(vote, rules, []).winner_of(0) == first
    expect decide(vote, rules, []).winner_of(1) == ana
  }
}

test "a released title is left empty before it goes below the minimum" {
  minimum = Minimum { scope: :every_title, amount: 10, unit: :votes }
  rules = Rulebook { minimums: [minimum], keeps: [:most_votes] }
  awards = decide(vote_of([[40, 0, 0], [30, 9, 0], [20, 0, 10]]), rules, [])
  expect [0, 1, 2].map(title => awards.winner_of(title)) == [some(ana), none, some(cy)]
}

test "a title can't be passed back to a student who went first on level votes" {
  // Ben goes ahead of Ana for title 1, and gives it up for title 2. That leaves Ana last in line.
  vote = vote_of([[20, 0, 18], [9, 9, 0], [0, 30, 0]])
  keep = each(Keep.last_in_line, :biggest_lead)
  rules = Rulebook { keeps: [keep, :most_votes], tiebreaks: [:in_group("Seniors")] }
  awards = decide(vote, rules, [])
  expect [0, 1, 2].map(title => awards.winner_of(title)) == [some(cy), some(ana), some(ben)]
}
