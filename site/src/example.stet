// The made-up class that the page opens with. Its tallies are chosen to show a long chain, a
// student who is skipped, a title that's left empty and a tie.
import ./rules/clauses { Eligibility, Minimum, Rulebook }
import ./rules/vote { Student, Title, Vote, Votes }
import ./yearbook { Yearbook }

const maya = 1
const theo = 2
const priya = 3
const jonah = 4
const sofia = 5
const dev = 6
const hana = 7
const marcus = 8
const lucy = 9
const omar = 10
const ivy = 11
const ben = 12

const funniest = 21
const best_dressed = 22
const travel = 23

pub fn yearbook() -> Yearbook {
  claim result.has_sound_ids()

  rules = Rulebook {
    eligibility: [
      Eligibility { scope: :every_title, access: :only, who: :group("Seniors") },
      Eligibility { scope: :every_title, access: :closed, who: :group("Yearbook staff") },
    ],
    minimums: [Minimum { scope: :every_title, amount: 10, unit: :votes }],
    keeps: [:most_votes, :biggest_lead],
  }

  Yearbook { vote: Vote { students: students(), titles: titles() }, rules, next_id: 31 }
}

fn students() -> List<Student> {
  [
    Student {
      id: maya,
      name: "Maya Okafor",
      groups: ["Seniors", "Drama club"],
      wish: travel,
      look: 0,
    },
    Student { id: theo, name: "Theo Lindqvist", groups: ["Seniors"], look: 1 },
    Student { id: priya, name: "Priya Raman", groups: ["Seniors"], look: 2 },
    Student { id: jonah, name: "Jonah Weiss", groups: ["Seniors", "Drama club"], look: 3 },
    Student { id: sofia, name: "Sofia Marquez", groups: ["Seniors"], look: 4 },
    Student { id: dev, name: "Dev Patel", groups: ["Seniors", "Drama club"], look: 5 },
    Student { id: hana, name: "Hana Sato", groups: ["Seniors"], look: 6 },
    Student { id: marcus, name: "Marcus Bell", groups: ["Seniors", "Varsity"], look: 7 },
    Student { id: lucy, name: "Lucy Tran", groups: ["Seniors", "Varsity"], look: 18 },
    Student { id: omar, name: "Omar Haddad", groups: ["Seniors"], look: 19 },
    Student { id: ivy, name: "Ivy Chen", groups: ["Seniors", "Yearbook staff"], look: 16 },
    Student { id: ben, name: "Ben Carter", groups: ["Juniors"], look: 21 },
  ]
}

fn titles() -> List<Title> {
  [
    title(funniest, "Funniest", [(maya, 48), (jonah, 31), (dev, 17), (ben, 12), (lucy, 6)]),
    title(best_dressed, "Best Dressed", [
      (maya, 41),
      (theo, 33),
      (sofia, 22),
      (hana, 11),
      (omar, 5),
    ]),
    title(travel, "Most Likely to Travel the World", [
      (maya, 37),
      (ivy, 29),
      (priya, 24),
      (omar, 15),
      (lucy, 7),
    ]),
    title(24, "Best Smile", [(theo, 28), (sofia, 26), (maya, 21), (marcus, 14)]),
    title(25, "Most Artistic", [(sofia, 23), (hana, 19), (ivy, 18), (lucy, 9)]),
    title(26, "Future President", [(priya, 44), (omar, 25), (dev, 13), (jonah, 8)]),
    title(27, "Most Athletic", [(marcus, 35), (lucy, 35), (theo, 12), (ben, 10)]),
    title(28, "Best Singer", [(marcus, 27), (dev, 20), (hana, 8)]),
    title(29, "Biggest Bookworm", [(jonah, 30), (priya, 18), (ivy, 16)]),
    title(30, "Always Late", [(hana, 16), (ben, 14), (jonah, 9), (dev, 7)]),
  ]
}

fn title(id: Int, name: Str, votes: [(Int, Votes)]) -> Title {
  Title { id, name, tally: Map.of(votes, pair => pair) }
}
