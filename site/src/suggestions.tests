const names: List<Text> = ["Zoë Li", "Ben Cole", "Al Reyes", "Ana Reyes", "Jo Smith-Cole"]

fn suggested(spelling: Str, search: Str = "") -> List<Suggestion> {
  Class(List.filled_by(names.size, id => Student { id, name: names[id] }))
    .suggestions(spelling, search)
}

fn alike(spelling: Str) -> Text {
  suggested(spelling).filter(it => it.section == :alike).map(it => it.label).join(", ")
}

test alike {
  "Anna Reyes" => "Ana Reyes, Al Reyes"
  "COLE,ben"   => "Ben Cole, Jo Smith-Cole"
  "Bne Cole"   => "Ben Cole, Jo Smith-Cole"
  "Benn Kole"  => "Ben Cole"
  "Benny Kole" => ""
  "BenCol"     => "Ben Cole"
  "Zoe Ly"     => "Zoë Li"
  "Zo"         => ""
  "idk"        => ""
}

test "everyone is suggested once, with the similar names first" {
  expect suggested("ben").map(it => it.label)
    == ["Ben Cole", "New student", "Nobody", "Al Reyes", "Ana Reyes", "Jo Smith-Cole", "Zoë Li"]
}

test "a search narrows the suggestions, and a name that's taken can't be a new student's" {
  expect suggested("ben", " COLE").map(it => it.label) == ["Ben Cole", "Jo Smith-Cole"]
  expect suggested("ben", "nob").map(it => it.pick) == [Pick.nobody]
  expect suggested("ben cole").all(it => it.pick != :new_student)
}

fn plain_distance(one: [Char], other: [Char]) -> Int {
  if one.is_empty() or other.is_empty() { return one.size + other.size }
  changed = plain_distance(one[1..], other[1..]) + Int(one[0] != other[0])
  min(changed, 1 + min(plain_distance(one[1..], other), plain_distance(one, other[1..])))
}

type Picks = List<Bool> where it.size <= 6

test "the distance is the fewest changes" (one: Picks, other: Picks) {
  [first, second] =
    [one, other].map(picks => picks.map(pick => Char(u8(97 + Int(pick))))) else return
  expect distance(first, second) == plain_distance(first, second)
}
