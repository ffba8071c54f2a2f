const names: List<Text> = ["Zoë Li", "Ben Cole", "Al Reyes", "Ana Reyes", "Jo Smith-Cole"]

fn offered(spelling: Str, search: Str = "") -> List<Offer> {
  Class(List.filled_by(names.size, id => Student { id, name: names[id] })).offers(spelling, search)
}

fn alike(spelling: Str) -> Text {
  offered(spelling).filter(offer => offer.section == :alike).map(offer => offer.label).join(", ")
}

test alike {
  "Anna Reyes" => "Ana Reyes, Al Reyes"
  "COLE,ben"   => "Ben Cole, Jo Smith-Cole"
  "Bne Cole"   => "Ben Cole, Jo Smith-Cole"
  "Benn Kole"  => "Ben Cole"
  "Benny Kole" => ""
  "BenCol"     => "Ben Cole"
  "Zoe Ly"     => "Zoë Li"
  "Zo"         => ""
  "idk"        => ""
}

test "everyone is offered once, with the similar names first" {
  expect offered("ben").map(offer => offer.label)
    == ["Ben Cole", "New student", "Nobody", "Al Reyes", "Ana Reyes", "Jo Smith-Cole", "Zoë Li"]
}

test "a search narrows the offers, and a name that's taken can't be a new student's" {
  expect offered("ben", " COLE").map(offer => offer.label) == ["Ben Cole", "Jo Smith-Cole"]
  expect offered("ben", "nob").map(offer => offer.pick) == [Pick.nobody]
  expect offered("ben cole").all(offer => offer.pick != :new_student)
}

fn plain_distance(one: [Char], other: [Char]) -> Int {
  if one.is_empty() or other.is_empty() { return one.size + other.size }
  changed = plain_distance(one[1..], other[1..]) + Int(one[0] != other[0])
  min(changed, 1 + min(plain_distance(one[1..], other), plain_distance(one, other[1..])))
}

type Picks = List<Bool> where it.size <= 6

test "the distance is the fewest changes" (one: Picks, other: Picks) {
  [first, second] =
    [one, other].map(picks => picks.map(pick => Char(u8(97 + Int(pick))))) else return
  expect distance(first, second) == plain_distance(first, second)
}
