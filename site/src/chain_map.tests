import ./random_votes { random_results, students_for }

fn student_at(map: ChainMap, y: Int) -> Int {
  map.lanes.first_where(lane => lane.top <= y < lane.top + lane.height)?.student
    else panic("that's in no lane")
}

test "each line on the map is in its holder's lane, and no handover or dead end is left off" (
  seed: u64,
) {
  outcome = random_results(seed)
  map = lay_out(outcome)
  for leg in map.legs { expect student_at(map, leg.y) == leg.student }
  for at, round in outcome.awards.rounds {
    for title in outcome.book.vote.titles {
      (givers, leaders) =
        (students_for(round.released, title.id), students_for(round.leaders, title.id))
      legs = map.legs.filter(leg => leg.round == at and leg.title == title.id)
      ends = map.dead_ends.filter(end => end.round == at and end.title == title.id)
      drawn = Set.of(legs.map(leg => leg.student))
      expect if givers.is_empty() and leaders.size == 1 {
        leaders.has_all(drawn)
      } else {
        drawn == leaders
      }

      expect legs.all(leg => leg.is_tied == (leaders.size > 1))
      expect Set.of(ends.map(end => student_at(map, end.y)))
        == if leaders.is_empty() { givers } else { Set() }
      for leg in legs {
        if leg.is_first {
          expect Set.of(leg.from.map(y => student_at(map, y))) == givers
        }
      }
    }
  }
}
