// The warnings that go ahead of all the results, since the votes of one title can move another.
import ./made_up
import ./rules/vote { Vote }
import ./words

pub fn all(vote: Vote) -> List<Text> {
  var found = List<Text>()
  if made_up.notice(vote) is some(notice) { found.push(notice) }
  if of_unchecked(vote) is some(notice) { found.push(notice) }
  found
}

pub fn of_unchecked(vote: Vote) -> Text? {
  claim (result is none) == every title in vote.titles {
    every _, stray in title.strays { stray.recipient is not none or stray.votes == 0 }
  }

  votes = vote.titles.sum(title => title.unchecked_votes())
  if votes == 0 { return none }
  verb = if votes == 1 { "has a name" } else { "have names" }
  "{words.votes(votes)} {verb} to check. Don’t publish these results."
}
