// The warnings that go ahead of all the results, since the votes of one title can move another.
import ./english
import ./rules/vote { Vote }

// The screens, the printouts, the minutes and the list for layout all go by this list.
pub fn all(vote: Vote) -> List<Text> {
  var found = List<Text>()
  if of_made_up(vote) is some(notice) { found.push(notice) }
  if of_unchecked(vote) is some(notice) { found.push(notice) }
  found
}

pub fn of_made_up(vote: Vote) -> Text? {
  claim (result is none) == every title in vote.titles { not title.is_made_up }

  marked = vote.titles.count(title => title.is_made_up)
  if marked == 0 { return none }
  verb = if marked == 1 { "has" } else { "have" }
  warning("{marked} of {vote.titles.size.with_noun("title", "titles")} {verb} made-up votes")
}

pub fn of_unchecked(vote: Vote) -> Text? {
  claim (result is none) == every title in vote.titles {
    every _, stray in title.strays { stray.recipient is not none or stray.votes == 0 }
  }

  votes = vote.titles.sum(title => title.unchecked_votes())
  if votes == 0 { return none }
  verb = if votes == 1 { "has a name" } else { "have names" }
  warning("{english.votes(votes)} {verb} to check")
}

fn warning(reason: Str) -> Text { "{reason}. Don’t publish these results." }
