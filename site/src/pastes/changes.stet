// The sentences of a preview, which say what a paste would change. They spell out each new name,
// since one may be a typing mistake.
import ../english
import ../yearbook { Yearbook }

pub fn to_titles(before: Yearbook, after: Yearbook, replaced: [Text]) -> List<Text> {
  added = after.vote.titles[before.vote.titles.size..].map(title => title.name)
  if_any("Replaces the votes for", replaced) + if_any("New titles:", added)
}

pub fn to_class(before: Yearbook, after: Yearbook) -> List<Text> {
  added = after.vote.students[before.vote.students.size..].map(student => student.name)
  if_any("New students:", added) + to_groups(before, after)
}

fn if_any(lead: Str, names: [Text]) -> List<Text> {
  if names.is_empty() { [] } else { ["{lead} {english.listed(names)}."] }
}

// A group can decide who is eligible, so nobody joins one unannounced.
fn to_groups(before: Yearbook, after: Yearbook) -> List<Text> {
  known = before.groups()
  old_groups = Map.of(before.vote.students, student => (student.id, student.groups))
  after.groups().filter_map(group => {
    joining = after.vote.students.filter(
      student => student.groups.has(group)
        and not (old_groups.get(student.id)?.has(group) else false)
    )
    if joining.is_empty() { return none }
    named = if known.has(group) { group } else { "a new group, “{group}”" }
    "Adds {english.listed(joining.map(student => student.name))} to {named}."
  })
}
