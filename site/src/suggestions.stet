// What the page suggests for a spelling. The order decides nothing: no vote moves until someone
// picks.
import unicode
import ./naming
import ./rules/vote { Student }

pub type Pick = student(Int) | new_student | nobody

pub table Section | heading: Str {
  alike           | "Similar names"
  neither         | "Not in the class"
  others          | "The rest of the class"
}

pub data Suggestion { pick: Pick, label: Text, section: Section }

// A name, taken apart once since it's compared with many others.
type Name { key: Text, letters: List<Char>, words: List<Text> }

const word_breaks = " ,.;/()\"“”-"

fn Name.new(text: Str) -> Name {
  key = naming.identity_key(text)
  var letters = List<Char>(), spaced = ""
  for letter in key.chars {
    letters.push(letter)
    spaced.push_char(if word_breaks.contains("{letter}") { ' ' } else { letter })
  }

  Name { key, letters, words: unicode.words(spaced).map(word => copy word) }
}

pub type Class { members: List<(Student, Name)> }

pub fn Class.new(students: [Student]) -> Class {
  members = students.map(student => (student, Name(student.name)))
  Class { members: members.sorted_by(((_, name)) => name.key) }
}

const most_differences = 2

// The students who share a word with the spelling or differ by two letters at most come first, the
// nearest at the top.
pub fn Class.suggestions(self, spelling: Str, search: Str) -> List<Suggestion> {
  (wanted, sought) = (Name(spelling), naming.identity_key(search))
  var alike = List<(Int, Suggestion)>(), others = List<Suggestion>()
  for (student, name) in @members {
    if not name.key.contains(sought) { continue }
    suggestion = Suggestion { pick: :student(student.id), label: student.name, section: :others }
    if name.is_like(wanted) {
      alike.push(
        (distance(name.letters, wanted.letters), Suggestion { ..suggestion, section: :alike })
      )
    } else {
      others.push(suggestion)
    }
  }

  var neither: List<Suggestion> = [
    Suggestion { pick: :new_student, label: "New student", section: :neither },
    Suggestion { pick: :nobody, label: "Nobody", section: :neither },
  ]

  // A student of this very name may have joined the class since the ballots were pasted.
  if @members.any(((_, name)) => name.key == wanted.key) { neither.remove(0) }
  neither.retain(suggestion => naming.identity_key(suggestion.label).contains(sought))
  alike.sorted_by(((apart, _)) => apart).map(((_, suggestion)) => suggestion) + neither + others
}

fn Name.is_like(self, other: Name) -> Bool {
  @words.any(word => other.words.has(word))
    or ((@letters.size - other.letters.size).abs() <= most_differences
      and distance(@letters, other.letters) <= most_differences)
}

// The fewest letters that have to be added, dropped or changed to make one into the other.
fn distance(one: [Char], other: [Char]) -> Int {
  var row = List<Int>.filled_by(other.size + 1, at => at)
  for done, letter in one {
    var diagonal = row[0]
    row[0] = done + 1
    for at, against in other {
      above = row[at + 1]
      row[at + 1] = min(diagonal + Int(letter != against), min(above, row[at]) + 1)
      diagonal = above
    }
  }

  row[other.size]
}
