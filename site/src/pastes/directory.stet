// Finds the student or the title that a paste names, or else adds it.
import ../naming
import ../yearbook { Yearbook }

type Kind = students | titles

// Each id, by the key of its name. If an older yearbook has two names that read alike, it's the
// earlier one's.
pub type Directory { kind: Kind, ids: Map<Text, Int> }

pub fn of_students(book: Yearbook) -> Directory {
  ids = Map.of(
    book.vote.students.reversed(),
    student => (naming.identity_key(student.name), student.id),
  )
  Directory { kind: :students, ids }
}

pub fn of_titles(book: Yearbook) -> Directory {
  ids = Map.of(book.vote.titles.reversed(), title => (naming.identity_key(title.name), title.id))
  Directory { kind: :titles, ids }
}

pub fn Directory.find(self, name: Str) -> Int? { @ids.get(naming.identity_key(name)) }

pub fn Directory.find_or_add(edit self, edit book: Yearbook, name: Str) -> Int {
  key = naming.identity_key(name)
  if @ids.get(key) is some(id) { return id }
  added = match @kind {
    :students => book.add_student(name)
    :titles => book.add_title(name)
  } catch _ {
    panic("the name is new, and isn't blank")
  }

  @ids[key] = added
  added
}
