// Decides whether two names are one student, title, group, voter or spelling.
import unicode

// Names that read alike have the same key. A page draws any run of spaces as one, and each keyboard
// has its own apostrophe and hyphen. Choices and unchecked spellings are saved under these keys.
pub fn identity_key(name: Str) -> Text {
  var plain = ""
  for letter in name.chars {
    match letter {
      '‘' | '’' | 'ʼ' => plain.add("'")
      '\u{2010}'..='\u{2015}' => plain.add("-")
      else => if not unicode.is_default_ignorable(letter) { plain.push_char(letter) }
    }
  }

  unicode.name_key(unicode.words(plain).join(" "))
}

pub fn is_blank(name: Str) -> Bool { identity_key(name).is_empty() }

pub fn is_same_name(name: Str, other: Str) -> Bool { identity_key(name) == identity_key(other) }

// People who are level are always shown in alphabetical order, which decides nothing.
pub fn alphabetical(names: [Text]) -> List<Text> { names.sorted_by(name => identity_key(name)) }
