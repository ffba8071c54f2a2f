// Small pieces of English that several parts of the page use.
import unicode

// "Ana", "Ana and Ben", or "Ana, Ben and Cy".
pub fn listed(items: [Text]) -> Text {
  if items.size < 2 { return items.join("") }
  "{items[..items.size - 1].join(", ")} and {items[items.size - 1]}"
}

// Names that read alike have the same key. A page draws any run of spaces as one, and each keyboard
// has its own apostrophe and hyphen.
pub fn sort_key(name: Str) -> Text {
  var plain = ""
  for letter in name.chars {
    match letter {
      '‘' | '’' | 'ʼ' => plain.add("'")
      '\u{2010}'..='\u{2015}' => plain.add("-")
      else => if not unicode.is_default_ignorable(letter) { plain.push_char(letter) }
    }
  }

  unicode.name_key(unicode.words(plain).join(" "))
}

pub fn is_blank(name: Str) -> Bool { sort_key(name).is_empty() }

pub fn is_same_name(name: Str, other: Str) -> Bool { sort_key(name) == sort_key(other) }

// People who are level are always shown in alphabetical order, which decides nothing.
pub fn alphabetical(names: [Text]) -> List<Text> { names.sorted_by(name => sort_key(name)) }

pub fn votes(count: Int) -> Text { count.with_noun("vote", "votes") }

pub fn percent(part: Int, whole: Int) -> Text {
  "{if whole == 0 { 0 } else { (part * 200 + whole) / (whole * 2) }}%"
}

pub fn shortened(text: Str, most: Int) -> Text {
  if text.char_count() <= most { return text }
  var start = ""
  for letter in text.chars {
    if start.char_count() < most - 1 { start.push_char(letter) }
  }

  "{start.trim()}…"
}

expect shortened("Zoë Adams", 9) == "Zoë Adams" and shortened("Zoë Adams", 5) == "Zoë…"
expect percent(1, 3) == "33%" and percent(2, 3) == "67%" and percent(0, 0) == "0%"
expect listed([]) == "" and listed(["Ana"]) == "Ana"
expect listed(["Ana", "Ben", "Cy"]) == "Ana, Ben and Cy"
