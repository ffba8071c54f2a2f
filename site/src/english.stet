// Small pieces of English that several parts of the page use.

// "Ana", "Ana and Ben", or "Ana, Ben and Cy".
pub fn listed(items: [Text]) -> Text {
  if items.size < 2 { return items.join("") }
  "{items[..items.size - 1].join(", ")} and {items[items.size - 1]}"
}

pub fn votes(count: Int) -> Text { count.with_noun("vote", "votes") }

pub fn percent(part: Int, whole: Int) -> Text {
  "{if whole == 0 { 0 } else { (part * 200 + whole) / (whole * 2) }}%"
}

pub fn shortened(text: Str, most: Int) -> Text {
  if text.char_count() <= most { return text }
  var start = ""
  for letter in text.chars {
    if start.char_count() < most - 1 { start.push_char(letter) }
  }

  "{start.trim()}…"
}

expect shortened("Zoë Adams", 9) == "Zoë Adams" and shortened("Zoë Adams", 5) == "Zoë…"
expect percent(1, 3) == "33%" and percent(2, 3) == "67%" and percent(0, 0) == "0%"
expect listed([]) == "" and listed(["Ana"]) == "Ana"
expect listed(["Ana", "Ben", "Cy"]) == "Ana, Ben and Cy"
