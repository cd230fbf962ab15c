// Small pieces of English.

pub fn capitalized(text: Str) -> Text {
  // The claim about a deed's day calls this too, so it mustn't be free to change the words.
  claim result.size == text.size
  claim every at in 1..text.size { result[at] == text[at] }
  claim text.is_empty() or result[0] == text[0] or result[0] + ('a' - 'A') == text[0]

  first = text.first_bytes(1)
  "{first.upper_ascii()}{text[first.size..]}"
}

pub fn listed(items: [Text]) -> Text {
  last = items.last() else return ""
  if items.size == 1 { last } else { "{items[..items.size - 1].join(", ")} and {last}" }
}

pub fn signed(number: Int) -> Text {
  if number < 0 { "−{-number}" } else if number > 0 { "+{number}" } else { "±0" }
}

pub fn units(count: Int) -> Text { count.with_noun("unit", "units") }

expect capitalized("the tart") == "The tart" and capitalized("") == ""
expect listed(["a"]) == "a" and listed(["a", "b", "c"]) == "a, b and c"
expect [-2, 0, 3].map(signed) == ["−2", "±0", "+3"]
