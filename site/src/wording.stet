// Small jobs on words that any sentence may need.

pub fn capitalized(words: Str) -> Text {
  first = words.first_bytes(1)
  "{first.upper_ascii()}{words[first.size..]}"
}

// Joins words as in "a, b or c".
pub fn listed(words: [Text], joiner: Str) -> Text {
  last = words.last() else return ""
  if words.size == 1 { last } else { "{words[..words.size - 1].join(", ")} {joiner} {last}" }
}
