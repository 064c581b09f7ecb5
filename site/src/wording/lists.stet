// Joins several things in a sentence.

// As in "a, b and c".
pub fn in_a_sentence(items: [Str]) -> Text {
  if items.size < 2 { return items.join("") }
  "{items[..items.size - 1].join(", ")} and {items[items.size - 1]}"
}

// Names one or more of the four gaps or checks, as in "the Same minute and Right period checks".
pub fn some_of_four(titles: [Str], noun: Str) -> Text {
  match titles.size {
    1 => "the {titles[0]} {noun}"
    2 | 3 => "the {in_a_sentence(titles)} {noun}s"
    else => "all four {noun}s"
  }
}
