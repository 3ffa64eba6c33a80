// Unicode's simple case folding, and how to have an engine apply it with translate().

import unicode

// Characters above U+FFFF stay as they are, since Java would translate each half by itself.
fn folded_char(char: Char) -> Char {
  if Int(char) > 0xffff { char } else { unicode.fold_char(char) }
}

pub fn folded(text: Str) -> Text {
  var out = ""
  for char in text.chars { out.push_char(folded_char(char)) }
  out
}

// For each folded character, the others that fold to it. For σ, those are Σ and ς.
const other_cases: Map<Char, List<Char>> = find_other_cases()

fn find_other_cases() -> Map<Char, List<Char>> {
  var others = Map<Char, List<Char>>()
  for code in 0..=0xffff {
    char = Char.of(u32(code)) else continue
    if folded_char(char) != char { others.get_or_insert(folded_char(char), []).push(char) }
  }

  others
}

// The last two arguments of translate().
pub data Translation { from: Text = "", to: Text = "" }

// Folds just the characters that would become one of those in some folded search strings. Any other
// can't be a part of a match, whether or not it's folded.
pub fn translation_for(searches: [Str]) -> Translation {
  var wanted = Set<Char>()
  for search in searches {
    for char in search.chars { wanted.add(char) }
  }

  var translation = Translation {}
  for char in wanted.keys().sorted() {
    others = other_cases.get(char) else continue
    for other in others {
      translation.from.push_char(other)
      translation.to.push_char(char)
    }
  }

  translation
}
