test "the folding is the simple one, with no special rules for Turkish" {
  expect folded("ÉΣςẞßſ\u{212a}Iİı") == "éσσßßskiİı"
}

test "characters above U+FFFF aren't folded" {
  expect folded("𐐀𐐨😀") == "𐐀𐐨😀"
  expect translation_for(["𐐀𐐨😀"]) == Translation {}
}

test "only the search strings' letters are translated, and each just once" {
  expect translation_for(["σk 1", "ka"]) == Translation { from: "AK\u{212a}Σς", to: "akkσσ" }
}

test "each character up to U+FFFF is translated to what it folds to, and so are all its cases" {
  var cases = Map<Char, List<Char>>()
  for code in 0..=0xffff {
    char = Char.of(u32(code)) else continue
    cases.get_or_insert(unicode.fold_char(char), []).push(char)
  }

  for wanted, alike in cases {
    expect Int(wanted) <= 0xffff and alike.has(wanted)
    expect alike.all(char => folded("{char}") == "{wanted}")

    translation = translation_for(["{wanted}"])
    expect translation.from.char_list() == alike.filter(char => char != wanted)
    expect translation.to == "{wanted}".repeat(alike.size - 1)
  }
}
