test "the separator grows until no value holds it" {
  expect ValueList.of(["a", ""]).joined == "||a|"
  expect ValueList.of(["a|b"]).joined == "|-a|b|-"
  expect ValueList.of(["|-", "|+-", "|--"]).separator == "|++"
}

test "a long run of signs doesn't make a long separator" {
  expect ValueList.of(["|" + "-".repeat(1000), "|" + "+".repeat(1000)]).separator == "|-+"
}

// With so few, a value often holds a part of the separator at either end.
type Mark = bar | minus | plus

fn text_of(marks: [Mark]) -> Text { marks.map(mark => "{"|-+".char_list()[Int(mark)]}").join("") }

test "splitting at the separator gives the values back" (marks: List<List<Mark>>) {
  values = marks.map(text_of)
  list = ValueList.of(values)
  pieces = list.joined.split_text(list.separator).map(piece => "{piece}")
  expect pieces == [""] + Set.of(values).keys().sorted() + [""]
}
