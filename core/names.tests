test "XML names are accepted" {
  name = each("a", "_", "h1", "data-id", "a.b", "div", "é", "名前", "a·b", "e\u{301}", "\u{10000}")
  expect checked_name(name) == name
}

test "other text is refused" {
  text = each("", "1a", "-a", ".", "a:b", "·a", "\u{301}e", "a×b", "a\u{a0}", "\u{f0000}")
  expect checked_name(text) fails :invalid_name(_)
}

test "a name has no ASCII but letters, digits and three marks" {
  char = Char(u8(each(0..128)))
  allowed = "abcdefghijklmnopqrstuvwxyzABCDEFGHIJKLMNOPQRSTUVWXYZ0123456789_-."
  expect is_name("a{char}b") == allowed.contains("{char}")
}
