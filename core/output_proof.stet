part of output

// What's added is read on from where the source ended, and every part stays where it was.
proof fn appends(source: [u8], added: [u8], strings: [Text]) {
  claim read(source + added) == read(source).after(added)
  claim has_part(source + added, added)
  claim every text in strings {
    if has_part(source, quoted(text.bytes)) { has_part(source + added, quoted(text.bytes)) }
  }

  prove appears_at(source + added, added, source.size)
}
