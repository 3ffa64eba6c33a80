part of output

// What's added is read on from where the source ended, and every part stays where it was.
proof fn appends(source: [u8], added: [u8], strings: [Text]) {
  claim read(source + added) == read(source).after(added)
  claim has_part(source + added, added)
  claim every text in strings {
    if has_part(source, quoted(text.bytes)) { has_part(source + added, quoted(text.bytes)) }
  }

  reading.reads_in_parts(read([]), source, added)
  prove appears_at(source + added, added, source.size)
  prove every text in strings {
    if has_part(source, quoted(text.bytes)) { has_part(source + added, quoted(text.bytes)) }
  } by {
    keeps_part(source, added, quoted(text.bytes))
  }
}

proof fn keeps_part(source: [u8], added: [u8], part: [u8]) {
  claim if has_part(source, part) { has_part(source + added, part) }

  prove every at in 0..=source.size {
    if appears_at(source, part, at) { appears_at(source + added, part, at) }
  }
}
