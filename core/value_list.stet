// Many values in one string, which an engine searches with a single call. Java would refuse a
// comparison for each of them, since it allows only 100 operators.

// `joined` has the separator before and after each value, and nowhere else.
pub data ValueList { joined: Text, separator: Text }

pub fn ValueList.of(values: [Str]) -> ValueList {
  claim every value in values { not value.contains(result.separator) }

  separator = unused_separator(values)

  // With the apostrophes last, two literals are enough, unless one value has both kinds of mark.
  var in_order = values.sorted_by(value => (value.has('\''), value))
  in_order.dedup()

  var joined = copy separator
  for value in in_order { joined.add("{value}{separator}") }
  ValueList { joined, separator }
}

// The values may hold every character there is, so this is a bar and as many signs as it takes.
// With a bar only at its start, it can't be found half in a value and half in a separator.
// allow(may-not-terminate): each sign at least halves how often it's found.
fn unused_separator(values: [Str]) -> Text {
  var separator = "|"
  while values.any(value => value.contains(separator)) {
    (minus, plus) = ("{separator}-", "{separator}+")
    separator = if count_in(values, minus) <= count_in(values, plus) { minus } else { plus }
  }

  separator
}

fn count_in(values: [Str], part: Str) -> Int { values.sum(value => value.count(part)) }
