// What a query can yield, and XPath 1.0's rules for strings and numbers (sections 4.2 and 4.4).

pub type Value = nodes(List<Int>) | string(Text) | number(F64) | boolean(Bool)

// Two values are the same if they're described alike. A number is given by its bits.
pub fn Value.describe(self) -> Text {
  match self {
    :nodes(nodes) => "nodes {nodes.map(node => "{node}").join(" ")}"
    :string(text) => "string {text}"
    :number(number) => if number.is_nan() { "number NaN" } else { "number {number.bits()}" }
    :boolean(is_true) => "boolean {is_true}"
  }
}

pub fn to_number(text: Str) -> F64 {
  trimmed = text.trim()
  if trimmed == "-" { return -0.0 }  // It's NaN in the standard, but this is what libxml2 gives.
  digits = trimmed.trim_prefix("-")
  if not digits.bytes.all(byte => byte.is_digit() or byte == '.') { return F64.nan() }
  trimmed.to_float() else F64.nan()
}

pub fn to_text(number: F64) -> Text {
  if number.is_nan() { return "NaN" }
  if number == 0.0 { return "0" }
  if not number.is_finite() {
    return if number < 0.0 { "-Infinity" } else { "Infinity" }
  }

  number.without_exponent()
}

// A half goes up, and a negative number that reaches zero keeps its sign.
pub fn round(number: F64) -> F64 {
  below = number.floor()
  if number - below < 0.5 { below } else { number.ceil() }
}

pub fn before(text: Str, separator: Str) -> Text { text[..text.find_bytes(separator) else 0] }

pub fn after(text: Str, separator: Str) -> Text {
  at = text.find_bytes(separator) else return ""
  text[at + separator.size..]
}

pub fn words(text: Str) -> List<Text> {
  text.split_in(ascii_set(" \t\r\n")).filter(piece => not piece.is_empty()).map(piece => "{piece}")
}

pub fn normalize_space(text: Str) -> Text { words(text).join(" ") }

pub fn translate(text: Str, from: Str, to: Str) -> Text {
  var out = ""
  for char in text.chars {
    match from.char_list().find(char) {
      none => out.push_char(char)
      some(index) => if to.char_list().get(index) is some(swapped) { out.push_char(swapped) }
    }
  }

  out
}

pub fn substring(text: Str, start: F64, length: F64?) -> Text {
  first = round(start)
  end = if length is some(count) { first + round(count) } else { F64.infinity() }
  var out = ""
  for index, char in text.char_list() {
    if first <= F64(index + 1) < end { out.push_char(char) }
  }

  out
}
