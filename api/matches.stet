// The matches that XPath 1.0 has no function for.
//
// None of them is written with `=`, since Java may throw an error for that inside `not(…)`.

part of xpath

pub fn String.ends_with(self, suffix: any Textual) -> Boolean {
  wanted = suffix.to_string()

  // The engine has to measure even a plain suffix, since an emoji is two characters to Java.
  start = @length().minus(wanted.length()).plus(1)
  @substring_from(start).starts_with(wanted)
}
