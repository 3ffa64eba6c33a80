// The reasons why a call is refused.

pub type Problem = invalid_name(Text)

Problem is Shown {
  fn text(self) -> LogLine {
    match self {
      :invalid_name(name) => "{name} isn't an XML name without a colon"
    }
  }
}
