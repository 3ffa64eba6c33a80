// The reasons why a call is refused.

pub type Problem = invalid_name(Text) | reserved_prefix(Text) | empty_namespace

Problem is Shown {
  fn text(self) -> LogLine {
    match self {
      :invalid_name(name) => "{name} isn't an XML name without a colon"
      :reserved_prefix(prefix) => "XML reserves the prefix {prefix}"
      :empty_namespace => "a namespace's URI can't be empty; a plain name is in no namespace"
    }
  }
}
