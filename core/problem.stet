// The reasons why a call is refused.

import ./tree { Leaf, Scope }

pub type Problem =
  | invalid_name(Text)
  | reserved_prefix(Text)
  | reserved_namespace(Text)
  | empty_namespace
  | position_below_one(Int)
  | position_without_scope
  | inexpressible(Scope)
  | not_relative
  | impossible(Leaf)
  | invalid_word(Text)

Problem is Shown {
  fn text(self) -> LogLine {
    match self {
      :invalid_name(name) => "{name} isn't an XML name without a colon"
      :reserved_prefix(prefix) => "XML reserves the prefix {prefix}"
      :reserved_namespace(uri) => "XML reserves the namespace {uri}"
      :empty_namespace => "a namespace's URI can't be empty; a plain name is in no namespace"
      :position_below_one(index) => "there's no position {index}, since the first is 1"
      :position_without_scope => "a condition that uses a position needs a scope; use filter_within"
      :inexpressible(scope) => "XPath 1.0 can't count positions here with the scope {scope}"
      :not_relative => "a path that starts at the root can't continue another"
      :impossible(leaf) => "the path is impossible: {leaf} nodes have no children or attributes"
      :invalid_word(word) => "{word} isn't one word, since it's empty or holds whitespace"
    }
  }
}
