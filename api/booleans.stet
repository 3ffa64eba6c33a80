// Expressions that yield a truth value.

part of xpath

pub type Boolean { expr: Expr }
  claim @expr.is_sound() and @expr.yields() is :boolean
  claim not @expr.looks_inside(:other)

pub fn boolean(value: Bool) -> Boolean {
  Boolean { expr: if value { :call(:true, []) } else { :call(:false, []) } }
}

// True if the current node's xml:lang is this language or a variety of it, as "en-GB" is of "en".
pub fn has_language(language: any Textual) -> Boolean {
  Boolean { expr: call_on_strings(:lang, [language.to_string()]) }
}

pub fn Boolean.and(take self, take other: Boolean) -> Boolean {
  Boolean { expr: operation(@as_condition(), :both, other.as_condition()) }
}

pub fn Boolean.or(take self, take other: Boolean) -> Boolean {
  Boolean { expr: operation(@as_condition(), :either, other.as_condition()) }
}

pub fn Boolean.not(take self) -> Boolean { Boolean { expr: :call(:not, [@as_condition()]) } }

// "true" or "false".
pub fn Boolean.string(self) -> String { String { expr: :call(:string, [@expr]) } }

// 1 or 0.
pub fn Boolean.number(self) -> Number { Number { expr: :call(:number, [@expr]) } }

pub fn Boolean.build(self) -> Query {
  claim output.says(result, @expr.mentions()) and result.result_type is :boolean

  writer.write(@expr, :boolean)
}

// Where XPath expects a truth value, nodes need no boolean() around them.
fn Boolean.as_condition(take self) -> Expr { @expr.without_conversion(:boolean) }
