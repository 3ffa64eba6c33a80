// Says from an expression's text whether libxml2 2.9 or Java 17 may misread it, in one of the ways
// that the package avoids. So those are caught on a machine that has neither engine.

import xpath { Axis }
import ./reader { Term }

pub type Misreading =
  | branch_cut_short
  | operand_as_branch
  | condition_ignored
  | last_of_all
  | last_lost
  | name_of_another
  | comparison_misread

// What's around a term. Parentheses inside a condition still count as a condition.
type Around = nothing | parentheses | condition

pub fn misreadings(term: Term) -> List<Misreading> { misreadings_in(:nothing, term) }

// allow(may-not-terminate): each call is on a part of the term.
fn misreadings_in(around: Around, term: Term) -> List<Misreading> {
  var found = match term {
    :filter(from, conditions) | :step(from, _, _, conditions) => {
      is_enclosed = term is :filter(_, _) and around is :nothing
      misreadings_in(if is_enclosed { :parentheses } else { around }, from)
        + conditions.flat_map(condition => misreadings_in(:condition, condition))
    }
    else => parts(term).flat_map(part => misreadings_in(around, part))
  }

  if term is :filter(inner, [:number(picked), ..])
      and picked == 1.0
      and branches(inner) is [_, _, ..]
      and branches(inner).any(branch => ends_counting_from_last(branch)) {
    found.push(:branch_cut_short)
  }

  if term is :binary(operator, left, right)
      and operator != "|"
      and (left is :binary("|", _, _) or right is :binary("|", _, _)) {
    found.push(:operand_as_branch)
  }

  if term is :step(first, :descendant | :descendant_or_self, _, _)
      and first is :step(:context, :self | :descendant_or_self, :kind("node"), [_, ..]) {
    found.push(:condition_ignored)
  }

  if term is :filter(_, conditions) and conditions.find_last_where(calls_last) is some(1..) {
    found.push(:last_of_all)
  }

  if around is not :nothing
      and term is :filter(inner, [condition, ..])
      and calls_last(condition)
      and walks_backward_lazily(inner)
      and not (around is :condition and ends_backward(inner)) {  // docs/engines.md lists that one.
    found.push(:last_lost)
  }

  if term is :call("name" | "local-name" | "namespace-uri", [path])
      and path is :step(_, _, :name(none, "*") | :kind("node"), [])
      and has_plain_descent(path) {
    found.push(:name_of_another)
  }

  if term is :binary("|", first, :step(from, _, _, conditions))
      and from == :step(:context, :self, :kind("node"), [:call("not", [first])])  // That's a gate.
      and conditions.any(condition => condition is :call(_, _) and has_bare_comparison(condition)) {
    found.push(:comparison_misread)
  }

  found
}

// Whether it's a comparison other than `!=`, with nothing but calls around it.
// allow(may-not-terminate): each call is on a part of the term.
fn has_bare_comparison(term: Term) -> Bool {
  term is :binary("=" | "<" | "<=" | ">" | ">=", _, _)
    or (term is :call(_, arguments) and arguments.any(argument => has_bare_comparison(argument)))
}

// Whether a path goes to descendants, with no condition from there on that could pick one of them.
// allow(may-not-terminate): each call is on a part of the term.
fn has_plain_descent(term: Term) -> Bool {
  term is :step(from, axis, _, [])
    and (axis is :descendant | :descendant_or_self or has_plain_descent(from))
}

// Whether Java hands on a path's nodes as it finds them along a backward axis, with no sorting.
// allow(may-not-terminate): each call is on a part of the term.
fn walks_backward_lazily(term: Term) -> Bool {
  match term {
    :filter(inner, _) => walks_backward_lazily(inner)
    :binary("|", left, right) => walks_backward_lazily(left) or walks_backward_lazily(right)
    :step(from, :self | :attribute, _, _) =>
      from is :step(:context, axis, _, _) and is_backward(axis) or walks_backward_lazily(from)

    // This finds just the root, so there are no later nodes to lose.
    :step(_, :ancestor_or_self, _, [
      :call("not", [:step(:context, :parent, :kind("node"), [])]),
      ..,
    ]) => false
    :step(from, axis, _, _) => is_backward(axis) and from is not :context and stays_near(from)
    else => false
  }
}

// allow(may-not-terminate): each call is on a part of the term.
fn stays_near(term: Term) -> Bool {
  term is :context or (term is :step(from, :self | :attribute, _, _) and stays_near(from))
}

// allow(may-not-terminate): each call is on a part of the term.
fn ends_backward(term: Term) -> Bool {
  if term is :filter(inner, _) { return ends_backward(inner) }
  term is :step(_, axis, _, _) and is_backward(axis)
}

fn is_backward(axis: Axis) -> Bool {
  axis is :ancestor | :ancestor_or_self | :preceding | :preceding_sibling
}

fn parts(term: Term) -> List<Term> {
  match term {
    :literal(_) | :number(_) | :root | :context => []
    :negative(inner) => [inner]
    :binary(_, left, right) => [left, right]
    :call(_, arguments) => arguments
    :filter(from, conditions) | :step(from, _, _, conditions) => conditions + [from]
  }
}

// The branches that libxml2 sees, once it has dropped each `/.`.
// allow(may-not-terminate): each call is on a part of the term.
fn branches(term: Term) -> List<Term> {
  match term {
    :step(from, :self, :kind("node"), []) | :filter(from, []) => branches(from)
    :binary("|", left, right) => branches(left) + branches(right)
    else => [term]
  }
}

fn ends_counting_from_last(branch: Term) -> Bool {
  branch is :step(_, axis, _, conditions)
    and axis is not :self
    and conditions.any(condition => calls_last(condition))
}

// allow(may-not-terminate): each call is on a part of the term.
fn calls_last(term: Term) -> Bool {
  match term {
    :call("last", _) => true
    :filter(_, _) | :step(_, _, _, _) => false  // A path's conditions count its own nodes.
    else => parts(term).any(part => calls_last(part))
  }
}
