// Says from an expression's text whether libxml2 2.9 or Java 17 may misread it, in one of the ways
// that the package avoids. So those are caught on a machine that has neither engine.

import ./reader { Term }

pub type Misreading = branch_cut_short | operand_as_branch | condition_ignored | last_of_all

// allow(may-not-terminate): each call is on a part of the term.
pub fn misreadings(term: Term) -> List<Misreading> {
  var found = parts(term).flat_map(part => misreadings(part))
  if term is :filter(inner, [:number(picked), ..])
      and picked == 1.0
      and branches(inner) is [_, _, ..]
      and branches(inner).any(branch => ends_counting_from_last(branch)) {
    found.push(:branch_cut_short)
  }

  if term is :binary(operator, left, right)
      and operator != "|"
      and (left is :binary("|", _, _) or right is :binary("|", _, _)) {
    found.push(:operand_as_branch)
  }

  if term is :step(first, :descendant | :descendant_or_self, _, _)
      and first is :step(:context, :self | :descendant_or_self, :kind("node"), [_, ..]) {
    found.push(:condition_ignored)
  }

  if term is :filter(_, conditions) and conditions[1..].any(condition => calls_last(condition)) {
    found.push(:last_of_all)
  }

  found
}

fn parts(term: Term) -> List<Term> {
  match term {
    :literal(_) | :number(_) | :root | :context => []
    :negative(inner) => [inner]
    :binary(_, left, right) => [left, right]
    :call(_, arguments) => arguments
    :filter(from, conditions) | :step(from, _, _, conditions) => conditions + [from]
  }
}

// The branches that libxml2 sees, once it has dropped each `/.`.
// allow(may-not-terminate): each call is on a part of the term.
fn branches(term: Term) -> List<Term> {
  match term {
    :step(from, :self, :kind("node"), []) => branches(from)
    :binary("|", left, right) => branches(left) + branches(right)
    else => [term]
  }
}

fn ends_counting_from_last(branch: Term) -> Bool {
  branch is :step(_, axis, _, conditions)
    and axis is not :self
    and conditions.any(condition => calls_last(condition))
}

// allow(may-not-terminate): each call is on a part of the term.
fn calls_last(term: Term) -> Bool {
  match term {
    :call("last", _) => true
    :filter(_, _) | :step(_, _, _, _) => false  // A path's conditions count its own nodes.
    else => parts(term).any(part => calls_last(part))
  }
}
