// When XPath reads a tree's conditions as they were meant. None of this is built.

part of tree

// Every condition in it is sound, however deep it is, and every position is in a place where XPath
// counts it in its scope.
pub spec fn Expr.is_sound(self) -> Bool {
  match self {
    :nodes(route) => route.is_sound()
    :call(_, parts) | :operation(_, parts) => every part in parts { part.is_sound() }
    :string(_) | :number(_) => true
  }
}

pub spec fn Route.is_sound(self) -> Bool {
  match self {
    :root | :context => true
    :union(branches) => branches.size >= 2 and every branch in branches { branch.is_sound() }
    :fallback(first, second, _) => first.is_sound() and second.is_sound()
    :walk(start, steps) => start.is_sound() and every step in steps { step.is_sound() }

    // `(//a)[1]` counts all of the nodes in the parentheses, and never one side of a fallback.
    :group(inner, conditions) => inner.is_sound() and every condition in conditions {
      condition.is_sound()
        and (condition.scope is none or (condition.scope == :overall and not condition.is_shared))
    }
  }
}

pub spec fn Step.is_sound(self) -> Bool {
  every condition in @conditions {
    condition.is_sound() and if condition.scope is some(scope) { @counts_in(scope) } else { true }
  }
}

// XPath counts a step's positions along its axis, from each node that it starts at.
pub spec fn Step.counts_in(self, scope: Scope) -> Bool {
  match @axis {
    // That node is the parent of all that these find, so the two scopes are the same.
    :child | :attribute | :namespace => scope is :along_axis | :per_parent

    // `//a` is short for `/descendant-or-self::node()/child::a`.
    :descendant if @is_abbreviated() => scope is :per_parent
    else => scope is :along_axis
  }
}

// Whether a descendant step is written as `//a`, and not as `descendant::a`.
pub spec fn Step.is_abbreviated(self) -> Bool {
  every condition in @conditions { condition.scope != :along_axis }
}

// XPath would take a number for a position.
pub spec fn Condition.is_sound(self) -> Bool {
  @check.is_sound()
    and @check.yields() is :boolean | :nodes
    and (@scope is not none) == @check.needs_position()
}

pub spec fn Expr.needs_position(self) -> Bool {
  match self {
    :call(function, parts) => function is :position | :last
      or any part in parts { part.needs_position() }
    :operation(_, parts) => any part in parts { part.needs_position() }
    :nodes(_) | :string(_) | :number(_) => false
  }
}

// Its type, by sections 3 and 4 of XPath 1.0.
pub spec fn Expr.yields(self) -> ResultType {
  match self {
    :nodes(_) => :nodes
    :string(_) => :string
    :number(_) => :number
    :operation(operator, _) => operator.yields()
    :call(function, _) => match function {
      :name | :local_name | :namespace_uri | :string | :concat | :translate => :string
      :substring_before | :substring_after | :substring | :normalize_space => :string
      :contains | :starts_with | :boolean | :not | :true | :false | :lang => :boolean
      :string_length | :number | :position | :last | :count | :sum => :number
      :floor | :ceiling | :round => :number
    }
  }
}

pub spec fn Operator.yields(self) -> ResultType {
  match self {
    :add | :subtract | :multiply | :divide | :remainder => :number
    :either | :both | :equal | :unequal | :less | :at_most | :greater | :at_least => :boolean
  }
}
