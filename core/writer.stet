// Writes a tree in XPath 1.0's abbreviated syntax.

part surroundings, engine_faults, lost_nodes

import ./joining
import ./names
import ./output { Output, Query }
import ./tree {
  Axis, Condition, Expr, Function, NodeTest, Operator, ResultType, Route, Step, mentions_in,
}

pub fn write(expr: Expr, result_type: ResultType) -> Query {
  proved require expr.is_sound() and expr.yields() == result_type
  proved require not expr.looks_inside(:other)
  claim output.says(result, expr.mentions()) and result.result_type == result_type

  var writer = Writer {}
  writer.write_expr(expr, Surroundings {})
  writer.out.into_query(result_type)
}

type Writer { out: Output = Output.new() }

// allow(deep-input): it goes only as deep as the caller nested its own calls.
fn Writer.write_expr(edit self, expr: Expr, around: Surroundings) {
  proved require @out.is_between_names()
  claim @out.said == old @out.said + expr.mentions()
  claim terminates

  match expr {
    :nodes(route) => @write_route(route, around)
    :string(text) => @out.add_string(text)
    :number(digits) => @out.add(digits)
    :call(function, arguments) => @write_call(function, arguments, around)
    :operation(operator, operands) => @write_operation(operator, operands, around)
  }
}

fn Writer.write_call(edit self, function: Function, arguments: [Expr], around: Surroundings) {
  proved require @out.is_between_names()
  claim @out.said == old @out.said + arguments.flat_map(argument => argument.mentions())

  @out.add(function.spelling)
  @out.add("(")
  for index, argument in arguments {
    invariant index > 0 or @out.is_between_names()

    if index > 0 { @out.add(", ") }
    if argument is :nodes(route) and names_another_node(function, route) {
      @write_in_parentheses(route, around)
      @out.add("[1]")
    } else {
      @write_expr(argument, around)
    }
  }

  @out.add(")")
}

fn Writer.write_operation(edit self, operator: Operator, operands: [Expr], around: Surroundings) {
  proved require @out.is_between_names()
  claim @out.said == old @out.said + operands.flat_map(operand => operand.mentions())

  for index, operand in operands {
    invariant index > 0 or @out.is_between_names()

    if index > 0 { @out.add(" {operator.spelling} ") }
    if operand is :nodes(route) and route.has_branches() {
      @write_union_operand(route, operator, around)
      continue
    }

    is_wrapped = match operand {
      :operation(inner, _) => inner.precedence < operator.precedence
        or (inner.precedence == operator.precedence and index > 0)

      // XPath would read the "and" of "/ and x" as the name of an element.
      :nodes(:root) => true
      else => false
    }

    if is_wrapped {
      @out.add("(")
      @write_expr(operand, around)
      @out.add(")")
    } else {
      @write_expr(operand, around)
    }
  }
}

// Java doesn't mark where a union ends, so in `(a | b) = c` it takes c for one more branch. It does
// mark the end of a call or a path. The last operand needs that too, as in `c = (a | b) and d`.
fn Writer.write_union_operand(edit self, union: Route, operator: Operator, around: Surroundings) {
  claim @out.said == old @out.said + union.mentions()

  needs_nodes = operator is not :both | :either
  if not needs_nodes { @out.add("boolean") }
  @write_in_parentheses(union, around)
  if needs_nodes { @out.add("/.") }
}

fn Writer.write_route(edit self, route: Route, around: Surroundings) {
  proved require @out.is_between_names()
  claim @out.said == old @out.said + route.mentions()

  match route {
    :root => @out.add("/")
    :context => @out.add(".")
    :union(branches) => @write_union(branches, around.in_union(branches))
    :fallback(first, second, _) => {
      @write_route(first, around.in_fallback())
      @out.add(" | ")
      @write_route(second, around.in_fallback())
    }
    :walk(start, steps) => @write_walk(start, steps, around)
    :group(inner, conditions) => @write_group(inner, conditions, around)
  }
}

fn Writer.write_union(edit self, branches: [Route], around: Surroundings) {
  proved require @out.is_between_names()
  claim @out.said == old @out.said + branches.flat_map(branch => branch.mentions())

  for index, branch in branches {
    invariant index > 0 or @out.is_between_names()

    if index > 0 { @out.add(" | ") }
    @write_route(branch, around)
  }
}

fn Writer.write_in_parentheses(edit self, route: Route, around: Surroundings) {
  claim @out.said == old @out.said + route.mentions()

  @out.add("(")
  @write_route(route, around.in_parentheses())
  @out.add(")")
}

fn Writer.write_group(edit self, inner: Route, conditions: [Condition], around: Surroundings) {
  claim @out.said == old @out.said + inner.mentions() + mentions_in(conditions)

  if inner is :context {
    @out.add_axis(:self)  // XPath 1.0 allows no condition after ".".
    @out.add("node()")
    return @write_conditions(conditions, around)
  }

  for index, condition in conditions {
    if counts_rejected_nodes(condition, index) { @out.add("(") }
  }

  @write_in_parentheses(inner, around.in_group(inner, conditions))
  for index, condition in conditions {
    invariant @out.said == old @out.said + inner.mentions() + mentions_in(conditions[..index])

    if counts_rejected_nodes(condition, index) { @out.add(")") }
    @write_condition(condition, around, in_full: index == 0 and is_cut_short(inner, condition))
  }
}

// A path's head is what comes before its first slash, which is its start or a step from `.`. Two of
// Java's faults are cured there.
fn Writer.write_walk(edit self, start: Route, steps: [Step], around: Surroundings) {
  proved require @out.is_between_names()
  claim @out.said == old @out.said + start.mentions() + steps.flat_map(step => step.mentions())

  is_wrapped = loses_later_nodes(start, steps, around)
  if is_wrapped { @out.add("(") }
  if loses_first_condition(start, steps) { @out.add("./") }

  at_first = around.at_first_step(start, steps)
  if start is :context and not starts_with_double_slash(steps) {
    @write_step(steps[0], at_first)
    if is_wrapped { @out.add(")") }
    @write_steps(steps[1..], at_first.after_step(steps[0]))
  } else {
    @write_start(start, around.in_start(steps))
    if is_wrapped { @out.add(")") }
    @write_steps(steps, at_first)
  }
}

fn Writer.write_start(edit self, start: Route, around: Surroundings) {
  proved require @out.is_between_names()
  claim @out.said == old @out.said + start.mentions()

  match start {
    :root => {}  // The slash before the first step stands for it.
    :union(_) | :fallback(_, _, _) => @write_in_parentheses(start, around)
    :context | :walk(_, _) | :group(_, _) => @write_route(start, around)
  }
}

// Writes each step with the slashes before it.
fn Writer.write_steps(edit self, steps: [Step], at_first: Surroundings) {
  claim @out.said == old @out.said + steps.flat_map(step => step.mentions())

  var around = at_first, is_deep = false
  for index, step in steps {
    invariant @out.said == old @out.said + steps[..index].flat_map(done => done.mentions())

    if steps.get(index + 1) is some(next) and is_only_slashes(step, next) {
      is_deep = true  // Two in a row find the same nodes as one.
      continue
    }

    if is_deep or is_double_slash(step) { @out.add("//") } else { @out.add("/") }
    @write_step(step, around)
    (around, is_deep) = (around.after_step(step), false)
  }
}

// It's inline because a call for each step makes a long path slower to write.
inline fn Writer.write_step(edit self, step: Step, around: Surroundings) {
  proved require @out.is_between_names()
  claim @out.said == old @out.said + step.mentions()

  // XPath 1.0 allows no condition after "." or "..".
  if step.axis is :self | :parent and is_bare(step) {
    return @out.add(if step.axis is :self { "." } else { ".." })
  }

  match step.axis {
    :child => {}
    :attribute => @out.add("@")
    :descendant if is_double_slash(step) => {}
    axis => @out.add_axis(axis)
  }

  @write_node_test(step.node_test)
  @write_conditions(step.conditions, around.in_step(step))
}

// Whether a step keeps every node on its axis.
fn is_bare(step: Step) -> Bool { step.node_test is :any_node and step.conditions.is_empty() }

fn is_dot(step: Step) -> Bool { step.axis is :self and is_bare(step) }

fn starts_with_double_slash(steps: [Step]) -> Bool {
  is_double_slash(steps[0]) or (steps is [first, next, ..] and is_only_slashes(first, next))
}

// `//` stands for `/descendant-or-self::node()/`. That stays long before a dot, since libxml2
// leaves the current node out of `.//.`.
fn is_only_slashes(step: Step, next: Step) -> Bool {
  step.axis is :descendant_or_self and is_bare(step) and not is_dot(next)
}

// `//a` finds the same nodes as `descendant::a`, but it counts positions under each parent.
fn is_double_slash(step: Step) -> Bool {
  claim result == (step.axis is :descendant and step.is_abbreviated())

  step.axis is :descendant and step.conditions.all(condition => condition.scope != :along_axis)
}

fn Writer.write_node_test(edit self, node_test: NodeTest) {
  proved require @out.is_between_names()
  claim @out.said == old @out.said + node_test.mentions()

  proof if node_test is :named(name) | :named_in(_, name) { names.name_is_word(name) }
  match node_test {
    :named(name) => @out.add(name)
    :named_in(namespace, name) => @out.add_prefixed(namespace, name)
    :named_in_any_namespace(name) => {
      @out.add("*[local-name() = ")
      @out.add_string(name)
      @out.add("]")
    }
    :any_name_in(namespace) => @out.add_prefixed(namespace, "*")
    :any_name => @out.add("*")
    :any_node => @out.add("node()")
    :text => @out.add("text()")
    :comment => @out.add("comment()")
    :processing_instruction(none) => @out.add("processing-instruction()")
    :processing_instruction(some(target)) => {
      @out.add("processing-instruction(")
      @out.add_string(target)
      @out.add(")")
    }
  }
}

fn Writer.write_conditions(edit self, conditions: [Condition], around: Surroundings) {
  claim @out.said == old @out.said + mentions_in(conditions)

  for condition in conditions { @write_condition(condition, around) }
}

// With `in_full`, `[position() = 1]` isn't shortened to `[1]`.
fn Writer.write_condition(
  edit self,
  condition: Condition,
  around: Surroundings,
  in_full: Bool = false,
) {
  claim @out.said == old @out.said + condition.check.mentions()

  @out.add("[")
  if not in_full and condition.picked_position() is some(picked) {
    @write_expr(picked, around.in_condition())
  } else {
    @write_expr(condition.check, around.in_condition())
  }

  if throws_in_fallback(condition, around) { @out.add(" or false()") }
  @out.add("]")
}
