// Writes a tree in XPath 1.0's abbreviated syntax.

import ./namespaces { Bindings }
import ./quoting { quote }
import ./tree { NodeTest, Route, Step }

pub data Query {
  expression: Text,
  namespaces: Map<Text, Text>,  // The URI for each prefix in the expression.
}

pub fn write(route: Route) -> Query {
  var writer = Writer {}
  writer.write_route(route)
  Query { expression: take writer.out, namespaces: writer.bindings.uri_by_prefix }
}

type Writer { out: Text = "", bindings: Bindings = Bindings.new() }

fn Writer.write_route(edit self, route: Route) {
  match route {
    :root => @out.add("/")
    :context => @out.add(".")
    :walk(start, steps) => @write_walk(start, steps)
  }
}

fn Writer.write_walk(edit self, start: Route, steps: [Step]) {
  for index, step in steps {
    if index > 0 or start is :root {
      @out.add("/")
    } else if is_double_slash(step) {
      @out.add("./")
    }

    @write_step(step)
  }
}

fn Writer.write_step(edit self, step: Step) {
  if step.node_test is :any_node and step.axis is :self | :parent {
    return @out.add(if step.axis is :self { "." } else { ".." })
  }

  match step.axis {
    :child => {}
    :attribute => @out.add("@")
    :descendant if is_double_slash(step) => @out.add("/")
    axis => @out.add("{axis.spelling}::")
  }

  @write_node_test(step.node_test)
}

fn is_double_slash(step: Step) -> Bool { step.axis is :descendant }

fn Writer.write_node_test(edit self, node_test: NodeTest) {
  match node_test {
    :named(name) => @out.add(name)
    :named_in(namespace, name) => @out.add("{@bindings.bind(namespace)}:{name}")
    :named_in_any_namespace(name) => @out.add("*[local-name() = {quote(name)}]")
    :any_name_in(namespace) => @out.add("{@bindings.bind(namespace)}:*")
    :any_name => @out.add("*")
    :any_node => @out.add("node()")
    :text => @out.add("text()")
    :comment => @out.add("comment()")
    :processing_instruction(none) => @out.add("processing-instruction()")
    :processing_instruction(some(target)) => @out.add("processing-instruction({quote(target)})")
  }
}
