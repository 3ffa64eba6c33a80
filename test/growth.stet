// Repeats each call after each kind of long path. One that read or copied the path so far would
// take several times the limit, and the others take about a twentieth of it.

import xpath { Nodes, Scope, attribute, child, descendant, here, position }

const count = 100_000
const time_limit = 1s

type Start = child | descendant | ancestor | attribute | union | fallback | picked

type Call =
  | step
  | union
  | filter
  | first(Scope)
  | first_two(Scope)
  | then_step
  | then_filter
  | then_first(Scope)

fn main() -> u8 {
  var calls: List<Call> = [:step, :union, :filter, :then_step, :then_filter]
  for scope in Scope.all {
    calls.extend([:first(scope), :first_two(scope), :then_first(scope)])
  }

  var slow = 0
  for start in Start.all {
    path = long_path(start)
    for call in calls {
      // A busy machine may spoil one try.
      if [1, 2, 3].any(_ => is_quick(path, call)) { continue }
      Console.print("{call} is slow after {start}")
      slow += 1
    }
  }

  if slow == 0 { 0 } else { 1 }
}

fn long_path(start: Start) -> Nodes {
  var path = match start {
    :child => child("a")
    :descendant => descendant("a")
    :ancestor => here().step(:ancestor, "a")
    :attribute => attribute("a")
    :union => child("a").union(child("b"))
    :fallback => child("a").or_else(child("b"))
    :picked => child("a").first(:overall)
  }

  for _ in 0..count { path = make(path, :filter) }
  path
}

fn is_quick(start: Nodes, call: Call) -> Bool {
  var path = copy start
  began = Clock.monotonic()
  for _ in 0..count {
    path = make(path, call) catch _ { return true }  // This call doesn't suit the path.
    if Clock.monotonic() - began > time_limit { return false }
  }

  true
}

fn make(take path: Nodes, call: Call) -> Nodes {
  match call {
    :step => path.parent()
    :union => path.union(child("a"))
    :filter => path.filter(here().exists())
    :first(scope) => path.first(scope)
    :first_two(scope) => path.filter_within(scope, position().at_most(2))
    :then_step => path.then(child("a"))
    :then_filter => path.then(here().filter(here().exists()))
    :then_first(scope) => path.then(child("a").first(scope))
  }
}
