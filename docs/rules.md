# The calls and their rules
This page gives each call's rules and limits, and says what's refused. [README.md](../README.md) is the introduction, and [engines.md](engines.md) says where libxml2 and Java depart from these rules.

## The four types
Each part of a query is `Nodes`, a `String`, a `Number` or a `Boolean`, and using one in place of another doesn't compile. Each has `build()`, which returns the `expression`, its `namespaces` and its `result_type`. They're values, so one path can be continued in several ways.

| Type | Start with | Then call |
|-|-|-|
| `Nodes` | `root()`, `here()`, `child(…)`, `descendant(…)`, `attribute(…)` | `child`, `descendant`, `attribute`, `parent`, `step(axis, …)`, `then`, `union`, `or_else`, `filter`, `first`, `nth`, `last`, `filter_within` |
| | To leave `Nodes` | `exists`, `equals`, `differs_from`, `contains`, `starts_with`, `ends_with`, `has_word`, `is_one_of`, `ignoring_case`, `ignoring_spacing`, `count`, `sum`, `string`, `number`, `name`, `local_name`, `namespace_uri` |
| `String` | `string("a")` | `equals`, `differs_from`, `contains`, `starts_with`, `ends_with`, `has_word`, `is_one_of`, `ignoring_case`, `ignoring_spacing`, `concat`, `before`, `after`, `substring`, `substring_from`, `normalize_space`, `translate`, `length`, `number` |
| `Number` | `number(1)`, `position()`, `last_position()` | `equals`, `differs_from`, `less_than`, `at_most`, `greater_than`, `at_least`, `plus`, `minus`, `times`, `divided_by`, `remainder`, `floor`, `ceiling`, `round`, `string` |
| `Boolean` | `boolean(true)`, `has_language("en")` | `and`, `or`, `not`, `string`, `number` |

Where a `String` or a `Number` is expected, you can pass a plain string or number. `nodes.equals("x")` is true if any of the nodes has that value, while `nodes.string()` and `nodes.number()` read just the first. XPath's variables and `id()` aren't offered.

A step takes a name in no namespace, such as `"li"`, or one of `namespace.name("li")`, `namespace.any_name()`, `in_any_namespace("li")`, `any_name()`, `any_node()`, `text_node()`, `comment()` and `processing_instruction()`. `root().step(:descendant_or_self, any_node()).attribute("id")` gives `//@id`. If two namespaces ask for the same prefix, the later one gets a number after it, so always use the query's own bindings.

## Matching text
```stet
import you/xpath { attribute, here, root }

fn main() {
  query = root()
    .descendant("a")
    .filter(attribute("class").has_word("btn"))
    .filter(attribute("href").ignoring_case().ends_with(".pdf"))
    .filter(attribute("lang").is_one_of(["en", "fr"]))
    .filter(here().ignoring_case().ignoring_spacing().equals("Annual report"))
    .build()

  Console.print(query.expression)
}
```
There are six matches, and each gives a `Boolean`.

| Match | It's true if the text |
|-|-|
| `equals(s)`, `contains(s)`, `starts_with(s)`, `ends_with(s)` | is, contains, starts with or ends with `s`. Every text ends with the empty string. |
| `has_word(s)` | has `s` as one piece, when it's split at spaces, tabs, carriage returns and line feeds. So `btn` doesn't find `btn-primary`. |
| `is_one_of(list)` | equals one of the list's strings. An empty list matches nothing, the empty string is a value like any other, and order and repeats don't matter. |

On `Nodes`, a match is true if any one node's own text matches. With no nodes it's false, even for the empty string. So `child(text_node()).contains("x")` searches each text child, while `child(text_node()).string().contains("x")` reads just the first.

For an option, call it just before the match. It gives a `Matcher`, which has only the six matches and the two options, so no other call is affected.
- With `ignoring_case()`, two characters match if Unicode 17's simple case folding makes them the same. `É` matches `é` but not `e`, `Σ` matches `σ` and `ς`, and `ß` doesn't match `ss`. Characters above U+FFFF match only themselves.
- With `ignoring_spacing()`, in the text and in each search string, a no-break space (U+00A0) counts as whitespace, each run of whitespace becomes one space, and both ends are trimmed. A word is judged after that, so `" btn "` is accepted. Without it, a no-break space is an ordinary character.

The matches have these limits:
- A computed search string, which is any `String`, only compiles with no option, on a `String` or in `nodes.equals`, and never in a list. A computed word that's empty or holds whitespace matches nothing.
- A list is written as one string, so its length doesn't count toward Java's limits. 1,000 values run on both engines with their defaults, with any options. A value that holds both kinds of quotation mark needs more literals, and libxml2 refuses a list that has about 5,000 of those.
- Apart from its path, a match takes from 3 to about 20 of the 100 operators that Java allows by default.
- On a `String`, `ends_with` and `is_one_of` write its expression twice. A computed suffix is also written twice, and a computed word three times. So nesting those multiplies the expression's size.
- A search string with a character that XML forbids, such as U+0001, is written as it is and isn't refused. libxml2 rejects that expression.
- The document has to be parsed as [engines.md](engines.md#parsing-the-document) says, and a fault that's listed there can still make a match go wrong.

## Positions
Every position names its scope, and counts only the nodes that passed the conditions before it. With `items = root().descendant("li")`:

| Call | Expression | Selects |
|-|-|-|
| `items.first(:overall)` | `(//li)[1]` | the first in the document |
| `items.first(:per_parent)` | `//li[1]` | the first under each parent |
| `items.step(:ancestor, "ul").first(:along_axis)` | `//li/ancestor::ul[1]` | the nearest to each item |
| `items.filter_within(:overall, position().at_most(3))` | `(//li)[position() <= 3]` | the first three |

## Unions
`a.then(b)` follows the path `b` from each node of `a`. XPath 1.0 has no `tr/(th | td)`, so the steps are distributed. With `cells = child("th").union(child("td"))`:

| Call | Expression |
|-|-|
| `child("tr").then(cells)` | `tr/th \| tr/td` |
| `child("tr").then(cells).first(:per_parent)` | `tr/*[self::th or self::td][1]` |
| `cells.attribute("id")` | `(th \| td)/@id` |

Distributing repeats the earlier steps for each branch, so every `then` with a union of two doubles the expression's size.

A long chain is quick to build from left to right. Passing the growing path as an argument, or into a condition, copies it each time. Counting a union `:per_parent` or `:along_axis` also copies each level that's nested in it. Either takes seconds at a few thousand levels. Nesting is limited by the stack: 100,000 levels of unions or of `not(not(…))` are built, and a million panic.

## Falling back
```stet
import you/xpath { child, root }

fn main() {
  date = child("updated").or_else(child("published"))

  // //entry/updated | //entry/self::node()[not(updated)]/published
  Console.print(root().descendant("entry").then(date).build().expression)
}
```
`a.or_else(b)` gives all of `a`'s nodes, or, just when it has none, all of `b`'s. An empty element or attribute counts as found. Both sides are read from the same place, so in a condition or in the path given to `then`, the choice is made afresh for each node. Several in a row give the first that finds anything, however they're grouped. The exception is a query that meets a fault that's listed in [engines.md](engines.md#faults-that-remain).

The result is `Nodes` like any others. A later condition or position narrows the side that was chosen, and doesn't change the choice. It's written as a union, with a *gate* at the start of the second side:

| Call | Expression |
|-|-|
| `a.or_else(b)` | `a \| self::node()[not(a)]/b` |
| `a.or_else(b).or_else(c)` | `a \| self::node()[not(a)]/b \| self::node()[not(a \| b)]/c` |
| `a.or_else(b).nth(2, :per_parent)` | `a[2] \| self::node()[not(a)]/b[2]` |
| `root().descendant("h1").or_else(root().descendant("h2"))` | `//h1 \| /self::node()[not(//h1)]//h2` |
| `a.or_else(root().descendant("b"))` | `a \| self::node()[not(a)]/ancestor-or-self::node()[not(..)]//b` |

A fallback makes the expression grow:
- The second side is written once. The first is written once, and again for each branch of the second.
- In a row, each side is written again for each later one, so the size goes with the square of their number. 1,000 one-letter sides take 2 MB and a tenth of a second. Build a long row from left to right, since grouping from the right repeats the gates too, and copies them at each call. The same row then takes 10 MB and over half a minute.
- If any other call comes between two `or_else`, all that came before it is the first side, gates included. So each such round doubles the size.
- As with a union, `then` repeats the earlier steps for each branch. A `:per_parent` or `:along_axis` position is written on each side, along with the conditions just before it.
- With its default limits, Java runs `//e` and then a row of 9 plain names, but not 10. Longer sides allow fewer.

## What's refused
A call fails with a `Problem`, which prints as a sentence. A *leaf* is a node that has no children or attributes.

| Problem | When |
|-|-|
| `:impossible` | A step or a condition asks for the children, descendants or attributes of an attribute, or of a text, comment, processing instruction or namespace node (see below). `:descendant_or_self` counts, unless its test matches the node that it starts on. |
| `:inexpressible` | The position couldn't keep its scope (see below). |
| `:position_without_scope` | `filter` was given a condition on position. Use `filter_within`. |
| `:position_below_one` | `nth` was given 0 or less. |
| `:not_relative` | `then` was given a path from the root, or a union or a fallback that has one. |
| `:invalid_name` | A name or a prefix isn't an XML name, or has a colon. |
| `:invalid_word` | `has_word` was given a plain word that's empty or holds whitespace. |
| `:reserved_prefix`, `:empty_namespace` | XML doesn't allow that binding. |
| `:reserved_namespace` | The namespace is `http://www.w3.org/2000/xmlns/`, which XML reserves. Its names would never match. |

- One branch on an attribute gets a whole union refused, as in `(@id | p)/b`, even if a later `:self` step or condition would drop it. For the other leaves, a step or a condition on a union is only refused if it would be on every branch by itself. So `(text() | p)/b` is built, and `(text() | comment())/b` isn't.
- The search for an attribute's children goes by the axes, and not by what a condition lets through. The one exception is `first(:along_axis)` or `last(:overall)` straight after `ancestor-or-self::node()`, which are known to give the attribute back. So `@id/ancestor-or-self::node()[position() <= 1]/b` is built, and finds nothing.
- `:per_parent` needs a last step on the child, descendant, attribute or namespace axis, and `:along_axis` needs any last step. After an `:overall` position, both need a new step. One descendant step can't have both.
- On a union, those two scopes need branches that differ only in their last step's test and conditions. That step can't have a position already, or select attributes or namespace nodes.
- In `a.then(b)`, an `:overall` position in `b` counts afresh from each node of `a`. So either what it counts is one forward step, or `a` is `root()`, `here()` or a node picked `:overall`.
- To the rules on leaves, a fallback is a union of its sides.
- A fallback can be counted `:per_parent` or `:along_axis` if each side can, but not once it's a branch of a union.
- Where `then` follows a fallback from several nodes, its sides also have to be *parallel* for a later `:per_parent` or `:along_axis` position, or for an `:overall` one in the path that's followed. That means that they differ only in their last step's test and conditions, and that none ends in a fallback that has been through another call. Otherwise put the position on each side, or a `:per_parent` or `:along_axis` one inside the path given to `then`.
