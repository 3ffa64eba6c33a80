# Notes

There's no open question about the spec.

## Rules that must always hold
The answers in these rules are promised for a document whose entities are expanded, and whose CDATA is merged into the text around it. On an engine, the exception to all of them is a query that meets a fault or a limit that docs/engines.md or docs/rules.md lists.

1. Without an option, my search string is matched letter for letter, whatever quotation marks it has. With or without one, nothing that I pass as a string or a name can change the rest of the expression.
2. The expression is XPath 1.0, and selects just what my chain of calls describes, however it was abbreviated or distributed.
3. A position counts among the nodes that I said: first overall never turns into first under each parent, or the reverse.
4. My conditions and positions apply in the order that I gave them.
5. Every prefix in the expression comes with a binding to the namespace that I meant, and there are no other bindings.
6. A path that asks for an attribute's children is refused, whatever it's in a union with.
7. I can't use text, a number or a truth value where nodes are needed, and a number is never mistaken for a position.
8. There's one expression for all engines, however the document is parsed. The forms that docs/engines.md says are written longer yield the standard's answer on libxml2 2.9 and Java 17, wherever they stand.
9. A query's text and bindings stay the same from one version to the next, unless its form is added to those that are written longer. So a listed fault isn't written around, even where a cure is known, as for `a[(@id/ancestor::*)[last()]]`.
10. A match is true just when comparing the two texts by the rules in docs/rules.md says so, on both engines, whatever characters the search strings and the document hold, emoji included. On nodes, it's true if any one node's own text matches. An option affects only the match that it's asked for.
11. A list of 1,000 values runs on both engines with their default limits, with any options, so long as no single value holds both kinds of quotation mark.
12. From one `or_else`, or several in a row however they're grouped, I get all the nodes of the first selection that has any, whatever their text. All are read from the same place, and from one place I never get a mixture.
13. A fallback whose sides each run alone runs too, within Java's limits on size.

## Other rules that a user would notice
- Any overall condition that uses `last()`, such as `last() - 1`, counts as the last overall for the longer text.
- The name of a path stays short if Java can only come across its nodes in document order, as in `name(*/*)`, `name(ancestor::*/@*)`, `name(descendant::*[1])` and `name(//ns:a)`.
- For `or false()`, a fallback's sides include the steps that `then` repeats before them, and the conditions that a position takes onto them. A condition on the whole fallback isn't part of them. If `then` has made the fallback a plain union, the other branches that it's joined with are.
- A union is written longer on either side of an operator, even where Java would have read it rightly, as in `(a | b)/. = 'x'`.
- `descendant-or-self::node()[c]` gets a `./` in front before descendants, however it was made, since `then` can make it from a condition on `here()`.
- One branch that can take a step only excuses the others in the union that the step follows. A branch that itself looks inside a leaf is still refused, so `text()[b | ..]` is, and so is `then` with `b | ..` after `text()`.
- If a union is inside a condition or a path given to `then`, and the place where that's used is what puts all of its branches on leaves, it's enough that each later step suits one of them.
- If a union has a branch on an attribute, a refusal names the attribute, and so does `Nodes.leaf`.
- A reserved namespace is refused before its prefix is looked at.
- A caller's own `Textual` type counts as a computed search string unless it gives `plain_text`.
- A refused word is reported as it was given, before its spacing was ignored.
- A part that can't affect the answer is still in the expression, such as the path of a match with an empty list, or the side of `or_else` after `here()`. So it needs the same bindings, and is refused in the same places.
- Without an option, strings aren't trimmed or normalized. They're never escaped for XML. A caller who puts an expression in an XML attribute has to escape it.
- An Int is written with all its digits, but an engine rounds one above 2^53, since XPath's numbers are floats.
- Infinity and NaN are written as `1 div 0` and `0 div 0`.
- `descendant-or-self::node()/.` isn't abbreviated, since libxml2 leaves the current node out of `.//.`.
- A namespace has one prefix in a query, taken from its first use. With no preference, that's `ns`.
- XML's own namespace always has the prefix `xml`, and is among the bindings if it's used.
- A union's branches share their earlier steps only if the same calls made them, apart from preferred prefixes. `(a | b)/c` and `(b | a)/d` can't be counted `:per_parent` together.
- Only looking inside a leaf is refused as impossible. Other paths that can't match, such as the root's parent, are built.
- `filter_within` with a condition that uses no position is just `filter`, in any scope.
- A fallback's conditions, up to a `:per_parent` or `:along_axis` position, are judged for leaves when they're added. If a later `then` or `filter` puts its sides on leaves, they only get it refused for an attribute.
- `first(:along_axis)` and `last(:overall)` are known to give an attribute back after a fallback too, if one side ends in `ancestor-or-self::node()` from it.
