# Notes

## Open questions about the spec
- Should `a[(@id/ancestor::*)[last()]]` be mended too? Java loses that last node just as it did the nearest ancestor's attribute, and the same parentheses would cure it. But README.md already listed it, and the owner asked for other faults to stay and for other queries to keep their text. So it's still short, and still wrong. To mend it, take the exception out of `counts_on_copy`.

## Rules that must always hold
1. Without an option, my search string is matched letter for letter, whatever quotation marks it has. With or without one, nothing that I pass as a string or a name can change the rest of the expression.
2. The expression is XPath 1.0, and selects just what my chain of calls describes, however it was abbreviated or distributed.
3. A position counts among the nodes that I said: first overall never turns into first under each parent, or the reverse.
4. My conditions and positions apply in the order that I gave them.
5. Every prefix in the expression comes with a binding to the namespace that I meant, and there are no other bindings.
6. A path that asks for an attribute's children is refused, whatever it's in a union with.
7. I can't use text, a number or a truth value where nodes are needed, and a number is never mistaken for a position.
8. The forms that README.md says are written longer yield the standard's answer on libxml2 2.9 and Java 17, wherever they stand, unless the query also meets a fault or a limit that it lists. There's one expression for all engines.
9. A match is true just when comparing the two texts by README.md's rules says so, whatever characters the search strings and the document hold. On nodes, it's true if any one node's own text matches. An option affects only the match that it's asked for. An engine's fault that README.md lists is an exception.
10. Every match gives the same answer on both engines, also where the text has emoji. One exception is a fault that README.md lists. The other is a search string with a character that XML forbids, such as U+0001: it's written as it is and isn't refused, and libxml2 rejects the expression. A list of 1,000 values runs on both with their default limits, with any options, so long as no single value holds both kinds of quotation mark.
11. Every query keeps its bindings, and keeps its text unless it has a form that README.md says is written longer. So the faults that README.md lists stay the engines', such as libxml2's on the last overall of a union, and Java's on that of `@id/ancestor::*` in a condition.
12. From `or_else`, I get all of the first selection's nodes, or, just when it has none, all of the second's. Both are read from the same place, and from one place I never get a mixture. Only whether there's a node counts, and not its text. An engine's fault that README.md lists is an exception.
13. Several `or_else` in a row give the first selection that finds anything, however they're grouped, with the same exception.
14. The answers in these rules are promised for a document whose entities are expanded and whose CDATA is merged into the text around it. No expression is written differently for any other.
15. A fallback whose sides each run alone runs too, within Java's limits on size.

## Other rules that a user would notice
- Any overall condition that uses `last()`, such as `last() - 1`, counts as the last overall for the longer text.
- The name of a path stays short if Java can only come across its nodes in document order, as in `name(*/*)`, `name(ancestor::*/@*)`, `name(descendant::*[1])` and `name(//ns:a)`.
- For `or false()`, a fallback's sides include the steps that `then` repeats before them, and the conditions that a position takes onto them. A condition on the whole fallback isn't part of them. If `then` has made the fallback a plain union, the other branches that it's joined with are.
- A union is written longer on either side of an operator, even where Java would have read it rightly, as in `(a | b)/. = 'x'`.
- `descendant-or-self::node()[c]` gets a `./` in front before descendants, however it was made, since `then` can make it from a condition on `here()`.
- The spec's "older syntax" is XPath 1.0. It allows `(a | b)/c`, so that is kept as it is.
- A position whose scope can't be kept is refused, and never counted in another.
- The refusal of an attribute's children goes by the axes, and not by what a condition lets through.
- One branch that can take a step only excuses the others in the union that the step follows. A branch that itself looks inside a leaf is still refused, so `text()[b | ..]` is, and so is `then` with `b | ..` after `text()`.
- If a union is inside a condition or a path given to `then`, and the place where that's used is what puts all of its branches on leaves, it's enough that each later step suits one of them.
- If a union has a branch on an attribute, a refusal names the attribute, and so does `Nodes.leaf`.
- `http://www.w3.org/2000/xmlns/` is refused as a namespace, before its prefix is looked at.
- Even `string("a b")` counts as computed, and so does a caller's own `Textual` type unless it gives `plain_text`. As a word, it matches nothing and isn't refused.
- A refused word is reported as it was given, before its spacing was ignored.
- A match that can't be true, such as one of an empty list, still has its path in the expression. So it needs the same bindings, and is refused in the same places.
- Without an option, strings aren't trimmed or normalized. They're never escaped for XML. A caller who puts an expression in an XML attribute has to escape it.
- An Int is written with all its digits, but an engine rounds one above 2^53, since XPath's numbers are floats.
- Infinity and NaN are written as `1 div 0` and `0 div 0`.
- `descendant-or-self::node()/.` isn't abbreviated, since libxml2 leaves the current node out of `.//.`.
- A namespace has one prefix in a query, taken from its first use. With no preference, that's `ns`.
- XML's own namespace always has the prefix `xml`, and is among the bindings if it's used.
- A union's branches share their earlier steps only if the same calls made them, apart from preferred prefixes. `(a | b)/c` and `(b | a)/d` can't be counted `:per_parent` together.
- Only looking inside a leaf is refused as impossible. Other paths that can't match, such as the root's parent, are built.
- `filter_within` with a condition that uses no position is just `filter`, in any scope.
- A condition or a position after `or_else` narrows the side that was chosen. It never makes the other side be chosen.
- A side of `or_else` that can never be chosen, as after `here()`, is still in the expression. So it needs the same bindings, and is refused in the same places.
- A fallback's conditions, up to a `:per_parent` or `:along_axis` position, are judged for leaves when they're added. If a later `then` or `filter` puts its sides on leaves, they only get it refused for an attribute.
- `first(:along_axis)` and `last(:overall)` are known to give an attribute back after a fallback too, if one side ends in `ancestor-or-self::node()` from it.
