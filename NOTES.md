# Notes

## Open questions about the spec
None.

## Rules that must always hold
1. My search string is matched letter for letter, whatever quotation marks it has, and nothing that I pass as a string or a name can change the rest of the expression.
2. The expression is XPath 1.0, and selects just what my chain of calls describes, however it was abbreviated or distributed.
3. A position counts among the nodes that I said: first overall never turns into first under each parent, or the reverse.
4. My conditions and positions apply in the order that I gave them.
5. Every prefix in the expression comes with a binding to the namespace that I meant, and there are no other bindings.
6. A path that asks for an attribute's children is refused, whatever it's in a union with.
7. I can't use text, a number or a truth value where nodes are needed, and a number is never mistaken for a position.

## Other rules that a user would notice
- The spec's "older syntax" is XPath 1.0. It allows `(a | b)/c`, so that is kept as it is.
- A position whose scope can't be kept is refused, and never counted in another.
- The refusal of an attribute's children goes by the axes, and not by what a condition lets through.
- For text, comments, processing instructions and namespace nodes, a step or a condition on a union is refused only if it would be refused on every branch by itself.
- That's about the union that a call is made on. A branch that itself looks inside a leaf is still refused, so `text()[b | ..]` is, and so is `then` with `b | ..` after `text()`.
- Where a union only ends on leaves because of where its path is used, it's enough that each later step suits one of them.
- If a union has a branch on an attribute, a refusal names the attribute, and so does `Nodes.leaf`.
- `http://www.w3.org/2000/xmlns/` is refused as a namespace, before its prefix is looked at.
- A search string may hold characters that XML forbids, such as NUL. They're written as they are, and an engine may reject them.
- Strings aren't trimmed, normalized or escaped for XML. A caller who puts an expression in an XML attribute has to escape it.
- An Int is written with all its digits, but an engine rounds one above 2^53, since XPath's numbers are floats.
- Infinity and NaN are written as `1 div 0` and `0 div 0`.
- `descendant-or-self::node()/.` isn't abbreviated, since libxml2 leaves the current node out of `.//.`.
- A namespace has one prefix in a query, taken from its first use. With no preference, that's `ns`.
- XML's own namespace always has the prefix `xml`, and is among the bindings if it's used.
- A union's branches share their earlier steps only if the same calls made them, apart from preferred prefixes. `(a | b)/c` and `(b | a)/d` can't be counted `:per_parent` together.
- Only looking inside a leaf is refused as impossible. Other paths that can't match, such as the root's parent, are built.
- `filter_within` with a condition that uses no position is just `filter`, in any scope.
