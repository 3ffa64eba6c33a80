# Notes

## Open questions about the spec
- **Which is "the older syntax"?** Taken to be XPath 1.0. It allows `(a | b)/c`, so that is kept as it is. It doesn't allow `a/(b | c)`, which becomes `a/b | a/c`.
- **Is `(@id | title)/b` a path that asks for an attribute's children?** Taken as yes. A union is refused if any one of its paths would be, though the others could match. That still holds after a step or a condition that would drop the leaf, so `(@id | p)/self::p/b` is refused. The alternative is to refuse a union only if all of its paths would be.
- **Should the other leaves be refused too?** The spec only names attributes. Text, comments, processing instructions and namespace nodes are treated alike, so `(text() | p)[not(@x)]` is refused, though it finds nodes. The alternative is to build these.
- **How hard should the package look for an attribute's children?** It goes by the axes, and doesn't work out what a condition lets through. The one exception is a position straight after `ancestor-or-self::node()`: `first(:along_axis)` and `last(:overall)` are known to give the attribute back. Other ways to that, such as `position().at_most(1)`, or a step or a union in between, are built and find nothing. The alternative is to refuse every step down after `ancestor-or-self::node()` from an attribute, which would also refuse paths that find the ancestors' children.
- **What if XPath 1.0 has no plain way to keep a position's scope?** The call is refused. It never falls back on another scope.
- **Should expressions avoid the forms that common engines get wrong?** They follow the standard, and README.md lists the forms. Two give wrong nodes with no error: libxml2 answers `(b | *[last()])[1]` with a node that's in neither branch, and Java 17 ignores the condition in `self::node()[c]//b`. The alternative is longer text, such as `[position() = 1]` for the first.
- **Should `http://www.w3.org/2000/xmlns/` be refused as a namespace?** XML lets no prefix be declared for it, and no node in XPath has it. It's accepted, and its names match nothing. Refusing it would add a case to `Problem`.

## Rules that must always hold
1. My search string is matched letter for letter, whatever quotation marks it has, and nothing that I pass as a string or a name can change the rest of the expression.
2. The expression is XPath 1.0, and selects just what my chain of calls describes, however it was abbreviated or distributed.
3. A position counts among the nodes that I said: first overall never turns into first under each parent, or the reverse.
4. My conditions and positions apply in the order that I gave them.
5. Every prefix in the expression comes with a binding to the namespace that I meant, and there are no other bindings.
6. A path that asks for an attribute's children is refused.
7. I can't use text, a number or a truth value where nodes are needed, and a number is never mistaken for a position.

## Other rules that a user would notice
- A search string may hold characters that XML forbids, such as NUL. They're written as they are, and an engine may reject them.
- Strings aren't trimmed, normalized or escaped for XML. A caller who puts an expression in an XML attribute has to escape it.
- An Int is written with all its digits, but an engine rounds one above 2^53, since XPath's numbers are floats.
- Infinity and NaN are written as `1 div 0` and `0 div 0`.
- `descendant-or-self::node()/.` isn't abbreviated, since libxml2 leaves the current node out of `.//.`.
- A namespace has one prefix in a query, taken from its first use. With no preference, that's `ns`.
- XML's own namespace always has the prefix `xml`, and is among the bindings if it's used.
- A union's branches share their earlier steps only if the same calls made them, apart from preferred prefixes. `(a | b)/c` and `(b | a)/d` can't be counted `:per_parent` together.
- Only looking inside a leaf is refused as impossible. Other paths that can't match, such as the root's parent, are built.
- `filter_within` with a condition that uses no position is just `filter`, in any scope.
