# Notes

## Open questions about the spec
- **Which is "the older syntax"?** Taken to be XPath 1.0. It allows `(a | b)/c`, so that is kept as it is. It doesn't allow `a/(b | c)`, which becomes `a/b | a/c`.
- **Is `(@id | title)/b` a path that asks for an attribute's children?** Taken as yes. A union is refused if any one of its paths would be, though the others could match.
- **What if XPath 1.0 has no plain way to keep a position's scope?** The call is refused. It never falls back on another scope.

## Rules that must always hold
1. My search string is matched letter for letter, whatever quotation marks it has, and nothing that I pass as a string or a name can change the rest of the expression.
2. The expression is XPath 1.0, and selects just what my chain of calls describes, however it was abbreviated or distributed.
3. A position counts among the nodes that I said: first overall never turns into first under each parent, or the reverse.
4. My conditions and positions apply in the order that I gave them.
5. Every prefix in the expression comes with a binding to the namespace that I meant, and there are no other bindings.
6. A path that asks for an attribute's children is refused.
7. I can't use text, a number or a truth value where nodes are needed, and a number is never mistaken for a position.
