# Reviews

## 2027-01-09, at ed28b04
I drove the public calls from a separate program, and ran what it built on libxml2 2.9.14 and Java 17.0.15, against a model of my own. That covered:
- about 430,000 random queries that mix `or_else`, unions, `then`, the three scopes and the matches, on all but the namespace axis
- about 155,000 made from paths of one or two steps with a position, each alone, on either side of `or_else`, in a union, in a condition and in a match
- names and prefixes such as `div`, `or` and `text`, odd URIs, extreme numbers, emoji, CDATA, long lists, and strings with thousands of quotation marks
- rows of 1,000 fallbacks and unions of 20,000 branches, which each built in under a second

I found no expression that's wrong by the standard, no panic and nothing slow. The three bugs are all on Java, with its default settings, and libxml2 gives the right answer for each.

### Bugs
**1. The nearest ancestor's attribute is lost, and `or_else` then gives a mixture.** There's no error.

In `<r lang="en"><d lang="fr"><p k="x"/></d></r>`, take `inherited = here().step(:ancestor, any_name()).attribute("lang").last(:overall)`. Run on the `p`, that alone rightly finds `lang="fr"`.

| Query | Right answer | Java gave |
|-|-|-|
| `inherited.or_else(attribute("k"))`, run on the `p` | just `lang="fr"` | `lang="fr"` and `k="x"` |
| `root().descendant("p").filter(inherited.starts_with("fr"))`, and the same with `equals("fr")` | the `p` | nothing |

The first is written as `(ancestor::*/@lang)[last()] | self::node()[not((ancestor::*/@lang)[last()])]/@k`. The ticket and rule 12 in NOTES.md say that there's never a mixture, and rule 10 that a match gives the same answer on both engines. README.md's list of Java's faults has a backward step that *follows* self or attribute steps, but not one that's *followed by* them. The other three backward axes go wrong too, and so does a self step in place of the attribute.

**2. In a condition, the last overall of a fallback is lost if its second side goes backward.** There's no error.

In `<r><h2>a</h2><p/><h2>b</h2><p/><h2>c</h2><p/></r>`, take `h1 = here().step(:preceding_sibling, "h1")`, and `h2` likewise. The query is `root().descendant("p").filter(h1.or_else(h2).last(:overall).equals("c"))`.

It should find the third `p`, since there's no `h1` and the last `h2` before it is `c`. Java finds nothing, from `//p[(preceding-sibling::h1 | self::node()[not(preceding-sibling::h1)]/preceding-sibling::h2)[last()] = 'c']`. It finds the `p` with `h2` alone, or `h1.union(h2)`, in the fallback's place. The caller wrote no self step, and README.md says that `or_else` is written around the miscount after one. The other three backward axes go wrong too.

**3. Java throws on a plain fallback whose second side has a "not equal" condition.**

In `<r><b k="y"/></r>`, run `child("a").or_else(child("b").filter(attribute("k").equals("x").not()))` on the `r`.

It should find the `b`. Java refuses `a | self::node()[not(a)]/b[not(@k = 'x')]` with "Stack overflow while compiling the expression". It runs each side alone, their union, and the fallback with its sides swapped. README.md warns in general that Java may throw for a comparison inside a call. But here it's `or_else` that brings the error on, README.md says that `or_else` is written around the engines' faults, and rule 10 allows `equals` no such exception.

### For the owner to decide
README.md names these gaps. I tried each, and they could hurt a user.
- Java's listed faults can make `or_else` give a wrong answer, though rule 12 has no exception. On the `p` of `<r id="1"><d id="2"><p/></d></r>`, `ancestor::*[last()][@id]` rightly finds `r`, but as a second side it finds `d`. On the `r` of `<r k="x"><b/></r>`, `descendant-or-self::node()[@id]/b`, or else `@k`, finds the `b` and not the attribute.
- `@id/ancestor-or-self::node()[position() <= 1]/b` is built and finds nothing, though SPEC.md says that asking for an attribute's children is refused.

README.md's list of the engines' faults leaves these out.
- On Java, `length()` of `😀` is 2, and `translate("😀", "")` damages `😁`. README.md only mentions emoji for the matches, which are right.
- In `<t>a<![CDATA[b]]>c</t>`, `child(text_node()).contains("abc")` is true on Java, and false on libxml2, whose parser keeps three nodes by default. Rule 10 has no such exception.
- libxml2 parses an element named `ሰላም`, but rejects that name in an expression. `in_any_namespace` gets around it.
- libxml2 rejects one search string that changes between the two quotation marks 12,000 times. README.md gives such a limit only for lists.
