# Reviews

## 2027-01-09, at ed28b04
I drove the public calls from a separate program, and ran what it built on libxml2 2.9.14 and Java 17.0.15, against a model of my own. That covered:
- about 430,000 random queries that mix `or_else`, unions, `then`, the three scopes and the matches, on all but the namespace axis
- about 155,000 made from paths of one or two steps with a position, each alone, on either side of `or_else`, in a union, in a condition and in a match
- names and prefixes such as `div`, `or` and `text`, odd URIs, extreme numbers, emoji, CDATA, long lists, and strings with thousands of quotation marks
- rows of 1,000 fallbacks and unions of 20,000 branches, which each built in under a second

I found no expression that's wrong by the standard, no panic and nothing slow. The three bugs are all on Java, with its default settings, and libxml2 gives the right answer for each.

### Bugs
**1. The nearest ancestor's attribute is lost, and `or_else` then gives a mixture.** There's no error.

In `<r lang="en"><d lang="fr"><p k="x"/></d></r>`, take `inherited = here().step(:ancestor, any_name()).attribute("lang").last(:overall)`. Run on the `p`, that alone rightly finds `lang="fr"`.

| Query | Right answer | Java gave |
|-|-|-|
| `inherited.or_else(attribute("k"))`, run on the `p` | just `lang="fr"` | `lang="fr"` and `k="x"` |
| `root().descendant("p").filter(inherited.starts_with("fr"))`, and the same with `equals("fr")` | the `p` | nothing |

The first is written as `(ancestor::*/@lang)[last()] | self::node()[not((ancestor::*/@lang)[last()])]/@k`. The ticket and rule 12 in NOTES.md say that there's never a mixture, and rule 10 that a match gives the same answer on both engines. README.md's list of Java's faults has a backward step that *follows* self or attribute steps, but not one that's *followed by* them. The other three backward axes go wrong too, and so does a self step in place of the attribute.

**2. In a condition, the last overall of a fallback is lost if its second side goes backward.** There's no error.

In `<r><h2>a</h2><p/><h2>b</h2><p/><h2>c</h2><p/></r>`, take `h1 = here().step(:preceding_sibling, "h1")`, and `h2` likewise. The query is `root().descendant("p").filter(h1.or_else(h2).last(:overall).equals("c"))`.

It should find the third `p`, since there's no `h1` and the last `h2` before it is `c`. Java finds nothing, from `//p[(preceding-sibling::h1 | self::node()[not(preceding-sibling::h1)]/preceding-sibling::h2)[last()] = 'c']`. It finds the `p` with `h2` alone, or `h1.union(h2)`, in the fallback's place. The caller wrote no self step, and README.md says that `or_else` is written around the miscount after one. The other three backward axes go wrong too.

**3. Java throws on a plain fallback whose second side has a "not equal" condition.**

In `<r><b k="y"/></r>`, run `child("a").or_else(child("b").filter(attribute("k").equals("x").not()))` on the `r`.

It should find the `b`. Java refuses `a | self::node()[not(a)]/b[not(@k = 'x')]` with "Stack overflow while compiling the expression". It runs each side alone, their union, and the fallback with its sides swapped. README.md warns in general that Java may throw for a comparison inside a call. But here it's `or_else` that brings the error on, README.md says that `or_else` is written around the engines' faults, and rule 10 allows `equals` no such exception.

### For the owner to decide
README.md names these gaps. I tried each, and they could hurt a user.
- Java's listed faults can make `or_else` give a wrong answer, though rule 12 has no exception. On the `p` of `<r id="1"><d id="2"><p/></d></r>`, `ancestor::*[last()][@id]` rightly finds `r`, but as a second side it finds `d`. On the `r` of `<r k="x"><b/></r>`, `descendant-or-self::node()[@id]/b`, or else `@k`, finds the `b` and not the attribute.
- `@id/ancestor-or-self::node()[position() <= 1]/b` is built and finds nothing, though SPEC.md says that asking for an attribute's children is refused.

README.md's list of the engines' faults leaves these out.
- On Java, `length()` of `😀` is 2, and `translate("😀", "")` damages `😁`. README.md only mentions emoji for the matches, which are right.
- In `<t>a<![CDATA[b]]>c</t>`, `child(text_node()).contains("abc")` is true on Java, and false on libxml2, whose parser keeps three nodes by default. Rule 10 has no such exception.
- libxml2 parses an element named `ሰላም`, but rejects that name in an expression. `in_any_namespace` gets around it.
- libxml2 rejects one search string that changes between the two quotation marks 12,000 times. README.md gives such a limit only for lists.

## 2027-01-09, at 8ee1f8d
This one looked where the last didn't: at the documents, the calls that leave `Nodes`, and the engines' speed. I drove the public calls from a separate program, and ran what it built on libxml2 2.9.14 and Java 17.0.15. That covered:
- about 940,000 random queries against a model of my own, with namespaces, the string and number calls, computed positions, every kind of starting node but a namespace node, and comments outside the top element. Java's limits on size were lifted for these alone.
- by hand, documents with a DTD, entities or a default namespace, relative namespace URIs, the namespace axis, and numbers as text
- 19 expressions, timed on a feed of 40,000 entries
- `ignoring_case` on about 63,000 characters up to U+FFFF, against Node's Unicode 17. They all agree.
- 100,000 paths with no union or filter. None of the 20,597 that were refused as `:impossible` finds a node in the model.

I found no expression that's wrong by the standard, and no panic. Each bug is a fault of one engine, with its default settings, that README.md doesn't list. The other engine gives the right answer. A cure that changes the text would meet rule 11 in NOTES.md.

### Bugs
**1. On Java, `name()` reads the wrong node after a plainly named descendant step.** There's no error.

In `<r><s><a><x/></a></s><a><y/></a></r>`, run `root().descendant("a").child(any_name()).name()`.

It should be `x`, since `name` describes the first node in document order. Java gives `y`, from `name(//a/*)`, and so `.equals("x")` on it is false. `local_name` and `namespace_uri` go wrong too, as does an attribute or a following-sibling step in place of the child. It's right with `first(:overall)` before `name()`. README.md only warns of a descendant step that has *no* plain name.

**2. On libxml2, `equals` misses text that starts with an entity.** There's no error.

In `<!DOCTYPE r [<!ENTITY co "Acme">]><r><t>&co; Ltd</t></r>`, run `root().descendant("t").filter(here().equals("Acme Ltd"))`.

It should find the `t`, by rules 9 and 10. libxml2 finds nothing, from `//t[. = 'Acme Ltd']`, and `differs_from` wrongly finds the `t`. On the same parsed document, `is_one_of(["Acme Ltd"])`, `ignoring_case().equals(…)` and `string().equals(…)` all find it. An attribute's value is missed too, and so is `R&eacute;my`, where the entity comes second. `&amp;` and `&#233;` are fine, and so is a document that's parsed with `XML_PARSE_NOENT`.

**3. On Java, the `preceding` axis loses a comment before the top element, so a match fails and `or_else` takes the wrong side.** There's no error.

In `<!--draft--><r><p k="x"/></r>`, take `notes = here().step(:preceding, comment())`.

| Query | Right answer | Java gave |
|-|-|-|
| `root().descendant("p").filter(notes.contains("draft"))` | the `p`, by rule 10 | nothing |
| `notes.or_else(attribute("k"))`, run on the `p` | the comment, by rule 12 | `k="x"` |

Both are right once the comment is inside the `r`. A processing instruction there is lost too. The axis also fails from a comment after the top element: in `<r><p/></r><!--end-->`, `//comment()/preceding::*` should find `r` and `p`, but Java finds neither, and libxml2 only the `p`.

**4. Java throws on a name whose namespace URI starts with `#`.** ADO's saved recordsets have one.

In `<r xmlns:z="#RowsetSchema"><z:row id="1"/></r>`, run `root().descendant(Namespace("#RowsetSchema", "z").name("row"))`.

It should find the row, since the namespace was accepted. Java refuses `//z:row` with "A location step was expected following the '/' or '//' token". A match on that path throws too, against rule 10. So do the URIs `/schemas/a`, `./a.xsd` and `2004/feed`. Java finds the row by `in_any_namespace("row")` and a condition on `namespace_uri()`.

### For the owner to decide
Two everyday queries are very slow on one engine. SPEC.md asks for the short text, so I don't count them as bugs, but README.md gives no warning. Each entry in the feed has six elements inside it, and 40,000 entries take 5.5 MB.
- On libxml2, `root().descendant("entry").descendant("a").filter(attribute("href").exists())` gives `//entry//a[@href]`. That took 15 s on 10,000 entries and 126 s on 20,000, and I stopped it after 500 s on 40,000. There `//entry/descendant::a[@href]` finds the same nodes in 2 s. `in_any_namespace("a")` with no filter also took over 100 s.
- On Java, `root().descendant("entry").last(:per_parent)` took 38 s on 40,000 entries, and over 100 s with a filter before it. `//entry[not(following-sibling::entry)]` takes 0.4 s.

README.md says that only short numbers are turned into strings in the tests. I tried longer ones, and that could hurt a user.
- On libxml2, `sum().string()` of two `1500000000` is `3e+09`, so it doesn't equal `"3000000000"`. `number(0.000001).string()` is `1e-06`. Java writes the digits, as the standard says.

README.md's list of the engines' faults leaves these out too.
- libxml2 reads the text `1e3` as 1000, where the standard and Java give NaN. It reads `1.14` a little high, so `number(114).divided_by(100).equals(1.14)` is false.
- Java orders attributes by name, and libxml2 as they're written, which the standard allows. On `<img title="t" alt="a"/>`, the string of `@alt | @title` or `@*[1]` is `a` on Java and `t` on libxml2.
- Java's parser adds a DTD's default attributes, and libxml2's doesn't, so `or_else` can choose different sides. libxml2's `//comment()` also finds a comment inside the DTD.
