# Running a query on libxml2 or Java
This page says how to parse a document, which forms are written longer for an engine's sake, and what the engines still get wrong. A fault or a limit that's listed here is an exception to what [README.md](../README.md) and [rules.md](rules.md) promise. The terms *fallback*, *side* and *gate* are explained under [Falling back](rules.md#falling-back).

## Parsing the document
A query can't know how its document was parsed. The answers are promised for a document whose entities are expanded, and whose CDATA is merged into the text around it.

| Engine | Parser options that meet that |
|-|-|
| libxml2 | `XML_PARSE_NOENT \| XML_PARSE_NOCDATA`, or `--noent --nocdata` for xmllint. Neither is the default. |
| Java | `setExpandEntityReferences(true)`, which is the default, and `setCoalescing(true)`, on the `DocumentBuilderFactory` |

Without them, libxml2's `here().equals("Acme Ltd")` misses `<t>&co; Ltd</t>`, where `co` is declared as `Acme`, and it finds three text nodes in `<t>a<![CDATA[b]]>c</t>`. XML's own entities, such as `&amp;`, and references such as `&#233;` are always expanded.

**Expanding entities is unsafe for a document that isn't trusted.** An entity can read a local file, fetch a URL or grow until it fills the memory. On libxml2, leave `XML_PARSE_NOENT` off for such a document, and compare an element's whole text with `here().string().equals("Acme Ltd")`. That's written `string(.) = 'Acme Ltd'`, and works with neither option. Java drops the text of an entity that it doesn't expand, so there it's best to refuse a DTD, with the feature `http://apache.org/xml/features/disallow-doctype-decl`.

## Forms that are written longer
There's one expression for all engines. A few forms are written longer than XPath needs, because libxml2 2.9 or Java 17 gets the short one wrong.

| Form | Written as | With the short form |
|-|-|-|
| The first overall of a union whose branch ends in a step that counts from the last | `(hr \| p[last()])[position() = 1]` | libxml2 stops reading the branch early, and may find a node that's in neither. |
| A union beside a comparison, `and` or `or` | `(th \| td)/. = @k`, `boolean(th \| td) and @id` | Java takes the next operand for one more branch. |
| A condition on `here()`, followed by descendants | `./self::node()[c]//b`, `./descendant-or-self::node()[c]//b` | Java ignores the condition. |
| An overall `last()` after another condition on the whole list | `((//li)[position() <= 3])[last()]` | Java also counts the nodes that failed the earlier condition. |
| An overall `last()` of a backward step with only self or attribute steps around it, inside a condition or parentheses | `p[((ancestor::*)/@lang)[last()]]`, `(((self::node()[c])/preceding::*)[last()])[last()]` | Java loses the path's later nodes. One such form is still short, and is listed below. |
| The same, where that path is a branch of a union or a side of a fallback, whose gate is a self step | `p[(ancestor::a \| (self::node()[not(ancestor::a)])/ancestor::b)[last()]]` | Java loses that branch's later nodes. |
| The name, local name or namespace URI of a path that goes to descendants, or steps on from several nodes in a way that can reach them out of order. It stays short if the last step's test settles the answer, as in `name(//a/b)`. | `name((//a/*)[1])`, `name((.//*)[1])` | Java reads the first node that it comes across, which may not be the first in the document, or even pass the test. |
| In a fallback, a condition near the start of a path that has `=`, `<`, `<=`, `>` or `>=` inside a call | `a \| self::node()[not(a)]/b[not(@k = 'x') or false()]` | Java may throw "Stack overflow while compiling the expression". |

The matches are written around the engines' faults too. The engine measures a suffix itself, since Java counts an emoji as two characters. `ends_with`, `has_word`, `is_one_of` and the options use no `=`, which Java may throw on inside `not(…)`. A backward step that uses `last()` goes in parentheses before a match, as in `(ancestor::*[last()])[contains(., 'x')]`.

So is `or_else`. Its gate is a step of its own, and not one more condition on the step before. Before the last overall of a backward step, the gate goes in parentheses, as in `((self::node()[not(a)])/ancestor::*)[last()]`, and so does a self or attribute step in the gate's copy of the first side.

## Faults that remain
Everything else keeps its short text. The engines still get these wrong, mostly with no error, whether or not the query has one of the forms above.

### libxml2 2.9
- It may miscount the last overall of a union whose branch counts from the last along a backward axis, as in `(preceding-sibling::a | preceding-sibling::b[last()])[last()]`.
- It leaves an element's content out of its attributes' `following` axis, and ignores a prefix on the namespace axis.
- It reads the string `-` as a number, and `1e3` as 1000, where the standard gives NaN for both. It reads `1.14` a little high, so `number(114).divided_by(100).equals(1.14)` is false.
- It turns a large or small number into a string with an exponent, such as `3e+09` or `1e-06`, where the standard writes all the digits.
- It rejects an expression with a name such as `ሰላም`, though it parses a document that has one. `in_any_namespace` gets around that.
- It rejects a single string that changes between the two quotation marks thousands of times. 4,000 changes run, and 12,000 don't.
- It finds comments inside a DTD, as with `//comment()`.
- From a comment after the top element, it may leave that element out of the `preceding` axis.
- On a long feed, `//entry//a[@href]` is very slow, and so is `in_any_namespace("a")` in that place. The first took 15 seconds on 10,000 entries and two minutes on 20,000, while `//entry/descendant::a[@href]` took 2 seconds on 40,000.

### Java 17
- On a backward axis, it miscounts `last()` if another condition follows, as in `ancestor::*[last()][@id]`. It may get that right as a whole path, and still miscount it after a gate or another step. It does the same on the parent axis, as in `//p/parent::*[position() != last()][@id]`.
- Inside a condition, it miscounts the last overall of a backward step that follows only self or attribute steps and ends its path, as in `a[(@id/ancestor::*)[last()]]`.
- It ignores the condition in `descendant-or-self::node()[c]/b`.
- Outside a fallback's sides, it may throw an error for a comparison inside a call in a condition, as in `(//*/node())[not(position() = 1)]`. That depends on how the whole expression begins.
- It throws an error for `substring('abc', 2, -1)`, and gets `substring` wrong for NaN or minus infinity. It reads `[1.5]` as `[1]`.
- Its `preceding` axis misses a comment or a processing instruction before the top element, and the elements before a comment that follows it.
- It throws an error for a name in a namespace whose URI starts with `#`, `/`, `.` or a digit, such as `#RowsetSchema`. `in_any_namespace` and a condition on `namespace_uri()` get around that.
- It gives an inherited namespace node the wrong parent, and finds such nodes on an attribute's `following-sibling` axis.
- Its `length` and `translate` split an emoji into two characters. So the length of `😀` is 2, and `translate("😀", "")` damages `😁`. The matches aren't affected.
- It orders attributes by name, and libxml2 as they're written. The standard allows both. On `<img title="t" alt="a"/>`, `@*[1]` is the `alt` on Java and the `title` on libxml2.
- Its parser adds a DTD's default attributes, and libxml2's doesn't, so `or_else` can choose different sides on the two.
- On a long feed, `//entry[last()]` is very slow, and more so after a filter. It took 38 seconds on 40,000 entries, while `//entry[not(following-sibling::entry)]` took under one.
- By default it refuses an expression with more than 10 groups in parentheses or 100 operators. The longer forms count toward that. The properties `jdk.xml.xpathExprGrpLimit` and `jdk.xml.xpathExprOpLimit` raise the limits.
