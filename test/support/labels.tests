test "a label names the element, attribute or text after it" {
  document = Labeled(`{top}<r xmlns:n="urn:n" a="1" {b}b="2">{text}x<p/><!--c-->{last}<q/></r>`)
  expect document.xml == `<r xmlns:n="urn:n" a="1" b="2">x<p/><!--c--><q/></r>`
  expect ["/", "top", "b", "text", "last"].map(label => document.number(label)) == [0, 1, 3, 4, 7]
}

test "a document type is one node, and so is text with an entity or CDATA" {
  document = Labeled(`<!DOCTYPE r [<!ENTITY e "x">]>{top}<r>&e;a<![CDATA[b]]>c{last}<p/></r>`)
  expect (document.number("top"), document.number("last")) == (2, 4)
}
