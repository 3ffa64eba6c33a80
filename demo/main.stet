// Builds a few queries, and prints each with the namespace bindings that it needs.

import xpath { Namespace, Query, attribute, child, here, root }

fn main() {
  items = root().descendant("li")
  show("The first item in the document", items.first(:overall).build())
  show("The first item of each list", items.first(:per_parent).build())

  is_open = attribute("done").exists().not()
  show("The first open item of each list", items.filter(is_open).first(:per_parent).build())
  show("Each list's first item, if it's open", items.first(:per_parent).filter(is_open).build())
  show("How many items are open", items.filter(is_open).count().build())

  cells = root().descendant("tr").then(child("th").union(child("td")))
  show("Both kinds of cell", cells.build())
  show("Each row's last cell, of either kind", cells.last(:per_parent).build())

  atom = Namespace("http://www.w3.org/2005/Atom", "atom")
  has_title = child(atom.name("title")).string().contains(`It's "done"`)
  show("Entries by title", root().descendant(atom.name("entry")).filter(has_title).build())

  date = child(atom.name("updated")).or_else(child(atom.name("published")))
  show("Each entry's date", root().descendant(atom.name("entry")).then(date).build())

  links = root().descendant("a")
  show("Links by class", links.filter(attribute("class").has_word("btn")).build())
  says_sign_in = here().ignoring_case().ignoring_spacing().equals("Sign in")
  show("Links by their text, as it's read", links.filter(says_sign_in).build())

  _ = items.attribute("id").child("b") catch problem {
    Console.print("An attribute's children\n  refused: {problem}")
    return
  }
}

fn show(title: Str, query: Query) {
  Console.print("{title}\n  {query.expression}")
  for prefix, uri in query.namespaces { Console.print("  with {prefix} = {uri}") }
}
