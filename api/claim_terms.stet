// The terms in which the package's own claims, such as those in proved.stet, speak of a path. Users
// can't call them, and none of this is built.

part of xpath

// Whether a path was given this string, or a name in this namespace.
internal spec fn Nodes.has_string(self, text: Text) -> Bool { @route.mentions().has(:string(text)) }

internal spec fn Nodes.has_namespace(self, uri: Text) -> Bool {
  @route.mentions().has(:namespace(uri))
}

// The nodes that a path finds from one node of a document.
internal spec fn Nodes.finds(self, document: tree.Document, from: Int) -> [Int] {
  @route.finds(document, from)
}
