// Namespaces, and the prefixes that stand for them in one expression.

import ./names { Name, checked_name }
import ./problem { Problem }
import ./reading { is_word }

// XML reserves the prefix "xml" for this namespace, and allows it no other.
const xml_uri = "http://www.w3.org/XML/1998/namespace"

// This one is only for declaring prefixes. No node in XPath has it, so its names would never match.
const xmlns_uri = "http://www.w3.org/2000/xmlns/"

pub type Namespace { pub readonly uri: Text, pub readonly preferred_prefix: Name }
  claim @uri != "http://www.w3.org/2000/xmlns/"

pub fn Namespace.new(uri: Str, preferred_prefix: Str) -> Namespace fails Problem {
  if uri == xmlns_uri { fail :reserved_namespace(uri) }
  prefix = checked_name(preferred_prefix)
  if uri.is_empty() { fail :empty_namespace }
  if uri == xml_uri { return Namespace { uri, preferred_prefix: "xml" } }
  if prefix == "xml" or prefix == "xmlns" { fail :reserved_prefix(prefix) }
  Namespace { uri, preferred_prefix: prefix }
}

// It's equal for any two namespaces that have the same URI.
pub fn Namespace.without_preference(self) -> Namespace {
  Namespace { uri: @uri, preferred_prefix: "ns" }
}

pub type Bindings {
  pub readonly uri_by_prefix: Map<Text, Text>,
  prefix_by_uri: Map<Text, Text>,
  last_number: Size = 0,  // The latest number that was put after a prefix.
}
  claim every uri, prefix in @prefix_by_uri { @uri_by_prefix.get(prefix) == uri }
  claim every _, prefix in @prefix_by_uri { is_word(prefix.bytes) }

pub fn Bindings.new() -> Bindings { Bindings { uri_by_prefix: Map(), prefix_by_uri: Map() } }

// Returns the prefix that stands for a namespace, and binds one if there's none yet.
pub fn Bindings.bind(edit self, namespace: Namespace) -> Text {
  claim @uri_by_prefix.get(result) == namespace.uri
  claim is_word(result.bytes)

  // A prefix that's already been written keeps its meaning, and nothing else is bound.
  claim every prefix, uri in old @uri_by_prefix { @uri_by_prefix.get(prefix) == uri }
  claim every prefix, _ in @uri_by_prefix { prefix == result or (old @uri_by_prefix).has(prefix) }

  if @prefix_by_uri.get(namespace.uri) is some(bound) { return bound }

  proof names.name_is_word(namespace.preferred_prefix)
  prefix = @unused_prefix(namespace.preferred_prefix)
  @uri_by_prefix[prefix] = namespace.uri
  @prefix_by_uri[namespace.uri] = prefix
  prefix
}

fn Bindings.unused_prefix(edit self, preferred: Str) -> Text {
  if not @uri_by_prefix.has(preferred) { return preferred }

  // No number is tried twice, so a run of prefixes that are taken is only passed once.
  count = @uri_by_prefix.size
  @last_number = max(@last_number, count)
  for _ in 0..count {
    @last_number += 1
    prefix = "{preferred}{@last_number}"
    if not @uri_by_prefix.has(prefix) { return prefix }
  }

  panic("more prefixes are taken than were bound")
}
