// An expression as it's written. This is the only way for a string or a prefix to get into one, so
// its claim covers whatever the writer does.

part output_proof

import ./namespaces { Bindings, Namespace }
import ./quoting { pieces, quote, quoted }
import ./reading { is_plain, read }
import ./tree { Axis, Mention, ResultType }

pub data Query {
  expression: Text,
  namespaces: Map<Text, Text>,  // The URI for each prefix in the expression.
  result_type: ResultType,
}

// Whether a query has these strings and namespaces, in this order, and no others.
pub spec fn says(query: Query, mentions: [Mention]) -> Bool {
  claim every uri in uris_in(mentions) {
    if result { binds(query, uri) }
  }

  has_strings(query.expression.bytes, strings_in(mentions))
    and has_bindings(read(query.expression.bytes).prefixes, query.namespaces, uris_in(mentions))
}

// Whether a query has a prefix that stands for this URI.
pub spec fn binds(query: Query, uri: Text) -> Bool {
  any written in read(query.expression.bytes).prefixes { is_bound(query.namespaces, written, uri) }
}

// XPath finds no literals but those of the strings, and none is left open.
spec fn has_strings(source: [u8], strings: [Text]) -> Bool {
  read(source).state is :outside(_)
    and read(source).literals == strings.flat_map(text => pieces(text.bytes))
    and every text in strings { has_part(source, quoted(text.bytes)) }
}

// Each prefix that XPath finds is bound to its own URI, and nothing else is bound.
spec fn has_bindings(prefixes: [List<u8>], bindings: Map<Text, Text>, uris: [Text]) -> Bool {
  prefixes.size == uris.size
    and every index, written in prefixes { is_bound(bindings, written, uris[index]) }
    and every prefix, _ in bindings { prefixes.has(prefix.bytes) }
}

spec fn is_bound(bindings: Map<Text, Text>, written: [u8], uri: Text) -> Bool {
  any prefix, bound in bindings { prefix.bytes == written and bound == uri }
}

pub spec fn has_part(source: [u8], part: [u8]) -> Bool {
  any at in 0..=source.size { appears_at(source, part, at) }
}

spec fn strings_in(mentions: [Mention]) -> List<Text> {
  mentions.flat_map(mention => if mention is :string(text) { [text] } else { [] })
}

spec fn uris_in(mentions: [Mention]) -> List<Text> {
  claim every mention in mentions {
    if mention is :namespace(uri) { result.has(uri) }
  }

  mentions.flat_map(mention => if mention is :namespace(uri) { [uri] } else { [] })
}

pub type Output { text: Text, bindings: Bindings, pub readonly said: ProofOnly<List<Mention>> }
  claim has_strings(@text.bytes, strings_in(@said))
  claim has_bindings(read(@text.bytes).prefixes, @bindings.uri_by_prefix, uris_in(@said))

// A prefix can only go here, or it would run into the name before it.
pub spec fn Output.is_between_names(self) -> Bool { read(@text.bytes).state == :outside([]) }

pub fn Output.new() -> Output {
  claim result.said.size == 0 and result.is_between_names()

  Output { text: "", bindings: Bindings.new(), said: proof_only([]) }
}

pub fn Output.add(edit self, syntax: Str) {
  proved require is_plain(syntax.bytes)
  claim @said == old @said
  claim if syntax.bytes.last() is some(last) and not reading.is_name_byte(last) {
    @is_between_names()
  }

  proof appends(@text.bytes, syntax.bytes, strings_in(@said))
  proof reading.reads_plain(read(@text.bytes), syntax.bytes)
  @text.add(syntax)
}

pub fn Output.add_axis(edit self, axis: Axis) {
  claim @said == old @said and @is_between_names()

  proof appends(@text.bytes, axis.spelling.bytes + "::".bytes, strings_in(@said))
  proof reading.reads_axis(read(@text.bytes), axis.spelling.bytes)
  @text.add("{axis.spelling}::")
}

pub fn Output.add_string(edit self, text: Text) {
  claim @said == old @said + [Mention.string(text)]

  proof appends(@text.bytes, quoted(text.bytes), strings_in(@said))
  proof quoting.reads_quoted(read(@text.bytes), text.bytes)
  @text.add(quote(text))
  @said = proof_only(@said + [Mention.string(text)])
}

pub fn Output.add_prefixed(edit self, namespace: Namespace, local: Str) {
  proved require @is_between_names() and not local.is_empty() and is_plain(local.bytes)
  claim @said == old @said + [Mention.namespace(namespace.uri)]

  prefix = @bindings.bind(namespace)
  proof appends(@text.bytes, prefix.bytes + ":".bytes + local.bytes, strings_in(@said))
  proof reading.reads_prefixed(read(@text.bytes), prefix.bytes, local.bytes)
  @text.add("{prefix}:{local}")
  @said = proof_only(@said + [Mention.namespace(namespace.uri)])
}

pub fn Output.into_query(take self, result_type: ResultType) -> Query {
  claim says(result, (old self).said) and result.result_type == result_type

  Query { expression: take @text, namespaces: @bindings.uri_by_prefix, result_type }
}
