// What's found in a document that has an entity and CDATA.

import xpath { child, here, root, text_node }
import ../batch { Batch }

// Its first node is the document type, so the queries are run on the root.
const xml =
  `<!DOCTYPE r [<!ENTITY co "Acme">]><r>{entity}<t>&co; Ltd</t>{cdata}<u>a<![CDATA[b]]>c</u></r>`

pub fn add_all(edit batch: Batch) {
  entities_are_expanded_and_cdata_is_merged(edit batch)
  add_whole_texts(edit batch)
}

fn entities_are_expanded_and_cdata_is_merged(edit batch: Batch) {
  companies = root().descendant("t").filter(here().equals("Acme Ltd"))
  batch.add_nodes(xml, companies, ["entity"], from: "/")

  with_letters = root().descendant("u").filter(child(text_node()).contains("abc"))
  batch.add_nodes(xml, with_letters, ["cdata"], from: "/")
}

// docs/engines.md says that libxml2 gets these right even if nothing was expanded or merged.
pub fn add_whole_texts(edit batch: Batch) {
  for (text, count) in [("Acme Ltd", 1.0), ("abc", 1.0), (" Ltd", 0.0), ("a", 0.0)] {
    found = root().descendant(xpath.any_name()).filter(here().string().equals(text))
    batch.add_number(xml, found.count(), count, from: "/")
  }
}
