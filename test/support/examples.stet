// Queries on small documents, with answers that were worked out by hand. Each engine runs them all.

import xpath { root }
import ./comparison { Comparison }

pub fn add_examples(edit comparison: Comparison) {
  list = "<ul><li/><li/><li/><li/></ul>"
  comparison.add_example(list, root().descendant("li").last(:overall), [5])
}
