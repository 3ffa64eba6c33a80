// Queries on small documents, with answers that were worked out by hand. Each engine runs them all.

import xpath { child, root }
import ./comparison { Comparison }

pub fn add_examples(edit comparison: Comparison) {
  rule_or_last = child("hr").union(child("p").last(:per_parent))
  comparison.add_example("<r><p/><hr/><p/></r>", rule_or_last.first(:overall), [3])

  list = "<ul><li/><li/><li/><li/></ul>"
  comparison.add_example(list, root().descendant("li").last(:overall), [5])
}
