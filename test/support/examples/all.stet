// Queries on small documents, with answers that were worked out by hand. Each engine runs them all.

import ../batch { Batch }
import ./fallbacks
import ./longer_forms
import ./matches
import ./parsing
import ./unions

pub fn add_examples(edit batch: Batch) {
  unions.add_all(edit batch)
  matches.add_all(edit batch)
  fallbacks.add_all(edit batch)
  longer_forms.add_all(edit batch)
  parsing.add_all(edit batch)
}
