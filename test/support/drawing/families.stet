// The kinds of random recipe that are run on a `random_document`. tests/random_queries.tests and
// both engines' scripts go through this list, so a new kind only has to be added here.

import random { Rng }
import xpath { Problem }
import ../recipe { Recipe }
import ./backward_lasts { backward_last_recipe }
import ./comparisons_in_calls { comparison_in_call_recipe }
import ./fallbacks { fallback_recipe }
import ./general { general_recipe }
import ./mixed_forms { mixed_forms_recipe }
import ./node_names { node_name_recipe }

// - `seed` is what a batch for a real engine is drawn from. The matches have the seed 3.
// - `per_document` is how many the small engine runs on each document.
// - With `avoids_faults`, the recipes stay clear of the listed faults, so both engines get them
//   all.
pub table Family       | seed: Int | per_document: Int | avoids_faults: Bool {
  general              | 1         | 300               | false
  mixed_forms          | 2         | 50                | true
  fallbacks            | 4         | 150               | true
  backward_lasts       | 5         | 50                | true
  node_names           | 6         | 50                | true
  comparisons_in_calls | 7         | 50                | true
}

pub fn Family.draw(self, edit rng: Rng) -> Recipe {
  match self {
    :general => general_recipe(edit rng)
    :mixed_forms => mixed_forms_recipe(edit rng)
    :fallbacks => fallback_recipe(edit rng)
    :backward_lasts => backward_last_recipe(edit rng)
    :node_names => node_name_recipe(edit rng)
    :comparisons_in_calls => comparison_in_call_recipe(edit rng)
  }
}

// Whether a recipe can have this problem. The mixed forms never look inside a leaf or pass a bad
// argument, so any other refusal of one is a bug.
pub fn Family.may_have(self, problem: Problem) -> Bool {
  self is not :mixed_forms or problem is :inexpressible(_) | :not_relative
}
