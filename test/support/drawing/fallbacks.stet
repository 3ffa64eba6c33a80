// Random chains around `or_else`, in any place in a query.

import random { Rng }
import ../recipe { Recipe }
import ./parts { fallback, random_axis }
import ./places { anywhere }

pub fn fallback_recipe(edit rng: Rng) -> Recipe {
  axis = random_axis(edit rng)
  anywhere(edit rng, fallback(edit rng, axis, 2), axis)
}
