// Some kinds of leaf. Every call on a path copies one of these, so it holds no memory.

import ./tree { Leaf }

pub type LeafSet { bits: Int }

pub fn LeafSet.of(leaves: [Leaf]) -> LeafSet {
  var bits = 0
  for leaf in leaves { bits |= 1 << Int(leaf) }
  LeafSet { bits }
}

pub fn LeafSet.has(self, leaf: Leaf) -> Bool { (@bits & (1 << Int(leaf))) != 0 }
pub fn LeafSet.has_several(self) -> Bool { Leaf.all.count(leaf => @has(leaf)) > 1 }

pub fn LeafSet.union(self, other: LeafSet) -> LeafSet { LeafSet { bits: @bits | other.bits } }

pub fn LeafSet.intersection(self, other: LeafSet) -> LeafSet {
  LeafSet { bits: @bits & other.bits }
}
