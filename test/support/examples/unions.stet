// What a union finds. Its examples of the forms that are written longer are in longer_forms.stet.

import xpath { attribute, child, text_node }
import ../batch { Batch }

pub fn add_all(edit batch: Batch) { a_condition_need_only_suit_one_branch(edit batch) }

fn a_condition_need_only_suit_one_branch(edit batch: Batch) {
  xml = `<p>{one}one<span hidden="">two</span>{three}<span>three</span></p>`
  shown = child(text_node()).union(child("span")).filter(attribute("hidden").exists().not())
  batch.add_nodes(xml, shown, ["one", "three"])
}
