// What a customer's record says of a migration that's under way.
pub module

import json { Json }

// A current plan and its add-ons, by their ids. The add-ons may be in any order.
pub data Selection { plan: Text, add_ons: List<Text> = [] }

pub Selection is Json

pub fn Selection.is_bundle(self, plan: Text, add_ons: [Text]) -> Bool {
  @plan == plan and @add_ons.all(id => add_ons.has(id)) and add_ons.all(id => @add_ons.has(id))
}
