// What a customer's record says of a migration that's under way.
pub module

import json { Json }
import time { Date }
import ./money { Money }

// A current plan and its add-ons, by their ids. The add-ons may be in any order.
pub data Selection { plan: Text, add_ons: List<Text> = [] }

// A notice that went out, saying that from the renewal `on`, this bundle would cost `to`.
pub data SentNotice { sent_on: Date, on: Date, to: Money, plan: Text, add_ons: List<Text> = [] }

pub Selection is Json
pub SentNotice is Json

pub spec fn is_same_bundle(plan: Text, add_ons: [Text], other: Text, its_add_ons: [Text]) -> Bool {
  plan == other
    and (every id in add_ons { its_add_ons.has(id) })
    and every id in its_add_ons { add_ons.has(id) }
}

pub fn SentNotice.bundle(self) -> Selection { Selection { plan: @plan, add_ons: @add_ons } }

pub fn Selection.is_bundle(self, plan: Text, add_ons: [Text]) -> Bool {
  claim result == is_same_bundle(@plan, @add_ons, plan, add_ons)

  @plan == plan and @add_ons.all(id => add_ons.has(id)) and add_ons.all(id => @add_ons.has(id))
}
