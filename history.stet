// What a customer's record says of the notices that they've been sent.
pub module

import json { Json }
import time { Date }
import ./catalog { Bundle }
import ./money { Money }

// A notice that went out, saying that from the renewal `on`, this bundle would cost `to`.
pub data SentNotice { sent_on: Date, on: Date, to: Money, plan: Text, add_ons: List<Text> = [] }

pub SentNotice is Json

pub fn SentNotice.bundle(self) -> Bundle { Bundle { plan: @plan, add_ons: @add_ons } }
