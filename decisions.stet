// What the planner decides for a customer.
part of migration

pub data Move {
  plan: Text,
  add_ons: List<Text>,
  list_price: Money,
  lost_features: List<Text>,  // used, but unprotected and with no equivalent
  path: PricePath,
}

pub fn Move.bundle(self) -> Bundle { Bundle { plan: @plan, add_ons: @add_ons } }

pub type Obstacle =
  | no_equivalent(List<Text>)      // for these protected features
  | not_sold_together(List<Text>)  // no bundle with the customer's period keeps all of these
  | calendar_ends                  // before the first renewal after full notice

pub type Outcome =
  | moves(Move)
  | moved(Move)  // they're on the chosen bundle already
  | stays(Obstacle)

// Returns the chosen bundle and its price path, unless the customer stays.
pub fn Outcome.move(self) -> read Move? {
  if self is :moves(move) | :moved(move) { move } else { none }
}

pub data Decision {
  customer: Text,
  old_plan: Text,
  period: Period,
  outcome: Outcome,
  to_correct: List<Correction> = [],
  may_have_risen_on: Date? = none,  // a rise that `last_rise_on` may lack, if the next is too near
} where if outcome is :moves(move) { not move.path.steps.is_empty() }, "a move needs a step"

pub Decision is Json { omits_defaults = true }
