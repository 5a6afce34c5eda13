// Rule 12, on generated worlds: the order of someone's features changes no bundle, price or date.
import random
import ./migration { Customer, Decision }
import ./model { expect_agreement }
import ./worlds { Current, Feature, History, World, names }

// A generated world seldom has a tie, so here the plans have nothing that's used, and the add-ons
// share out three features at one price.
fn World.with_ties(self, edit rng: random.Rng) -> World {
  var world = self
  for edit plan in world.plans { plan.features = [:new_e; 2] }
  for edit add_on in world.add_ons {
    add_on = @add_ons[0]
    for edit feature in add_on.features { feature = [Current.a, :c, :new_d][rng.below(3)] }
  }

  world
}

test "the order of a customer's features changes nothing but how they're listed" (
  world: World,
  history: History,
  seed: u32,
) {
  var rng = random.new(seed)
  for _ in 0..8 {
    expect_any_order_to_agree(world.with_ties(edit rng), history)
  }
}

fn expect_any_order_to_agree(world: World, history: History) {
  uses = [Feature.a, :c, :d]
  tied = World { ..world, uses }
  expect_agreement(tied, history)
  customer = tied.record(history)
  first = tied.real_decision(customer, tied.first_day())
  for order in [[0, 2, 1], [1, 0, 2], [1, 2, 0], [2, 0, 1], [2, 1, 0]] {
    reordered = Customer { ..customer, uses: names(order.map(at => uses[at])) }
    expect with_sorted_features(tied.real_decision(reordered, tied.first_day()))
      == with_sorted_features(first)
  }
}

fn with_sorted_features(take decision: Decision) -> Decision {
  match edit decision.outcome {
    :moves(move) | :moved(move) => move.lost_features.sort()
    :stays(:not_sold_together(features)) => features.sort()
    :stays(_) => {}
  }

  decision
}
