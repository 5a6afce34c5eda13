// Carries out each plan on generated worlds, and runs it again with a rise left out of the record.
import ./billing { Period }
import ./migration { Customer }
import ./model { has_passed }
import ./reruns { carry_out }
import ./worlds { Term, World, simple_world }

// This doesn't use the rule for a warning, since it knows when the price really rose. The customer
// starts at the old plan's price, and all of their notices are kept, so the record can show it.
fn expect_forgotten_rises_to_be_warned_of(world: World) {
  var customer = Customer { ..world.first_record(), price: none }
  customer.events.retain(event => event.on <= world.first_day())
  first = world.real_decision(customer, world.first_day())
  move = first.outcome.move() else return
  var rise_before = customer.last_rise_on
  for rise in move.path.steps.filter(step => step.to > step.from).first_items(3) {
    for today in [1, 40, 320, 370].filter_map(count => rise.on.plus_days(count)) {
      (record, _) = carry_out(customer, move, rise.on, rise.on)
      expect world.real_decision(record, today).may_have_risen_on is none
      for last_rise_on in [rise_before, none] {
        later = world.real_decision(Customer { ..record, last_rise_on }, today)
        is_too_soon = later.outcome.move() is some(again) and again.path.steps.any(step => {
          step.to > step.from and not has_passed(12, rise.on, step.on)
        })

        expect later.may_have_risen_on == if is_too_soon { some(rise.on) } else { none }
      }
    }

    rise_before = rise.on
  }
}

test "a forgotten rise is never followed too soon without a warning" (world: World) {
  expect_forgotten_rises_to_be_warned_of(world)
}

test "a forgotten rise is warned of, whether or not it came with the move" {
  world = simple_world(each(Period.all), each(none, some(Term.months(20))))
  expect_forgotten_rises_to_be_warned_of(World { ..world, plan_dollars: 6 })
}
