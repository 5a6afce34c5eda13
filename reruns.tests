// Rule 10, on generated worlds: each plan is carried out, and later runs give what's left of it.
import time { Date }
import ./billing { Period }
import ./fixtures { days_after }
import ./history { SentNotice }
import ./migration { Customer, Move }
import ./model { is_same }
import ./price_path { Step }
import ./worlds { History, Named, Office, World, simple_world, two_letters, world_with_closed_days }

// Returns the record as it is on a later day, and the steps that are left. On that day itself, a
// notice may have gone out or not, and a step may have been recorded or not.
pub fn carry_out(
  take customer: Customer,
  move: Move,
  notices_until: Date,
  steps_until: Date,
) -> (Customer, List<Step>) {
  var left = List<Step>()
  for planned in move.path.steps {
    var step = planned
    if step.sent_on is none and step.notice_on <= notices_until {
      step.sent_on = step.notice_on
      customer.notices.insert(0, SentNotice {
        sent_on: step.notice_on,
        on: step.on,
        to: step.to,
        plan: move.plan,
        add_ons: move.add_ons,
      })
    }

    if step.on > steps_until {
      left.push(step)
    } else {
      customer.moved_to = move.bundle()
      customer.price = step.to
      if step.to > step.from { customer.last_rise_on = step.on }
    }
  }

  (customer, left)
}

fn expect_later_runs_to_agree(world: World, history: History) {
  // An event that came between two runs would be a change.
  var customer = world.record(history)
  customer.events.retain(event => event.on <= world.first_day())
  first = world.real_decision(customer, world.first_day())
  move = first.outcome.move() else return

  var days: List<Date> = [world.first_day()]
  for step in move.path.steps.first_items(3) {
    for day in [step.notice_on, step.on] {
      days.append([-1, 0, 1].filter_map(count => day.plus_days(count)))
    }
  }

  for today in days.filter(day => day >= world.first_day()) {
    yesterday = days_after(today, -1)
    for (sent, taken) in [(yesterday, yesterday), (today, yesterday), (today, today)] {
      (record, left) = carry_out(customer, move, sent, taken)
      later = world.real_decision(record, today)
      again = later.outcome.move() else panic("a later run moves this customer too")
      expect again.path.steps == left and again.path.held_by == move.path.held_by
      expect Move { ..again, path: move.path } == move
      expect (later.outcome is :moved(_)) == is_same(record.moved_to, move.bundle())
      expect later.to_correct == first.to_correct.filter(correction => correction.on >= today)
    }
  }
}

test "a later run gives exactly the steps that remained" (world: World, history: History) {
  for office in [Office {}, world.office] {
    expect_later_runs_to_agree(World { ..world, office }, History {})
    expect_later_runs_to_agree(World { ..world, office }, history)
  }
}

test "a later run gives the steps that remained after two notices" {
  world = simple_world(each(Period.monthly, Period.yearly), none)
  moved_to = each(none, some(Named.chosen))
  expect_later_runs_to_agree(world, History { moved_to, letters: two_letters() })
}

test "a later run gives the steps that remained, even on a closed day" {
  expect_later_runs_to_agree(world_with_closed_days(), History {})
}
