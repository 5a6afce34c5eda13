// Finds the pending notices that won't come true.
part of migration

// Why a notice won't come true. The first that applies is the one that's given.
pub type Why =
  | stays         // they can't be moved
  | other_bundle  // it doesn't name the chosen bundle
  | too_late      // it didn't give full notice
  | lower_price   // they'll pay less

pub data Correction { on: Date, why: Why }

// Lists them by date.
fn Record.corrections(self, outcome: Outcome, notice_days: Int) -> List<Correction> {
  proved require if outcome is :moves(move) | :moved(move) { is_in_order(move.path.steps) }
  claim lists_corrections(result, @customer, @account.price, outcome, notice_days, @today)

  var found = List<Correction>()
  for at, notice in @pending {
    invariant every done in @pending[..at] {
      will_come_true(done, @customer, @account.price, outcome)
        or any each in found { each.on == done.on }
    }

    invariant every each in found {
      any done in @pending {
        done.on == each.on
          and not will_come_true(done, @customer, @account.price, outcome)
          and is_first_reason(each.why, done, outcome, notice_days)
      }
    }

    if not @comes_true(notice, outcome) {
      found.push(Correction { on: notice.on, why: why_not(notice, outcome, notice_days) })
    }
  }

  found.sort_by_int(correction => correction.on.day_number())
  found
}

// Returns true if, on the notice's date, the customer will be on its bundle at its price.
fn Record.comes_true(self, notice: SentNotice, outcome: Outcome) -> Bool {
  proved require if outcome is :moves(move) | :moved(move) { is_in_order(move.path.steps) }
  claim result == will_come_true(notice, @customer, @account.price, outcome)

  if outcome.move() is some(move) {
    steps = move.path.steps
    taken = steps.partition_point(step => step.on <= notice.on)
    if taken > 0 {
      return steps[taken - 1].to == notice.to and notice.bundle().is_same_as(move.bundle())
    }
  }

  @account.price == notice.to
    and @customer.moved_to is some(bundle)
    and notice.bundle().is_same_as(bundle)
}

fn why_not(notice: SentNotice, outcome: Outcome, notice_days: Int) -> Why {
  claim is_first_reason(result, notice, outcome, notice_days)

  move = outcome.move() else return :stays
  if not notice.bundle().is_same_as(move.bundle()) { return :other_bundle }
  if time.days_between(notice.sent_on, notice.on) < notice_days { :too_late } else { :lower_price }
}
