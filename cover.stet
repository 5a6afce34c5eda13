// Finds the cheapest set of offers that meets some needs. This is weighted set cover, solved
// exactly: a greedy choice can overcharge. For the catalog, an offer is one add-on and a need is
// one feature. Both are named by their indexes.
import ./money { Amount, Money }

pub data Market {
  prices: List<Money?>,         // for each offer, or none if it isn't for sale
  providers: List<List<Size>>,  // for each need, the offers that meet it
}

pub data Cover { picks: List<Size> = [], price: Money = 0 }

// The most that a cover may cost, or none for no limit.
pub type Budget = Amount?

// The answer for each list of unmet needs that the search has already finished.
type Answers = Map<List<Size>, Answer>

// The cheapest cover, or none if there's none within the budget.
data Answer { budget: Budget, cover: Cover? }

pub spec fn is_cover(market: Market, needs: [Size], picks: [Size]) -> Bool {
  (every pick in picks { market.price_of(pick) is not none }) and every need in needs {
    any pick in picks { market.meets(pick, need) }
  }
}

pub spec fn cents_of(market: Market, offer: Size) -> Int {
  if market.price_of(offer) is some(price) { price.units } else { 0 }
}

pub spec fn total_cents(market: Market, picks: [Size]) -> Int {
  picks.sum(pick => cents_of(market, pick))
}

// Says that the answer is a cover with its true price and no idle offer, if it's anything.
pub spec fn is_sound(market: Market, needs: [Size], answer: Cover?) -> Bool {
  if answer is some(cover) {
    is_cover(market, needs, cover.picks)
      and cover.price.units == total_cents(market, cover.picks)
      and every pick in cover.picks {
        any need in needs { market.meets(pick, need) }
      }
  }
}

// Says that the first offer that only one of the two has, if there is one, is in `picks`.
pub spec fn wins_tie(picks: [Size], rival: [Size]) -> Bool {
  opaque
  (every offer in rival { picks.has(offer) }) or any first in picks {
    not rival.has(first) and every offer in rival { offer > first or picks.has(offer) }
  }
}

// Compares the answer with a rival by price, by number of offers, and then by the offers' places.
pub spec fn is_no_worse(market: Market, answer: Cover?, rival: [Size]) -> Bool {
  answer is some(cover) and ranks_first(cover, total_cents(market, rival), rival)
}

spec fn ranks_first(cover: Cover, cents: Int, rival: [Size]) -> Bool {
  if cover.price.units != cents { return cover.price.units < cents }
  if cover.picks.size != rival.size { return cover.picks.size < rival.size }
  wins_tie(cover.picks, rival)
}

spec fn is_within(cents: Int, budget: Budget) -> Bool {
  if budget is some(most) { cents <= most.units }
}

spec fn is_affordable(market: Market, needs: [Size], budget: Budget, picks: [Size]) -> Bool {
  is_cover(market, needs, picks) and is_within(total_cents(market, picks), budget)
}

// Says that the answer is within the budget, and that nothing else within it is better.
pub spec fn is_unbeaten(market: Market, needs: [Size], budget: Budget, answer: Cover?) -> Bool {
  (if answer is some(cover) { is_within(cover.price.units, budget) }) and every rival: [Size] {
    if is_affordable(market, needs, budget, rival) { is_no_worse(market, answer, rival) }
  }
}

// Says the same of just the rivals that include one offer.
spec fn is_unbeaten_with(
  market: Market,
  needs: [Size],
  offer: Size,
  budget: Budget,
  answer: Cover?,
) -> Bool {
  every rival: [Size] {
    if is_affordable(market, needs, budget, rival) and rival.has(offer) {
      is_no_worse(market, answer, rival)
    }
  }
}

spec fn are_right(market: Market, answers: Answers) -> Bool {
  every needs, answer in answers {
    is_sound(market, needs, answer.cover)
      and is_unbeaten(market, needs, answer.budget, answer.cover)
  }
}

pub fn Market.price_of(self, offer: Size) -> Money? { try @prices.get(offer) }

pub fn Market.meets(self, offer: Size, need: Size) -> Bool {
  @providers.get(need) is some(offers) and offers.has(offer)
}

fn allows(budget: Budget, price: Amount) -> Bool { price <= (budget else price) }

pub fn left_after(price: Money, budget: Budget) -> Budget { (try budget) - price }

// Returns none if the needs can't all be met within the budget. Of equal prices, the fewest offers
// win, and then the cover with the first offer that the other lacks.
pub fn Market.cheapest_cover(self, needs: [Size], budget: Budget = none) -> Cover? {
  claim is_sound(self, needs, result) and is_unbeaten(self, needs, budget, result)

  var answers = Answers()
  @search(@related_together(needs), budget, edit answers)
}

// The search remembers an answer for each list of unmet needs, and the number of such lists can
// double with each offer that meets needs both behind it and ahead of it. So the next need is the
// one whose offers are, on average, nearest to being finished with. A need with no offer in play
// comes after all that have one, so separate products are taken one at a time. Any order is
// correct.
fn Market.related_together(self, needs: [Size]) -> List<Size> {
  claim is_permutation(result, needs)

  var ordered = copy needs, waiting = @waiting_for_each_offer(needs)
  var urgency = List.filled(@prices.size, 0.0)
  for at in 0..ordered.size {
    next = ordered[at..].find_min_by(need => {
      offers = @providers[need]
      (-offers.sum(offer => urgency[offer]) / F64(max(offers.size, 1)), offers.size)
    }) else panic("a need is left")

    ordered.swap(at, at + next)
    for offer in @providers[ordered[at]] {
      waiting[offer] -= 1
      if waiting[offer] > 0 and @price_of(offer) is not none {
        urgency[offer] = 1.0 / F64(waiting[offer])
      }
    }
  }

  ordered
}

// Counts the needs that each offer meets.
fn Market.waiting_for_each_offer(self, needs: [Size]) -> List<Size> {
  var waiting = List.filled(@prices.size, Size(0))
  for need in needs {
    for offer in @providers[need] { waiting[offer] += 1 }
  }

  waiting
}

// Some offer has to meet the first need, so this tries each one, with the best cover of the rest.
// It returns none if every cover costs more than the budget.
fn Market.search(self, needs: [Size], budget: Budget, edit answers: Answers) -> Cover? {
  proved require are_right(self, answers)
  claim terminates
  claim are_right(self, answers)
  claim is_sound(self, needs, result)
  claim is_unbeaten(self, needs, budget, result)
  decreases needs.size

  if not allows(budget, 0) { return none }
  first = needs.first() else return Cover {}
  if answers.get(needs) is some(answer) {
    if answer.cover is some(cover) {
      return if allows(budget, cover.price) { cover } else { none }
    }

    if answer.budget is none or budget is some(most) and allows(answer.budget, most) { return none }
  }

  least = try @least_cents(needs)
  if not allows(budget, Amount.units(least)) { return none }

  var best: Cover? = none
  offers = @best_value_first(@providers[first], needs)
  for at, offer in offers {
    invariant are_right(self, answers) and is_sound(self, needs, best)
    invariant if best is some(cover) { is_within(cover.price.units, budget) }
    invariant every tried in offers[..at] { is_unbeaten_with(self, needs, tried, budget, best) }

    price = @price_of(offer) else continue
    limit: Budget = if best is some(cover) { cover.price } else { budget }
    left = left_after(price, limit)
    unmet = needs.filter(need => not @meets(offer, need))

    // allow(deep-input): each level meets a need, so it's no deeper than there are needs.
    rest = @search(unmet, left, edit answers)
    proof rest_bounds_rivals(self, needs, offer, unmet, left, rest)
    some(others) = rest else continue
    cover = Cover { picks: others.picks + [offer], price: others.price + price }
    prove is_sound(self, needs, cover)
    prove is_unbeaten_with(self, needs, offer, limit, cover)
    if best is some(other) {
      proof ranking_is_transitive(self, cover, other)
      proof ranking_is_transitive(self, other, cover)
    }

    if cover.beats(best) { best = cover }
  }

  answers[copy needs] = Answer { budget, cover: best }
  best
}

// A cheap cover that's found early leaves a small budget for the others. Any order is correct.
fn Market.best_value_first(self, offers: [Size], needs: [Size]) -> List<Size> {
  claim is_permutation(result, offers)

  offers.sorted_by(offer => {
    (@price_of(offer) else 0).units / needs.count(need => @meets(offer, need))
  })
}

// Returns a price that no cover is below, or none if some need can't be met. Each need is charged a
// share of the price of every offer that meets it, and no offer's shares add up to more than its
// price. A cover pays each need's share at least once.
fn Market.least_cents(self, needs: [Size]) -> Int? {
  claim every rival: [Size] {
    if is_cover(self, needs, rival) { result is some(least) and least <= total_cents(self, rival) }
  }

  var unshared = @prices.map(price => (price else 0).units)
  var waiting = @waiting_for_each_offer(needs), least = 0
  for need in needs {
    invariant every rival: [Size] {
      if is_cover(self, needs, rival) {
        least + sum_at(unshared, rival) <= total_cents(self, rival)
      }
    }

    share = try @fair_share(need, unshared, waiting)
    spec before = unshared
    charge(@providers[need], share, edit unshared)
    for offer in @providers[need] { waiting[offer] -= 1 }

    // This is why the shares add up to no more than any cover's price.
    proof a_cover_pays_the_share(self, needs, need, share, before, unshared)
    least += share
  }

  least
}

// Splits what's left of each offer's price among the needs that are waiting for a share of it, and
// returns this need's smallest part.
fn Market.fair_share(self, need: Size, unshared: [Int], waiting: [Size]) -> Int? {
  proved require every cents in unshared { cents >= 0 }
  claim if result is some(share) { share >= 0 }
  claim every offer: Size {
    if @meets(offer, need) and @price_of(offer) is not none {
      result is some(share) and share <= cents_at(unshared, offer)
    }
  }

  var share: Int? = none
  for offer in @providers[need] {
    if @price_of(offer) is none { continue }
    part = unshared[offer] / waiting[offer]
    share = min(part, share else part)
  }

  share
}

// An offer that isn't for sale has nothing to take the share from, and stays at 0.
fn charge(offers: [Size], share: Int, edit unshared: List<Int>) {
  proved require share >= 0 and every cents in unshared { cents >= 0 }
  claim unshared.size == (old unshared).size
  claim every offer, cents in unshared {
    0 <= cents <= max((old unshared)[offer] - if offers.has(offer) { share } else { 0 }, 0)
  }

  for offer in offers { unshared[offer] = max(unshared[offer] - share, 0) }
}

spec fn cents_at(cents: [Int], offer: Size) -> Int { cents.get(offer) else 0 }
spec fn sum_at(cents: [Int], picks: [Size]) -> Int { picks.sum(pick => cents_at(cents, pick)) }

fn Cover.beats(self, other: Cover?) -> Bool {
  claim if other is some(rival) {
    if result {
      ranks_first(self, rival.price.units, rival.picks)
    } else {
      ranks_first(rival, @price.units, @picks)
    }
  } else {
    result
  }

  rival = other else return true
  if @price != rival.price { return @price < rival.price }
  if @picks.size != rival.picks.size { return @picks.size < rival.picks.size }
  own = @first_missing_from(rival) else return false
  theirs = rival.first_missing_from(self) else return true
  own < theirs
}

fn Cover.first_missing_from(self, other: Cover) -> Size? {
  claim if result is some(first) { @picks.has(first) and not other.picks.has(first) }
  claim every pick in @picks {
    other.picks.has(pick) or result is some(first) and first <= pick
  }

  @picks.filter(pick => not other.picks.has(pick)).min()
}

proof fn ranking_is_transitive(market: Market, better: Cover, worse: Cover) {
  claim every rival: [Size] {
    if ranks_first(better, worse.price.units, worse.picks) and is_no_worse(market, worse, rival) {
      is_no_worse(market, better, rival)
    }
  }
}

// Take an offer out of any cover, and what's left covers the needs that the offer doesn't meet. So
// it's no better than `rest`.
proof fn rest_bounds_rivals(
  market: Market,
  needs: [Size],
  offer: Size,
  unmet: [Size],
  left: Budget,
  rest: Cover?,
) {
  require every need in unmet { needs.has(need) and not market.meets(offer, need) }
  require is_sound(market, unmet, rest) and is_unbeaten(market, unmet, left, rest)
  claim every rival: [Size] {
    if is_cover(market, needs, rival)
        and rival.has(offer)
        and is_within(total_cents(market, rival) - cents_of(market, offer), left) {
      rest is some(others)
        and others.price.units + cents_of(market, offer) <= total_cents(market, rival)
        and if others.price.units + cents_of(market, offer) == total_cents(market, rival) {
          others.picks.size < rival.size
            and if others.picks.size + 1 == rival.size { wins_tie(others.picks + [offer], rival) }
        }
    }
  } by {
    if rival.find(offer) is some(at) {
      prove is_cover(market, unmet, rival.without(at))
      if rest is some(others) { a_shared_offer_changes_no_tie(others.picks, rival, at) }
    }
  }
}

proof fn a_shared_offer_changes_no_tie(picks: [Size], rival: [Size], at: Int) {
  require 0 <= at < rival.size and not picks.has(rival[at])
  claim if wins_tie(picks, rival.without(at)) { wins_tie(picks + [rival[at]], rival) }
}

// Some offer in a cover meets the need, and the share came out of that offer's price.
proof fn a_cover_pays_the_share(
  market: Market,
  needs: [Size],
  need: Size,
  share: Int,
  before: [Int],
  after: [Int],
) {
  require needs.has(need)
  require every offer: Size {
    cents_at(after, offer) <= cents_at(before, offer)
      and if market.meets(offer, need) and market.price_of(offer) is not none {
        cents_at(after, offer) + share <= cents_at(before, offer)
      }
  }

  claim every rival: [Size] {
    if is_cover(market, needs, rival) { sum_at(after, rival) + share <= sum_at(before, rival) }
  }
}
