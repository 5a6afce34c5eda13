// Finds the cheapest set of offers that meets some needs. This is weighted set cover, solved
// exactly: a greedy choice can overcharge. Offers and needs are both named by their indexes.
import ./money { Money }

pub data Market {
  prices: List<Money?>,         // for each offer, or none if it isn't for sale
  providers: List<List<Size>>,  // for each need, the offers that meet it
}

pub data Cover { picks: List<Size> = [], price: Money = 0 }

// The answer for each list of unmet needs that the search has already finished.
type Answers = Map<List<Size>, Cover?>

pub spec fn is_cover(market: Market, needs: [Size], picks: [Size]) -> Bool {
  (every pick in picks { market.price_of(pick) is not none }) and every need in needs {
    any pick in picks { market.meets(pick, need) }
  }
}

pub spec fn cents_of(market: Market, offer: Size) -> Int {
  if market.price_of(offer) is some(price) { price.units } else { 0 }
}

pub spec fn total_cents(market: Market, picks: [Size]) -> Int {
  picks.sum(pick => cents_of(market, pick))
}

// Says that the answer is a cover with its true price, if it's anything.
pub spec fn is_sound(market: Market, needs: [Size], answer: Cover?) -> Bool {
  if answer is some(cover) {
    is_cover(market, needs, cover.picks) and cover.price.units == total_cents(market, cover.picks)
  }
}

// Says that the answer is cheaper than the rival, or as cheap with no more offers.
pub spec fn is_no_worse(market: Market, answer: Cover?, rival: [Size]) -> Bool {
  cents = total_cents(market, rival)
  answer is some(cover)
    and cover.price.units <= cents
    and if cover.price.units == cents { cover.picks.size <= rival.size }
}

pub spec fn is_unbeaten(market: Market, needs: [Size], answer: Cover?) -> Bool {
  every rival: [Size] {
    if is_cover(market, needs, rival) { is_no_worse(market, answer, rival) }
  }
}

// Says the same of just the rivals that include one offer.
spec fn is_unbeaten_with(market: Market, needs: [Size], offer: Size, answer: Cover?) -> Bool {
  every rival: [Size] {
    if is_cover(market, needs, rival) and rival.has(offer) { is_no_worse(market, answer, rival) }
  }
}

spec fn are_right(market: Market, answers: Answers) -> Bool {
  every needs, answer in answers {
    is_sound(market, needs, answer) and is_unbeaten(market, needs, answer)
  }
}

pub fn Market.price_of(self, offer: Size) -> Money? { try @prices.get(offer) }

pub fn Market.meets(self, offer: Size, need: Size) -> Bool {
  @providers.get(need) is some(offers) and offers.has(offer)
}

// Returns none if the needs can't all be met. Of equal prices, the fewest offers win.
pub fn Market.cheapest_cover(self, needs: [Size]) -> Cover? {
  claim is_sound(self, needs, result) and is_unbeaten(self, needs, result)

  var answers = Answers()
  @search(@related_together(needs), edit answers)
}

// The search remembers an answer for each list of unmet needs, and the number of such lists can
// double with each offer that meets needs both behind it and ahead of it. So this order finishes
// with the offers that are already in play before it brings in new ones. Any order is correct.
fn Market.related_together(self, needs: [Size]) -> List<Size> {
  claim is_permutation(result, needs)

  var ordered = copy needs, is_in_play = List.filled(@prices.size, false)
  for at in 0..ordered.size {
    next = ordered[at..].find_min_by(need => {
      offers = @providers[need]
      known = offers.count(offer => is_in_play[offer])
      offers.size - 2 * known
    }) else panic("a need is left")

    ordered.swap(at, at + next)
    for offer in @providers[ordered[at]] { is_in_play[offer] = true }
  }

  ordered
}

// Some offer has to meet the first need, so this tries each one, with the best cover of the rest.
fn Market.search(self, needs: [Size], edit answers: Answers) -> Cover? {
  proved require are_right(self, answers)
  claim are_right(self, answers)
  claim is_sound(self, needs, result)
  claim is_unbeaten(self, needs, result)

  first = needs.first() else return Cover {}
  if answers.get(needs) is some(answer) { return answer }

  var best: Cover? = none
  offers = @providers[first]
  for at, offer in offers {
    invariant are_right(self, answers) and is_sound(self, needs, best)
    invariant every tried in offers[..at] { is_unbeaten_with(self, needs, tried, best) }

    price = @price_of(offer) else continue
    unmet = needs.filter(need => not @meets(offer, need))
    rest = @search(unmet, edit answers)
    proof rest_bounds_rivals(self, needs, offer, unmet, rest)
    some(others) = rest else continue
    cover = Cover { picks: others.picks + [offer], price: others.price + price }
    if cover.beats(best) { best = cover }
  }

  answers[copy needs] = best
  best
}

fn Cover.beats(self, other: Cover?) -> Bool {
  rival = other else return true
  @price < rival.price or @price == rival.price and @picks.size < rival.picks.size
}

// Take an offer out of any cover, and what's left covers the needs that the offer doesn't meet. So
// it's no better than `rest`.
proof fn rest_bounds_rivals(
  market: Market,
  needs: [Size],
  offer: Size,
  unmet: [Size],
  rest: Cover?,
) {
  require every need in unmet { needs.has(need) and not market.meets(offer, need) }
  require is_unbeaten(market, unmet, rest)
  claim every rival: [Size] {
    if is_cover(market, needs, rival) and rival.has(offer) {
      rest is some(others)
        and others.price.units + cents_of(market, offer) <= total_cents(market, rival)
        and if others.price.units + cents_of(market, offer) == total_cents(market, rival) {
          others.picks.size < rival.size
        }
    }
  } by {
    if rival.find(offer) is some(at) { prove is_cover(market, unmet, rival.without(at)) }
  }
}
