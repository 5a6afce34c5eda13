import random

fn cover_all(market: Market) -> Cover? {
  cover = try market.cheapest_cover(List.filled_by(market.providers.size, need => Size(need)))
  Cover { ..cover, picks: cover.picks.sorted() }
}

test "no needs cost nothing, and a need that nothing on sale meets has no cover" {
  expect cover_all(Market { prices: [5], providers: [] }) == Cover {}
  expect cover_all(Market { prices: [5], providers: [[0], []] }) is none
  expect cover_all(Market { prices: [5, none], providers: [[0], [1]] }) is none
}

test "the best value for money isn't always in the cheapest cover" {
  // Offer 0 meets four of the six needs for 3, but the other two then cost 5 more.
  market = Market { prices: [3, 2.50, 2.50], providers: [[0, 1], [0, 1], [0, 2], [0, 2], [1], [2]] }
  expect cover_all(market) == Cover { picks: [1, 2], price: 5 }
}

test "a tie goes to the fewest offers, so a free one isn't added for nothing" {
  expect cover_all(Market { prices: [2, 3, 5], providers: [[0, 2], [1, 2]] })
    == Cover { picks: [2], price: 5 }
  expect cover_all(Market { prices: [0, 5], providers: [[0, 1], [1]] })
    == Cover { picks: [1], price: 5 }
}

type SmallPrice = Int where 0 <= it <= 9
type SmallOffer = Size where it < 7

test "the search agrees with trying every subset" (
  cents: [SmallPrice?; 7],
  wanted: List<[SmallOffer; 3]>,
) {
  // Of two sorted lists of one size, the lesser has the first offer that only one of them has.
  var best: (Int, Int, List<Size>)? = none
  for subset in 0..128 {
    picks = List.filled_by(7, at => Size(at)).filter(offer => ((subset >> offer) & 1) == 1)
    prices = picks.filter_map(pick => cents[pick])
    if prices.size < picks.size { continue }
    if not wanted.all(offers => offers.any(offer => picks.has(offer))) { continue }
    score = (prices.sum(price => Int(price)), Int(picks.size), picks)
    if not (best is some(other) and other < score) { best = score }
  }

  var market = Market { prices: [], providers: [] }
  for price in cents { market.prices.push(price.map(units => Money.units(units))) }
  for offers in wanted { market.providers.push(offers.map(offer => Size(offer))) }
  expect cover_all(market).map(cover => (cover.price.units, Int(cover.picks.size), cover.picks))
    == best
}

// Taken in their given order, these needs would leave 2^40 different lists unmet.
test "packs whose needs are listed far apart don't multiply the search" {
  var market = Market { prices: List.filled(80, some(Money.units(300))), providers: [] }
  for pair in 0..40 {
    market.prices.push(if pair % 2 == 0 { 5 } else { 7 })
  }

  for need in 0..80 { market.providers.push([need, 80 + need % 40]) }
  expect cover_all(market)?.price == 220
}

fn Market.offer(edit self, needs: [Size], cents: Int) {
  for need in needs { @providers[need].push(@prices.size) }
  @prices.push(Money.units(cents))
}

// The price was found apart from this code, by trying all 2^25 sets of packs.
test "25 overlapping packs don't hang the search" {
  var rng = random.new(1), needs = List.filled_by(100, need => Size(need))
  var market = Market { prices: [], providers: List.filled(100, List<Size>()) }
  for need in needs { market.offer([need], 400) }
  for _ in 0..25 {
    rng.shuffle(edit needs)
    market.offer(needs[..10], 3000)
  }

  expect cover_all(market)?.price == 358
}

type PackSize = Int where 2 <= it <= 15
type PackCount = Int where 15 <= it <= 30

// Each need has a worth. One set of packs meets every need once, at just that worth, and all the
// other offers cost more than theirs. So the lowest price is known at sizes too large to enumerate.
test "a large market's cheapest cover, or its lack of one, is found in time" (
  seed: u32,
  pack_size: PackSize,
  decoys: PackCount,
  has_unmet_need: Bool,
) {
  var rng = random.new(seed), needs = List.filled_by(60, need => Size(need))
  var market = Market { prices: [], providers: List.filled(60, List<Size>()) }
  worth = List.filled_by(60, _ => 200 + rng.below(200))
  for need in needs { market.offer([need], worth[need] * 2) }
  for _ in 0..decoys {
    rng.shuffle(edit needs)
    pack = needs[..pack_size]
    market.offer(pack, pack.sum(need => worth[need]) * (101 + rng.below(50)) / 100)
  }

  rng.shuffle(edit needs)
  for pack in needs.chunks(pack_size) { market.offer(pack, pack.sum(need => worth[need])) }
  if has_unmet_need {
    // With so many offers, none of them for sale, it's the last need that the search comes to.
    market.providers.push(List.filled_by(40, at => Size(market.prices.size + at)))
    market.prices.grow_by(40, none)
    expect cover_all(market) is none
  } else {
    expect cover_all(market)?.price == Money.units(worth.sum())
  }
}

type ProductSize = Int where 2 <= it <= 5

// What else the catalog has: nothing, a dear offer of everything, or packs that aren't for sale.
type Spanning = nothing | suite | unsold_packs

// A product's last need is often in several of its packs, as a viewer would be.
fn product(size: Int, edit rng: random.Rng) -> Market {
  var market = Market { prices: [], providers: List.filled(size, List<Size>()) }
  for need in 0..size {
    market.offer([need], 200 + rng.below(300))
    partner = min(need + 1 + rng.below(size * 2), size - 1)
    if partner != need { market.offer([need, partner], 400 + rng.below(500)) }
  }

  market
}

// Each product is small enough to price by itself. A search that has many of them half done at once
// would run out of time.
test "separate products are quick, however the needs and the offers are listed" (
  seed: u32,
  size: ProductSize,
  spanning: Spanning,
  has_budget: Bool,
) {
  var rng = random.new(seed), cents = 0
  var market = Market { prices: [], providers: [] }
  for _ in 0..25 {
    own = product(size, edit rng)
    cents += cover_all(own)?.price.units else panic("each need is sold singly")
    market.providers.append(
      own.providers.map(offers => offers.map(offer => offer + market.prices.size))
    )
    market.prices.append(own.prices)
  }

  var needs = List.filled_by(market.providers.size, need => Size(need))
  if spanning is :suite { market.offer(needs, cents + 1) }
  if spanning is :unsold_packs {
    for _ in 0..50 {
      rng.shuffle(edit needs)
      market.offer(needs[..2], 0)
      market.prices[market.prices.size - 1] = none
    }
  }

  rng.shuffle(edit needs)
  budget: Budget = if has_budget { Amount.units(cents) } else { none }
  expect market.shuffled(edit rng).cheapest_cover(needs, budget)?.price == Money.units(cents)
}

fn Market.shuffled(self, edit rng: random.Rng) -> Market {
  var places = List.filled_by(@prices.size, offer => Size(offer))
  rng.shuffle(edit places)
  var prices = @prices
  for offer, price in @prices { prices[places[offer]] = price }
  Market {
    prices,
    providers: @providers.map(offers => offers.map(offer => places[offer]).sorted()),
  }
}
