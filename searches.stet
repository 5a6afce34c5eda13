// What the bundle search is asked for a customer, in a form that customers can share.
part of migration

// Some features, by whether they have an equivalent. One that does goes by its number, which is its
// position in `Planner.offered_features`.
data Split { offered: List<u32>, discontinued: List<Text> }

// All that a search depends on. The features' numbers are in order and once each, so it doesn't
// matter how a record lists them.
data Query { period: Period, features: List<u32> }

// What one list of customers has asked so far. An answer is kept only when it's asked for a second
// time, so a list whose customers all differ keeps just a fingerprint for each.
data Searches {
  is_shared: Bool,  // nothing is kept for a customer who's decided alone
  asked: Set<u64> = Set(),
  answers: Map<Query, Quote?> = Map(),
}

spec fn name_of(planner: Planner, number: u32) -> Text {
  planner.offered_features.keys().get(number) else ""
}

spec fn names_in(planner: Planner, numbers: [u32]) -> [Text] {
  numbers.map(number => name_of(planner, number))
}

spec fn is_answer(planner: Planner, query: Query, quote: Quote?) -> Bool {
  catalog = planner.rules.new_catalog
  is_genuine(catalog, quote, names_in(planner, query.features), query.period)
    and is_cheapest(catalog, quote, names_in(planner, query.features), query.period)
}

spec fn has_true_answers(planner: Planner, searches: Searches) -> Bool {
  every query, quote in searches.answers {
    quote == planner.search(query) and is_answer(planner, query, quote)
  }
}

fn Planner.split(self, features: [Text]) -> Split {
  claim lists_discontinued(@rules.new_catalog, result.discontinued, features)
  claim every number in result.offered {
    features.has(name_of(self, number)) and @offered_features.has(name_of(self, number))
  }

  claim every feature in features {
    if @offered_features.has(feature) {
      any number in result.offered { name_of(self, number) == feature }
    }
  }

  var offered = List<u32>(), discontinued = List<Text>()
  for feature in features {
    if @offered_features.position(feature) is some(at) {
      offered.push(u32(at))
    } else {
      discontinued.push(feature)
    }
  }

  Split { offered, discontinued }
}

fn Planner.names(self, numbers: [u32]) -> List<Text> {
  claim result == names_in(self, numbers)

  numbers.map(number => copy @offered_features.key_at(number))
}

fn Query.new(period: Period, numbers: [u32]) -> Query {
  claim result.period == period
  claim (every number in numbers { result.features.has(number) })
    and every number in result.features { numbers.has(number) }

  var features = numbers.sorted()
  features.dedup()
  Query { period, features }
}

// Returns none if no bundle will do.
fn Planner.search(self, query: Query) -> Quote? {
  claim is_answer(self, query, result)

  @rules.new_catalog.cheapest_quote(@names(query.features), query.period)
}

fn Planner.shared_search(self, query: Query, edit searches: Searches) -> Quote? {
  proved require has_true_answers(self, searches)
  claim has_true_answers(self, searches)
  claim result == @search(query)
  claim is_answer(self, query, result)

  if not searches.is_shared or searches.asked.add(query.fingerprint()) { return @search(query) }
  searches.answers.get_or_insert_by(query, () => @search(query))
}

// It mixes as FNV-1a does. If two queries collide, an answer is just kept sooner than it had to be.
fn Query.fingerprint(self) -> u64 {
  var hash: u64 = 0xcbf2_9ce4_8422_2325 ^ u64(Int(@period) << 32)
  for feature in @features { hash = (hash ^ u64(feature)) *% 0x100_0000_01b3 }
  hash
}
