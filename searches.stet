// What the bundle search is asked for a customer, in a form that customers can share.
part of migration

// All that a search depends on. The features are positions in `Planner.offered_features`, in order
// and once each, so it doesn't matter how a record lists them.
data Query { period: Period, features: List<u32> }

// What one list of customers has asked so far. An answer is kept only when it's asked for a second
// time, so a list whose customers all differ keeps just a fingerprint for each.
data Searches { asked: Set<u64> = Set(), answers: Map<Query, Quote?> = Map() }

spec fn name_of(planner: Planner, number: u32) -> Text {
  planner.offered_features.keys().get(number) else ""
}

spec fn names_in(planner: Planner, query: Query) -> [Text] {
  query.features.map(number => name_of(planner, number))
}

spec fn is_answer(planner: Planner, query: Query, quote: Quote?) -> Bool {
  catalog = planner.rules.new_catalog
  is_genuine(catalog, quote, names_in(planner, query), query.period)
    and is_cheapest(catalog, quote, names_in(planner, query), query.period)
}

spec fn has_true_answers(planner: Planner, searches: Searches) -> Bool {
  every query, quote in searches.answers {
    quote == planner.search(query) and is_answer(planner, query, quote)
  }
}

// Returns none if a protected feature has no equivalent, since there's then nothing to search for.
fn Planner.query_for(self, record: Record, terms: Terms) -> Query? {
  claim (result is none)
    == any feature in terms.protected { not is_still_offered(@rules.new_catalog, feature) }
  claim if result is some(query) {
    query.period == record.old_plan.period
      and have_same_items(names_in(self, query), needs_of(@rules.new_catalog, record.used, terms))
  }

  if not terms.protected.all(feature => @offered_features.has(feature)) { return none }

  // A protected feature is kept even if it isn't in use.
  var features = @numbers_of(terms.protected) + @numbers_of(record.used)
  spec needs = needs_of(@rules.new_catalog, record.used, terms)
  prove every number in features { needs.has(name_of(self, number)) }
  prove every need in needs {
    any number in features { name_of(self, number) == need }
  }

  spec listed = features
  features.sort()
  features.dedup()
  prove every number in listed { features.has(number) }
  prove every number in features { needs.has(name_of(self, number)) }

  Query { period: record.old_plan.period, features }
}

// Leaves out those that have no equivalent.
fn Planner.numbers_of(self, features: [Text]) -> List<u32> {
  claim every number in result {
    features.has(name_of(self, number)) and @offered_features.has(name_of(self, number))
  }

  claim every feature in features {
    if @offered_features.has(feature) {
      any number in result { name_of(self, number) == feature }
    }
  }

  var numbers = List<u32>()
  for feature in features {
    if @offered_features.position(feature) is some(at) { numbers.push(u32(at)) }
  }

  numbers
}

fn Planner.search(self, asked: Query?) -> Quote? {
  claim if asked is some(query) { is_answer(self, query, result) }

  query = try asked
  features = query.features.map(at => copy @offered_features.key_at(at))
  @rules.new_catalog.cheapest_quote(features, query.period)
}

fn Planner.shared_search(self, asked: Query?, edit searches: Searches) -> Quote? {
  proved require has_true_answers(self, searches)
  claim has_true_answers(self, searches)
  claim result == @search(asked)
  claim if asked is some(query) { is_answer(self, query, result) }

  query = try asked
  if searches.asked.add(query.fingerprint()) { return @search(query) }
  searches.answers.get_or_insert_by(query, () => @search(query))
}

// It mixes as FNV-1a does. If two queries collide, an answer is just kept sooner than it had to be.
fn Query.fingerprint(self) -> u64 {
  var hash: u64 = 0xcbf2_9ce4_8422_2325 ^ u64(Int(@period) << 32)
  for feature in @features { hash = (hash ^ u64(feature)) *% 0x100_0000_01b3 }
  hash
}
