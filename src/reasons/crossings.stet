// The places where a clean catalog sets two groups apart.
part of reasons

// Two records of a clean catalog, of which one is in the group of each of a pair's records.
pub data Crossing { catalog: Text, near_a: Text, near_b: Text }

spec fn Crossing.parts(self, answers: Answers, inventory: Inventory, pair: Pair) -> Bool {
  not answers.are_same(pair.a, pair.b)
    and answers.are_same(pair.a, @near_a)
    and answers.are_same(pair.b, @near_b)
    and inventory.is_in_clean(@near_a, @catalog)
    and inventory.is_in_clean(@near_b, @catalog)
}

fn crossings_of(answers: Answers, inventory: Inventory, pair: Pair) -> List<Crossing> {
  claim every crossing in result { crossing.parts(answers, inventory, pair) }
  claim every crossing: Crossing {
    if crossing.parts(answers, inventory, pair) { result.has(crossing) }
  }

  if not inventory.has_catalogs() { return [] }
  first = answers.spread([pair.a])
  if first.has(pair.b) { return [] }
  match_up(inventory.clean_listings(first), inventory.clean_listings(answers.spread([pair.b])))
}

// Returns every way to take a record from each list, so that both are from one catalog.
fn match_up(left: [Listing], right: [Listing]) -> List<Crossing> {
  claim every crossing: Crossing {
    result.has(crossing)
      == (left.has(Listing { record: crossing.near_a, catalog: crossing.catalog })
        and right.has(Listing { record: crossing.near_b, catalog: crossing.catalog }))
  }

  var crossings = List<Crossing>()
  for one in left { crossings += crossings_from(one, right) }
  crossings
}

fn crossings_from(one: Listing, others: [Listing]) -> List<Crossing> {
  claim every crossing: Crossing {
    result.has(crossing)
      == (one == Listing { record: crossing.near_a, catalog: crossing.catalog }
        and others.has(Listing { record: crossing.near_b, catalog: crossing.catalog }))
  }

  others
    .filter(other => other.catalog == one.catalog)
    .map(other => Crossing { catalog: one.catalog, near_a: one.record, near_b: other.record })
}
