// The lemmas behind the claims in reasons.stet.
part of reasons

proof fn crossing_has_two(answers: Answers, inventory: Inventory, pair: Pair, crossing: Crossing) {
  require crossing.parts(answers, inventory, pair)
  claim crossing.near_a != crossing.near_b

  same_is_symmetric(answers, pair.b, crossing.near_b)
  same_is_transitive(answers, pair.a, crossing.near_a, pair.b)
}

proof fn bridge_is_sound(answers: Answers, inventory: Inventory, pair: Pair, bridge: Bridge) {
  require bridge.parts(answers, inventory, pair)
  claim bridge.crossing.parts(answers, inventory, pair)
  claim answers.are_listed_apart(inventory, pair.a, pair.b)

  chain_is_sound(answers, pair.a, bridge.from_a)
  chain_is_sound(answers, pair.b, bridge.from_b)
  same_is_symmetric(answers, pair.b, bridge.crossing.near_b)
}

// Every bridge has one of the crossings, and so does every pair that a clean catalog settles.
proof fn crossings_are_complete(
  answers: Answers,
  inventory: Inventory,
  pair: Pair,
  crossings: [Crossing],
) {
  require every crossing: Crossing {
    if crossing.parts(answers, inventory, pair) { crossings.has(crossing) }
  }

  claim every bridge: Bridge {
    if bridge.parts(answers, inventory, pair) { crossings.has(bridge.crossing) }
  } by {
    bridge_is_sound(answers, inventory, pair, bridge)
  }

  claim if crossings.is_empty() {
    answers.are_same(pair.a, pair.b) or not answers.are_listed_apart(inventory, pair.a, pair.b)
  }

  prove every p: Text {
    every q: Text {
      every name: Text {
        if not answers.are_same(pair.a, pair.b)
            and answers.are_same(pair.a, p)
            and answers.are_same(q, pair.b)
            and inventory.is_in_clean(p, name)
            and inventory.is_in_clean(q, name) {
          not crossings.is_empty()
        }
      }
    }
  } by {
    same_is_symmetric(answers, q, pair.b)
    prove Crossing { catalog: name, near_a: p, near_b: q }.parts(answers, inventory, pair)
  }
}
