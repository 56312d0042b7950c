// Why a pair is settled: a chain of accepted answers, which may rest on a clean catalog in place of
// an answer of different.
import json { Json }
import ./answers { Answers, same_is_symmetric, same_is_transitive }
import ./chains { chain_is_sound, joins, links }
import ./inventory { Inventory, Listing }
import ./pair { Pair }

part reasons/crossings, lemmas/reasons

// Two records of the clean catalog `name`, in order.
pub data CleanPair { name: Text, a: Text, b: Text }
pub CleanPair is Json

// `chain` has the ids of the answers, from the pair's first record to its second.
pub data Reason { chain: List<Text> = [], clean: CleanPair? = none }

// A way between two groups. Answers of same lead from a pair's two records to two of a catalog's.
pub data Bridge { crossing: Crossing, from_a: List<Text>, from_b: List<Text> }

// The claims' terms. They read only the stored rows, and use none of the code's indexes or helpers.

pub spec fn Bridge.parts(self, answers: Answers, inventory: Inventory, pair: Pair) -> Bool {
  Crossing { catalog, near_a, near_b } = @crossing
  not answers.are_same(pair.a, pair.b)
    and near_a != near_b
    and inventory.is_in_clean(near_a, catalog)
    and inventory.is_in_clean(near_b, catalog)
    and links(answers, pair.a, near_a, @from_a)
    and links(answers, pair.b, near_b, @from_b)
}

spec fn Bridge.is_shown_as(self, chain: [Text], clean: CleanPair) -> Bool {
  Crossing { catalog, near_a, near_b } = @crossing
  chain == @from_a + @from_b.reversed()
    and clean.name == catalog
    and clean.a < clean.b
    and ((clean.a == near_a and clean.b == near_b) or (clean.a == near_b and clean.b == near_a))
}

// The chain settles the pair, with the help of `clean` if that's given.
pub spec fn explains(
  answers: Answers,
  inventory: Inventory,
  pair: Pair,
  chain: [Text],
  clean: CleanPair?,
) -> Bool {
  records = clean else return joins(answers, pair, chain)
  any bridge: Bridge {
    bridge.parts(answers, inventory, pair) and bridge.is_shown_as(chain, records)
  }
}

// Nothing settles the pair with fewer answers than this.
pub spec fn is_least(answers: Answers, inventory: Inventory, pair: Pair, count: Int) -> Bool {
  (every chain: List<Text> {
    if joins(answers, pair, chain) { count <= chain.size }
  })
    and every bridge: Bridge {
      if bridge.parts(answers, inventory, pair) { count <= bridge.from_a.size + bridge.from_b.size }
    }
}

// Returns a reason with the fewest answers. It has nothing in it if the pair isn't settled.
pub fn shortest(answers: Answers, inventory: Inventory, pair: Pair) -> Reason {
  claim if answers.settles(inventory, pair.a, pair.b) {
    explains(answers, inventory, pair, result.chain, result.clean)
  } else {
    result.chain.is_empty() and result.clean is none
  }

  claim is_least(answers, inventory, pair, result.chain.size)

  // A chain that needs no catalog supports the pair's verdict, and not the opposite one.
  claim if answers.is_consistent() and result.clean is none {
    chains.end_of(answers, pair.a, result.chain)?.is_past_different
      == (answers.settles(inventory, pair.a, pair.b) and not answers.are_same(pair.a, pair.b))
  }

  chain = chains.settling(answers, pair)
  bridge = shortest_bridge(answers, inventory, pair) else return Reason { chain }
  proof bridge_is_sound(answers, inventory, pair, bridge)
  if 0 < chain.size <= bridge.size() { return Reason { chain } }
  Crossing { catalog, near_a, near_b } = bridge.crossing
  records = Pair.between(near_a, near_b) else panic("a bridge has two records")
  Reason {
    chain: bridge.from_a + bridge.from_b.reversed(),
    clean: CleanPair { name: catalog, a: records.a, b: records.b },
  }
}

fn Bridge.size(self) -> Int { @from_a.size + @from_b.size }

fn shortest_bridge(answers: Answers, inventory: Inventory, pair: Pair) -> Bridge? {
  claim if result is some(bridge) {
    bridge.parts(answers, inventory, pair)
  } else {
    answers.are_same(pair.a, pair.b) or not answers.are_listed_apart(inventory, pair.a, pair.b)
  }

  claim every other: Bridge {
    if other.parts(answers, inventory, pair) {
      result is some(bridge) and bridge.size() <= other.from_a.size + other.from_b.size
    }
  }

  crossings = crossings_of(answers, inventory, pair)
  proof crossings_are_complete(answers, inventory, pair, crossings)
  if crossings.is_empty() { return none }
  (from_a, from_b) = (chains.paths_from(answers, pair.a), chains.paths_from(answers, pair.b))
  var best: Bridge? = none
  for at, crossing in crossings {
    invariant if best is some(found) { found.parts(answers, inventory, pair) } else { at == 0 }
    invariant every other: Bridge {
      every i in 0..at {
        if other.parts(answers, inventory, pair) and other.crossing == crossings[i] {
          best is some(found) and found.size() <= other.from_a.size + other.from_b.size
        }
      }
    }

    proof crossing_has_two(answers, inventory, pair, crossing)
    bridge = Bridge {
      crossing,
      from_a: from_a.to(answers, crossing.near_a),
      from_b: from_b.to(answers, crossing.near_b),
    }

    if not (best is some(earlier) and earlier.size() <= bridge.size()) { best = bridge }
  }

  best
}
