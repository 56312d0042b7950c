import ./inventory { Inventory }
import ./pair { pair_of }

// A record's id is one letter, so "ab" is a pair, and also the id of its answer.
fn chain_for(wanted: Str, same: [Str], different: [Str]) -> List<Text> {
  var given = Answers()
  for letters in same {
    _ = given.add(Inventory(), letters, "ann", pair_of(letters), :same, Moment.epoch())
  }

  for letters in different {
    _ = given.add(Inventory(), letters, "ann", pair_of(letters), :different, Moment.epoch())
  }

  settling(given, pair_of(wanted))
}

expect chain_for("ad", ["ab", "bc", "cd", "bd"], []) == ["ab", "bd"]
expect chain_for("ab", ["ad", "bc"], ["cd"]) == ["ad", "cd", "bc"]
expect chain_for("ac", [], ["ab", "bc"]).is_empty()

// The shorter of two chains is found, whichever the search tries first.
expect chain_for("az", ["ab", "bc", "cz", "ay", "yz"], []) == ["ay", "yz"]
expect chain_for("az", ["ab", "bz", "ax", "xy", "yz"], []) == ["ab", "bz"]
expect chain_for("az", ["ab", "xy", "yz"], ["ax", "bz"]) == ["ab", "bz"]
expect chain_for("az", ["ab", "bc", "yz"], ["ay", "cz"]) == ["ay", "yz"]
