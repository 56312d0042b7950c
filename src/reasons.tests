import ./pair { pair_of }

// A record's id is one letter, so "ab" is a pair, and also the id of its answer. Each clean catalog
// is named by its records.
fn reason_for(wanted: Str, catalogs: [Str], same: [Str], different: [Str] = []) -> Text {
  var inventory = Inventory(), given = Answers()
  for name in catalogs {
    expect inventory.add_catalog(name, true)
    for id in name.chars { _ = inventory.add("{id}", "kettle", Moment.epoch(), name) }
  }

  for letters in same + different {
    verdict: answers.Verdict = if same.has(letters) { :same } else { :different }
    answer = given.add(inventory, letters, "ann", pair_of(letters), verdict, Moment.epoch())
    expect answer.status == :accepted
  }

  reason = shortest(given, inventory, pair_of(wanted))
  clean = reason.clean else return reason.chain.join(" ")
  "{reason.chain.join(" ")} and {clean.a}{clean.b} of {clean.name}"
}

expect reason_for("ab", ["ab"], []) == " and ab of ab"
expect reason_for("ab", ["ac", "bd"], []) == ""
expect reason_for("ab", ["ac", "bd"], ["ab"]) == "ab"

// The answers go from the first record to the second, and the catalog's two are in order.
expect reason_for("ab", ["xyz"], ["ac", "cz", "bd", "dx"]) == "ac cz dx bd and xz of xyz"

// The catalog that needs the fewest answers is chosen, and not the one nearest to either record.
expect reason_for("ab", ["az", "cy", "be"], ["ac", "cd", "de", "by", "xy", "xz"])
  == "ac by and cy of cy"

// A catalog counts as no answer, so it wins by one. An answer of different wins a tie.
expect reason_for("ab", ["ab"], [], ["ab"]) == " and ab of ab"
expect reason_for("ab", ["bc"], ["ac"], ["ab"]) == "ab"
expect reason_for("ab", ["cd"], ["ac", "bd"], ["ab"]) == "ab"

// Nothing follows from a catalog and an answer of different together, or from two catalogs.
expect reason_for("ac", ["ab"], [], ["bc"]) == ""
expect reason_for("ad", ["ab", "cd"], ["bc"]) == ""
