fn Catalog.matches_for(edit self, id: RecordId, text: RecordText) -> List<(Text, Int)> {
  expect @add(id, text, Moment.epoch()) == :added
  @compare(id).map(found => (found.id, Int(found.similarity)))
}

test "a match shares at least 30% of the words" {
  var catalog = Catalog()
  expect catalog.matches_for("a", "1 2 3 4 5 6").is_empty()
  expect catalog.matches_for("b", "1 2 3 7 8 9 10") == [("a", 300)]
  expect catalog.matches_for("c", "4 5 6 11 12 13 14 15").is_empty()
}

test "records with no words don't match" {
  var catalog = Catalog()
  expect catalog.matches_for("a", "?").is_empty() and catalog.matches_for("b", "?").is_empty()
}

test "a rare word, or the same words, find a match among many records with common words" {
  var catalog = Catalog()
  for n in 0..1_100 {
    id = "a{n}"
    catalog.records.insert(id, Record {
      text: "-",
      words: [id, "blue", "shirt"],
      waiting_since: none,
    })
  }

  _ = catalog.matches_for("y", "blue shirt")
  expect catalog.matches_for("z", "Shirt, blue")[0] == ("y", 1_000)
  expect catalog.matches_for("zz", "blue shirt a999 new")[0] == ("a999", 750)
}

test "the search finds what comparing every earlier record would" (masks: List<u8>) {
  var catalog = Catalog(), earlier = List<(Text, u8)>()
  for n, mask in masks.first_items(60) {
    if mask == 0 { continue }
    var text = ""
    for bit in 0..8 {
      if (mask >> bit) % 2 == 1 { text.add("w{bit} ") }
    }

    var expected = earlier
      .map(
        ((id, other)) => (
          id,
          Int((mask & other).count_ones()) * 1_000 / Int((mask | other).count_ones()),
        )
      )
      .filter(found => found.1 >= 300)
    expected.sort_by(found => (-found.1, found.0[..]))
    expect catalog.matches_for("r{n}", text) == expected.first_items(10)
    earlier.push(("r{n}", mask))
  }
}
