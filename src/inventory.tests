import ./search { Match, words_in }

test "an earlier release's copies end up marked as today's are" (records: List<(u8, u8, Bool)>) {
  var inventory = Inventory()
  for (id, mask, is_compared) in records {
    text = "item {words_in(mask % 8).keys().join(" ")}"
    if inventory.add("{id}", text, Moment.epoch()) is :added and is_compared {
      inventory.end_wait("{id}")
    }
  }

  var upgraded = Inventory()
  for (id, record) in inventory.records.all().to_list() {
    upgraded.records.insert(id, Record { ..record, is_copy: false })
  }

  upgraded.mark_copies(upgraded.unmarked_copies())
  expect upgraded.records.all().to_list() == inventory.records.all().to_list()
  expect upgraded.unmarked_copies().is_empty()
}

test "a record that an earlier release saved gets today's words" {
  saved = RecordV1 { text: "Acme™ kettle", words: ["acmetm", "kettle"], waiting_since: none }
  expect Record.upgrade(RecordV2.upgrade(saved))
    == Record { text: "Acme™ kettle", words: ["acme", "kettle"], waiting_since: none }
}

test "an upgrade keeps a record's catalog, and its place in an unfinished move" {
  (text, since) = ("A-1", Moment.epoch())
  saved = RecordV2 { text, words: ["1", "a"], waiting_since: since, catalog: "n", filed_under: "" }
  expect Record.upgrade(saved)
    == Record { text, words: ["1", "a", "a1"], waiting_since: since, catalog: "n", filed_under: "" }
}

// The earlier release saw one wording in all of these, for which "a" stood.
test "stored records are found by their new words, even those that were copies" {
  (spaced, joined) = ("Sony WH 1000XM4", "WH-1000XM4 Sony")
  (texts, expected): (List<Text>, List<Text>) = each(
    ([spaced, joined, joined], ["b", "b2"]),
    ([joined, spaced, joined], ["a", "b2"]),
    ([joined, spaced, spaced], ["a"]),
  )

  var inventory = Inventory()
  for at, id in ["a", "b", "b2"] {
    saved = RecordV2 {
      text: texts[at],
      words: words.of(spaced),
      waiting_since: none,
      is_copy: at > 0,
    }

    inventory.records.insert(id, Record.upgrade(saved))
  }

  expect inventory.unmarked_copies() == ["b2"]
  inventory.mark_copies(["b2"])
  expect inventory.add("c", "Sony WH1000XM4", Moment.epoch()) == :added
  expect search.find_matches(inventory, "c") == expected.map(id => Match { id, similarity: 500 })
}
