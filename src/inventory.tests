import ./record { from_version_2 }
import ./search { Match, words_in }
import ./words

test "an earlier release's copies end up marked as today's are" (records: List<(u8, u8, Bool)>) {
  var inventory = Inventory()
  for (id, mask, is_compared) in records {
    text = "item {words_in(mask % 8).keys().join(" ")}"
    if inventory.add("{id}", text, Moment.epoch()) is :added and is_compared {
      inventory.end_wait("{id}")
    }
  }

  var upgraded = Inventory()
  for (id, record) in inventory.records.all().to_list() {
    upgraded.records.insert(id, Record { ..record, is_copy: false })
  }

  upgraded.mark_copies(upgraded.unmarked_copies())
  expect upgraded.records.all().to_list() == inventory.records.all().to_list()
  expect upgraded.unmarked_copies().is_empty()
}

// The earlier release saw one wording in all of these, for which "a" stood.
test "stored records are found by their new words, even those that were copies" {
  (spaced, joined) = ("Sony WH 1000XM4", "WH-1000XM4 Sony")
  (texts, expected): (List<Text>, List<Text>) = each(
    ([spaced, joined, joined], ["b", "b2"]),
    ([joined, spaced, joined], ["a", "b2"]),
    ([joined, spaced, spaced], ["a"]),
  )

  var inventory = Inventory()
  for at, id in ["a", "b", "b2"] {
    inventory.records.insert(id, from_version_2(texts[at], words.of(spaced), is_copy: at > 0))
  }

  expect inventory.unmarked_copies() == ["b2"]
  inventory.mark_copies(["b2"])
  expect inventory.add("c", "Sony WH1000XM4", Moment.epoch()) == :added
  expect search.find_matches(inventory, "c") == expected.map(id => Match { id, similarity: 500 })
}
