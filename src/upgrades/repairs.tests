import ../inventory { forge_record }
import ../record { from_version_2, Record }
import ../search { Match, words_in }
import ../words

test "an earlier release's copies end up marked as today's are" (records: List<(u8, u8, Bool)>) {
  var inventory = Inventory()
  for (id, mask, is_paired) in records {
    text = "item {words_in(mask % 8).keys().join(" ")}"
    if inventory.add("{id}", text, Moment.epoch()) is :added and is_paired {
      inventory.end_wait("{id}")
    }
  }

  var upgraded = State {}
  for (id, record) in inventory.records.all().to_list() {
    forge_record(edit upgraded.inventory, id, Record { ..record, is_copy: false })
  }

  make(edit upgraded, unmarked_copies(upgraded.inventory).map(id => Repair.mark_copy(id)))
  expect upgraded.inventory.records.all().to_list() == inventory.records.all().to_list()
  expect unmarked_copies(upgraded.inventory).is_empty()
}

// The earlier release saw one wording in all of these, for which "a" stood.
test "stored records are found by their new words, even those that were copies" {
  (spaced, joined) = ("Sony WH 1000XM4", "WH-1000XM4 Sony")
  (texts, expected): (List<Text>, List<Text>) = each(
    ([spaced, joined, joined], ["b", "b2"]),
    ([joined, spaced, joined], ["a", "b2"]),
    ([joined, spaced, spaced], ["a"]),
  )

  var inventory = Inventory()
  for at, id in ["a", "b", "b2"] {
    forge_record(edit inventory, id, from_version_2(texts[at], words.of(spaced), is_copy: at > 0))
  }

  expect unmarked_copies(inventory) == ["b2"]
  inventory.mark_copies(["b2"])
  expect inventory.add("c", "Sony WH1000XM4", Moment.epoch()) == :added
  expect search.find_matches(inventory, "c") == expected.map(id => Match { id, similarity: 500 })
}
