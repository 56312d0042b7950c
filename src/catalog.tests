import random

fn Catalog.matches_for(edit self, id: RecordId, text: RecordText) -> List<(Text, Int)> {
  expect @add(id, text, Moment.epoch()) == :added
  @compare(id).map(found => (found.id, Int(found.similarity)))
}

test "a match shares at least 30% of the words" {
  var catalog = Catalog()
  expect catalog.matches_for("a", "1 2 3 4 5 6").is_empty()
  expect catalog.matches_for("b", "1 2 3 7 8 9 10") == [("a", 300)]
  expect catalog.matches_for("c", "4 5 6 11 12 13 14 15").is_empty()
}

test "records with no words don't match" {
  var catalog = Catalog()
  expect catalog.matches_for("a", "?").is_empty() and catalog.matches_for("b", "?").is_empty()
}

test "a rare word, or the same words, find a match among many records with common words" {
  var catalog = Catalog()
  for n in 0..1_100 {
    id = "a{n}"
    catalog.records.insert(id, Record {
      text: "-",
      words: [id, "blue", "shirt"],
      waiting_since: none,
    })
  }

  _ = catalog.matches_for("y", "blue shirt")
  expect catalog.matches_for("z", "Shirt, blue")[0] == ("y", 1_000)
  expect catalog.matches_for("zz", "blue shirt a999 new")[0] == ("a999", 750)
}

test "the search finds what comparing every earlier record would" (masks: List<u8>) {
  var catalog = Catalog(), earlier = List<(Text, u8)>()
  for n, mask in masks.first_items(60) {
    if mask == 0 { continue }
    var text = ""
    for bit in 0..8 {
      if (mask >> bit) % 2 == 1 { text.add("w{bit} ") }
    }

    var expected = earlier
      .map(
        ((id, other)) => (
          id,
          Int((mask & other).count_ones()) * 1_000 / Int((mask | other).count_ones()),
        )
      )
      .filter(found => found.1 >= 300)
    expected.sort_by(found => (-found.1, found.0[..]))
    expect catalog.matches_for("r{n}", text) == expected.first_items(10)
    earlier.push(("r{n}", mask))
  }
}

// Adds a record as if it had been compared already, which is quicker.
fn Catalog.stock(edit self, id: Str, text: RecordText) {
  @records.insert(id, Record { text, words: words.of(text), waiting_since: none })
}

test "a near copy is found in a catalog where every word is common" {
  var catalog = Catalog()
  for n in 0..4_096 {
    var text = ""
    for feature in 0..6 { text.add("f{feature}v{(n >> (2 * feature)) % 4} ") }
    catalog.stock(n.zero_pad(4), text)
  }

  expect catalog.matches_for("z", "f0v3 f1v3 f2v3 f3v3 f4v3 f5v3 new")[0] == ("4095", 857)
}

fn numbered(prefix: Str, count: Int) -> Text { List.filled_by(count, n => "{prefix}{n}").join(" ") }

test "a hundred records with ten of the rarer words don't hide a match" {
  var catalog = Catalog()
  for n in 0..100 {
    catalog.stock("rare{n}", "{numbered("r", 10)} {numbered("x", 30)}")
    catalog.stock("common{n}", "{numbered("c", 30)} {numbered("y", 90)}")
  }

  catalog.stock("match", numbered("c", 30))
  expect catalog.matches_for("z", "{numbered("c", 30)} {numbered("r", 10)}") == [("match", 750)]
}

type Vocabulary = Int where 2 <= it <= 60
type Length = Int where 1 <= it <= 20

// Returns up to `most` words, of which the low numbers are the common ones.
fn draw_words(edit rng: random.Rng, vocabulary: Vocabulary, most: Length) -> Set<Text> {
  var drawn = Set<Text>()
  for _ in 0..=rng.below(most) {
    _ = drawn.add("w{min(rng.below(vocabulary), rng.below(vocabulary))}")
  }

  drawn
}

test "among thousands of records too, the search finds what comparing them all would" (
  seed: u64,
  vocabulary: Vocabulary,
  most: Length,
) {
  set_time_limit(120s)
  var rng = random.new(seed), catalog = Catalog(), earlier = List<(Text, Set<Text>)>()
  for n in 0..2_005 {
    drawn = draw_words(edit rng, vocabulary, most)
    text = drawn.keys().join(" ")
    if n < 2_000 {
      catalog.stock("r{n}", text)
    } else {
      var expected = earlier
        .map(
          ((id, other)) => (id, drawn.intersection(other).size * 1_000 / drawn.union(other).size)
        )
        .filter(found => found.1 >= 300)
      expected.sort_by(found => (-found.1, found.0[..]))
      expect catalog.matches_for("r{n}", text) == expected.first_items(10)
    }

    earlier.push(("r{n}", drawn))
  }
}

test "a search that runs out of room has found the same words, and those with the rarest one" {
  var catalog = Catalog()
  for n in 0..5 { catalog.stock("common{n}", "blue shirt x{n}") }
  catalog.stock("rare", "acme blue sock")
  catalog.stock("same", "shirt blue acme")
  _ = catalog.add("z", "acme blue shirt", Moment.epoch())
  for (room, expected) in [(0, "same"), (6, "same rare"), (9, "same common0 rare")] {
    found = catalog.best_matches(catalog.record("z"), room)
    expect found.map(it => it.id).join(" ") == expected
  }
}

test "a record that an earlier release saved gets today's words" {
  saved = RecordV1 { text: "Acme™ kettle", words: ["acmetm", "kettle"], waiting_since: none }
  expect Record.upgrade(saved)
    == Record { text: "Acme™ kettle", words: ["acme", "kettle"], waiting_since: none }
}
