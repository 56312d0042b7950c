import random
import ./record { RecordId, RecordText }

// Searches for a record that waits, and ends its wait.
fn Inventory.search_for(edit self, id: Str) -> List<(Text, Int)> {
  matches = find_matches(self, id)
  @end_wait(id)
  matches.map(found => (found.id, Int(found.similarity)))
}

fn Inventory.matches_for(
  edit self,
  id: RecordId,
  text: RecordText,
  catalog: Text? = none,
) -> List<(Text, Int)> {
  expect @add(id, text, Moment.epoch(), catalog) == :added
  @search_for(id)
}

test "a match shares at least 30% of the words" {
  var inventory = Inventory()
  expect inventory.matches_for("a", "1 2 3 4 5 6").is_empty()
  expect inventory.matches_for("b", "1 2 3 7 8 9 10") == [("a", 300)]
  expect inventory.matches_for("c", "4 5 6 11 12 13 14 15").is_empty()
}

test "records with no words don't match" {
  var inventory = Inventory()
  expect inventory.matches_for("a", "?").is_empty() and inventory.matches_for("b", "?").is_empty()
}

test "a rare word, or the same words, find a match among many records with common words" {
  var inventory = Inventory()
  for n in 0..1_100 { inventory.stock("a{n}", "a{n} blue shirt") }
  _ = inventory.matches_for("y", "blue shirt")
  expect inventory.matches_for("z", "Shirt, blue")[0] == ("y", 1_000)
  expect inventory.matches_for("zz", "blue shirt a999 new")[0] == ("a999", 750)
}

// The plain rule: the ten most similar earlier records, and the lowest id of each of the ten most
// similar wordings. It compares them all.
fn plain_matches(earlier: [(Text, Set<Text>)], new: Set<Text>) -> List<(Text, Int)> {
  var ranked = List<(Text, Int, Text)>()
  for (id, other) in earlier {
    similarity = new.intersection(other).size * 1_000 / new.union(other).size
    if similarity >= 300 {
      ranked.push((id, similarity, other.keys().sorted().join(" ")))
    }
  }

  ranked.sort_by(found => (-found.1, found.0[..]))
  var matches = List<(Text, Int)>(), wordings = Set<Text>()
  for place, (id, similarity, wording) in ranked {
    is_lowest = wordings.add(wording)
    if place < 10 or (is_lowest and wordings.size <= 10) { matches.push((id, similarity)) }
  }

  matches
}

// Adds all the earlier records that have exactly these words, if they're fewer than 50.
fn with_identical(
  take matches: List<(Text, Int)>,
  earlier: [(Text, Set<Text>)],
  new: Set<Text>,
) -> List<(Text, Int)> {
  identical = earlier.filter(it => it.1 == new).map(it => (it.0, 1_000))
  if identical.size < 50 {
    for found in identical.sorted() { matches.push_unique(found) }
  }

  matches
}

// The whole rule: that search in the record's own catalog, again in all the others, and the
// identical records of any catalog.
fn plain_pairs(
  earlier: [(Text, Set<Text>, Text?)],
  new: Set<Text>,
  catalog: Text?,
) -> List<(Text, Int)> {
  own = earlier.filter(it => it.2 == catalog).map(it => (it.0, it.1))
  others = earlier.filter(it => it.2 != catalog).map(it => (it.0, it.1))
  with_identical(plain_matches(own, new) + plain_matches(others, new), own + others, new)
}

pub fn words_in(mask: u8) -> Set<Text> {
  var drawn = Set<Text>()
  for bit in 0..8 {
    if (mask >> bit) % 2 == 1 { _ = drawn.add("w{bit}") }
  }

  drawn
}

type Copies = Int where 0 <= it <= 12

// The ids are scrambled, so that a copy may have a lower one than the record that it repeats.
test "the search finds what comparing every earlier record would" (products: List<(u8, Copies)>) {
  set_time_limit(120s)
  var inventory = Inventory(), earlier = List<(Text, Set<Text>)>()
  for (mask, copies) in products.first_items(60) {
    if mask == 0 { continue }
    drawn = words_in(mask)
    for _ in 0..=if earlier.size < 100 { copies } else { 0 } {
      id = "r{(earlier.size * 389 + 500) % 1_000}"
      expect inventory.matches_for(id, drawn.keys().join(" "))
        == with_identical(plain_matches(earlier, drawn), earlier, drawn)
      earlier.push((id, drawn))
    }
  }
}

// Some of these names begin with another.
const catalogs: List<Text?> = [none, "a", "a-", "a0", "b"]

type CatalogNumber = Int where 0 <= it < 5

test "the search applies that rule to the record's own catalog, and again to all the others" (
  products: [(u8, Copies); 30],
  sources: [CatalogNumber; 23],
) {
  set_time_limit(120s)
  var inventory = Inventory(), earlier = List<(Text, Set<Text>, Text?)>()
  for (mask, copies) in products {
    if mask == 0 { continue }
    drawn = words_in(mask)
    for _ in 0..=if earlier.size < 100 { copies } else { 0 } {
      id = "r{(earlier.size * 389 + 500) % 1_000}"
      catalog = catalogs[sources[earlier.size % sources.size]]
      expect inventory.matches_for(id, drawn.keys().join(" "), catalog)
        == plain_pairs(earlier, drawn, catalog)
      earlier.push((id, drawn, catalog))
    }
  }
}

test "the limit on identical records counts all catalogs together" (sources: [CatalogNumber; 55]) {
  var inventory = Inventory(), earlier = List<(Text, Set<Text>, Text?)>()
  for n, source in sources {
    (id, drawn) = ("r{(n * 389 + 500) % 1_000}", words_in(1))
    expect inventory.matches_for(id, "w0", catalogs[source])
      == plain_pairs(earlier, drawn, catalogs[source])
    earlier.push((id, drawn, catalogs[source]))
  }
}

// A move may take the record that stands for its copies, or bring a lower id than that one's.
test "the search finds a moved record in its new catalog, and the copies that it left behind" (
  uploads: [(u8, CatalogNumber); 60],
  moves: [[(u8, CatalogNumber); 3]; 60],
) {
  set_time_limit(120s)
  var inventory = Inventory(), earlier = List<(Text, Set<Text>, Text?)>()
  for n, (mask, source) in uploads {
    (id, drawn) = ("r{(n * 389 + 500) % 1_000}", words_in(mask % 15 + 1))
    expect inventory.add(id, drawn.keys().join(" "), Moment.epoch(), catalogs[source]) == :added
    earlier.push((id, drawn, catalogs[source]))

    // These may move the new record, which still waits, or one that hasn't been refiled yet.
    for (at, target) in moves[n] {
      name = catalogs[target] else {
        inventory.refile_next(1)
        continue
      }

      edit moved = earlier[Int(at) % earlier.size]
      expect inventory.move_all([moved.0], name, Moment.epoch())
        == if moved.2 == name { 0 } else { 1 }
      moved.2 = name
    }

    while inventory.has_misfiled() { inventory.refile_next(2) }
    expect inventory.search_for(id) == plain_pairs(earlier[..n], drawn, earlier[n].2)
  }
}

test "copies of other records never cost a record a match" (products: List<(u8, Copies)>, new: u8) {
  var single = Inventory(), repeated = Inventory()
  for n, (mask, copies) in products.first_items(20) {
    text = "item {words_in(mask).keys().join(" ")}"
    _ = single.matches_for("r{n}", text)
    _ = repeated.matches_for("r{n}", text)
    for count in 0..copies { _ = repeated.matches_for("s{n} {count}", text) }
  }

  text = "item {words_in(new).keys().join(" ")}"
  found = repeated.matches_for("new", text)

  // Two drawn products may be one wording, and then only the first has to be found.
  wordings = found.map(((id, _)) => repeated.record(id).words)
  for (id, _) in single.matches_for("new", text) { expect wordings.has(single.record(id).words) }
}

// Adds a record as if it had been searched for already, which is quicker.
fn Inventory.stock(edit self, id: Str, text: RecordText, catalog: Text? = none) {
  expect @add(id, text, Moment.epoch(), catalog) == :added
  @end_wait(id)
}

test "a near copy is found in a catalog where every word is common" {
  var inventory = Inventory()
  for n in 0..4_096 {
    var text = ""
    for feature in 0..6 { text.add("f{feature}v{(n >> (2 * feature)) % 4} ") }
    inventory.stock(n.zero_pad(4), text)
  }

  expect inventory.matches_for("z", "f0v3 f1v3 f2v3 f3v3 f4v3 f5v3 new")[0] == ("4095", 857)
}

fn numbered(prefix: Str, count: Int) -> Text { List.filled_by(count, n => "{prefix}{n}").join(" ") }

test "a hundred records with ten of the rarer words don't hide a match" {
  var inventory = Inventory()
  for n in 0..100 {
    inventory.stock("rare{n}", "{numbered("r", 10)} {numbered("x", 30)}")
    inventory.stock("common{n}", "{numbered("c", 30)} {numbered("y", 90)}")
  }

  inventory.stock("match", numbered("c", 30))
  expect inventory.matches_for("z", "{numbered("c", 30)} {numbered("r", 10)}") == [("match", 750)]
}

type Vocabulary = Int where 2 <= it <= 60
type Length = Int where 1 <= it <= 20

// Returns up to `most` words, of which the low numbers are the common ones.
fn draw_words(edit rng: random.Rng, vocabulary: Vocabulary, most: Length) -> Set<Text> {
  var drawn = Set<Text>()
  for _ in 0..=rng.below(most) {
    _ = drawn.add("w{min(rng.below(vocabulary), rng.below(vocabulary))}")
  }

  drawn
}

test "among thousands of records too, the search finds what comparing them all would" (
  seed: u64,
  vocabulary: Vocabulary,
  most: Length,
) {
  set_time_limit(120s)
  var rng = random.new(seed), inventory = Inventory(), earlier = List<(Text, Set<Text>)>()
  for n in 0..2_005 {
    drawn = draw_words(edit rng, vocabulary, most)
    text = drawn.keys().join(" ")
    if n < 2_000 {
      inventory.stock("r{n}", text)
    } else {
      expect inventory.matches_for("r{n}", text)
        == with_identical(plain_matches(earlier, drawn), earlier, drawn)
    }

    earlier.push(("r{n}", drawn))
  }
}

test "a search that runs out of room has found the same words, and those with the rarest one" {
  var inventory = Inventory()
  for n in 0..5 { inventory.stock("common{n}", "blue shirt x{n}") }
  inventory.stock("rare", "acme blue sock")
  inventory.stock("same", "shirt blue acme")
  _ = inventory.add("z", "acme blue shirt", Moment.epoch())
  for (room, expected) in [(0, "same"), (6, "same rare"), (9, "same common0 rare")] {
    found = best_matches(inventory, "z", :within(""), room)
    expect found.map(it => it.id).join(" ") == expected
  }
}

test "copies use up none of a search's room" {
  var inventory = Inventory()
  for n in reverse 0..1_000 {
    inventory.stock("copy{n.zero_pad(3)}", "acme steel kettle red 2l")
  }

  inventory.stock("t", "acme kettle 1l cordless")
  _ = inventory.add("u", "acme steel kettle red", Moment.epoch())
  found = best_matches(inventory, "u", :within(""), 9)
  expect found.map(it => it.id) == List.filled_by(10, n => "copy00{n}") + ["t"]
}

test "a wording that many catalogs have uses a search's room once, and its own catalog uses none" {
  var inventory = Inventory()
  for n in 0..20 {
    inventory.stock("copy{n.zero_pad(2)}", "acme steel kettle red 2l", "c{n}")
    inventory.stock("own{n}", "acme steel kettle red x{n}", "a")
  }

  inventory.stock("t", "acme kettle 1l cordless", "z")
  _ = inventory.add("u", "acme steel kettle red", Moment.epoch(), "a")
  found = best_matches(inventory, "u", :outside("a"), 9)
  expect found.map(it => it.id) == List.filled_by(10, n => "copy0{n}") + ["t"]
}

test "a search that reaches its limit leaves the other one all of its own" {
  set_time_limit(120s)
  (crowded, quiet) = each(("north", "south"), ("south", "north"))
  var inventory = Inventory()
  for n in 0..1_000 {
    inventory.stock("a{n}", "{numbered("w", 80)} {numbered("x", 119)} y{n}", crowded)
    for side in ["b", "c"] { inventory.stock("{side}{n}", "extra {side}{n}", crowded) }
  }

  // This is as long as those thousand, which come first and use up the room, and more similar.
  inventory.stock("hidden", "{numbered("w", 80)} {numbered("x", 119)} extra", crowded)
  inventory.stock("match", numbered("w", 60), quiet)
  found = inventory.matches_for("z", "{numbered("w", 80)} extra", "north")
  expect found.has(("match", 740)) and not found.any(it => it.0 == "hidden")
}
