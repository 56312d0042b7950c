// The search for the records that are like a given one. It changes nothing.
import ./inventory { Inventory, Scope }
import ./words { Similarity }

// A search finds this many earlier records, so that a thousand copies of one product don't make
// half a million pairs, and this many wordings, so that those copies hide nothing.
const max_matches = 10
const min_similarity = 300

// Records with the same words may still be several products, so up to this many are all paired.
const max_identical = 50

// Other writers wait for a search, so it ends once the wordings that it has read have this many
// words.
const max_words_read = 200_000

pub data Match { id: Text, similarity: Similarity }

fn rank(edit matches: List<Match>) { matches.sort_by(found => (-found.similarity, found.id[..])) }

// Returns the earlier records to pair this one with. For a moved one, those are all the others that
// have been paired. Its own catalog is searched apart from the others, so that its other sizes and
// colors can't crowd out their matches.
pub fn find_matches(inventory: Inventory, id: Str) -> List<Match> {
  if inventory.has_misfiled() { panic("moved records are refiled before any search") }
  source = inventory.record(id).source()
  var matches = best_matches(inventory, id, :within(source), max_words_read)
    + best_matches(inventory, id, :outside(source), max_words_read)
  for found in identical_to(inventory, id) { matches.push_unique(found) }
  matches
}

// Returns the paired records of any catalog that have exactly this one's words, unless they're
// too many. Records with no words have nothing in common.
fn identical_to(inventory: Inventory, id: Str) -> List<Match> {
  wording = inventory.record(id).wording()
  var others =
    inventory.records.all_by(it => it.wording).under(wording).limit(max_identical + 1).keys()
  others.retain(other => other != id)
  if others.size >= max_identical or wording.is_empty() { return [] }
  others.sorted().map(other => Match { id: other, similarity: 1_000 })
}

// Returns the most similar records, and the lowest id of each of the most similar wordings.
fn best_matches(inventory: Inventory, id: Str, scope: Scope, room: Int) -> List<Match> {
  wordings = best_wordings(inventory, id, scope, room)

  // A record of any other wording ranks below the lowest id of each of these.
  var matches = wordings.flat_map(found => {
    others = inventory.worded_like(inventory.record(found.id), scope, max_matches, except: id)
    others.map(other => Match { ..found, id: other })
  })

  rank(edit matches)
  matches.truncate(max_matches)
  for found in wordings { matches.push_unique(found) }
  matches
}

// Only skips wordings that can't be among the best, unless it runs out of `room` for their words.
fn best_wordings(inventory: Inventory, id: Str, scope: Scope, room: Int) -> List<Match> {
  record = inventory.record(id)
  var search = Search { words: record.words, scope, room }
  _ = search.seen.add(id)  // A moved record would find itself.

  // This comes first, so that it's found even by a search that runs out of room.
  for other in inventory.worded_like(record, scope, 1, except: id) {
    search.consider(other, record.words)
  }

  var by_rarity = record.words.map(word => {
    sources = sources_with(inventory, word, scope)
    count =
      sources.sum(source => inventory.records.all_by(it => it.word).under((word, source)).count())
    (count, word, sources)
  })

  by_rarity.sort()
  for at, (_, word, sources) in by_rarity {
    // A wording that hasn't been met yet lacks the rarer words.
    for source in sources {
      search_word(inventory, edit search, word, source, by_rarity.size - at)
    }
  }

  search.best
}

fn sources_with(inventory: Inventory, word: Text, scope: Scope) -> List<Text> {
  scope.sources(from => {
    var rows = inventory.records.all_by(it => it.word).under(word).from((word, from))
    rows.next()?.walk_key().1
  })
}

// Considers the wordings with this word that could be among the best if they shared `most_shared`.
fn search_word(
  inventory: Inventory,
  edit search: Search,
  word: Text,
  source: Text,
  most_shared: Int,
) {
  var size = 0
  while next_size(inventory, word, source, size) is some(next) {
    size = next
    at_best = words.share(min(most_shared, size), search.words.size, size)
    if at_best < search.least_kept() and size >= most_shared { return }  // Longer ones do worse.

    // They come in the order of their ids, so if one would lose a tie, so would the rest.
    for row in inventory.records.all_with_key(it => it.word, (word, source, size)) {
      id = row.key()
      if search.room <= 0 { return }
      if not search.would_keep(id, at_best) { break }
      if not search.seen.has(id) { search.consider(id, row.value().words) }
    }
  }
}

// Returns the next larger number of words that a record with this word has.
fn next_size(inventory: Inventory, word: Text, source: Text, size: Int) -> Int? {
  var rows =
    inventory.records.all_by(it => it.word).under((word, source)).after((word, source, size))
  rows.next()?.walk_key().2
}

// The search for the wordings that are most like these words. `best` has the best first. `seen` has
// the records that were read, and `lowest` the lowest of those ids for each wording.
data Search {
  words: List<Text>,
  scope: Scope,
  room: Int,
  best: List<Match> = [],
  seen: Set<Text> = Set(),
  lowest: Map<Text, Text> = Map(),
}

fn Search.least_kept(self) -> Int { @best.get(max_matches - 1)?.similarity else min_similarity }

fn Search.would_keep(self, id: Str, similarity: Similarity) -> Bool {
  last = @best.get(max_matches - 1) else return similarity >= min_similarity
  similarity > last.similarity or (similarity == last.similarity and id < last.id)
}

// A wording that several catalogs have is met in each, but takes one place and uses its room once.
// This returns the lowest id that it was met with before.
fn Search.meet(edit self, id: Str, other: [Text]) -> Text? {
  if @scope is :within(_) { return none }
  wording = other.join(" ")
  met = @lowest.get(wording)
  if not (met is some(lower) and lower < id) { @lowest[wording] = id }
  met
}

fn Search.consider(edit self, id: Str, other: [Text]) {
  _ = @seen.add(id)
  if @meet(id, other) is some(met) {
    if met < id { return }
    @best.retain(found => found.id != met)
  } else {
    @room -= other.size
  }

  similarity = words.similarity(@words, other)
  if not @would_keep(id, similarity) { return }
  @best.push(Match { id, similarity })
  rank(edit @best)
  @best.truncate(max_matches)
}
