// The uploaded records, their catalogs, and the search for those that are alike.
import unicode
import server/store
import ./pair { Pair }
import ./words { Similarity }

// A search finds this many earlier records, so that a thousand copies of one product don't make
// half a million pairs, and this many wordings, so that those copies hide nothing.
const max_matches = 10
const min_similarity = 300

// Records with the same words may still be several products, so up to this many are all paired.
const max_identical = 50

// Other writers wait for a search, so it ends once the wordings that it has read have this many
// words.
const max_words_read = 200_000

pub type RecordId = Text where 1 <= it.size <= 100

pub type RecordText = Text
  where it.size <= 1_000 and not unicode.trim(it).is_empty(),
    "must have 1 to 1000 bytes, and not be blank"

pub type CatalogName = Text
  where 1 <= it.size <= 40 and it.bytes.all(byte => byte is 'a'..='z' | '0'..='9' | '-'),
    "must have 1 to 40 of a-z, 0-9 and -"

// A clean catalog lists no product twice.
pub data Catalog { is_clean: Bool }

// `waiting_since` is none once the record has been compared with the earlier ones. Of one
// catalog's compared records with one wording, the lowest id stands for them all, and the others
// are copies.
//
// A compared record that's moved waits to be compared again, and meanwhile others find it
// `filed_under` a source. One change can't index the words of a whole move again, so that's its old
// source until it has been refiled.
pub data Record {
  text: RecordText,
  words: List<Text>,
  waiting_since: Moment?,
  is_copy: Bool = false,
  catalog: Text? = none,
  filed_under: Text? = none,
}

// `words` is saved, so raise the version whenever `words.of` changes.
pub Record is store.Row {
  version = 3

  // Other words make other copies, so a start marks those again.
  fn upgrade(take old: RecordV2) -> Record {
    _ = (old.words, old.is_copy)
    Record {
      text: old.text,
      words: words.of(old.text),
      waiting_since: old.waiting_since,
      catalog: old.catalog,
      filed_under: old.filed_under,
    }
  }
}

data RecordV2 {
  text: RecordText,
  words: List<Text>,
  waiting_since: Moment?,
  is_copy: Bool = false,
  catalog: Text? = none,
  filed_under: Text? = none,
}

pub RecordV2 is store.Row {
  version = 2

  // The next upgrade works the words out again.
  fn upgrade(take old: RecordV1) -> RecordV2 {
    RecordV2 { text: old.text, words: old.words, waiting_since: old.waiting_since }
  }
}

data RecordV1 { text: RecordText, words: List<Text>, waiting_since: Moment? }
pub RecordV1 is store.Row

// A record can only be found by its words once it has been compared, so it only finds earlier ones.
// The key of `word` is a word, the record's source, and how many words it has. It leaves out
// copies, so they cost a search nothing. The key of `wording` has the source too.
pub data RecordIndexes {
  waiting: store.Due,
  catalog: store.Index<Text>,
  misfiled: store.Index<Text>,
  word: store.Index<(Text, Text, Int)>,
  wording: store.Index<(Text, Text)>,
}

pub RecordIndexes is store.Indexes<Text, Record> {
  fn add_keys(edit self, _id: Text, record: Record) {
    @waiting.add(record.waiting_since)
    if record.catalog is some(name) { @catalog.add(name) }
    if record.filed_under is some(source) and source != record.catalog { @misfiled.add(source) }
    if record.waiting_since is not none and record.filed_under is none { return }
    @wording.add((record.wording(), record.source()))
    if not record.is_copy {
      for word in record.words { @word.add((word, record.source(), record.words.size)) }
    }
  }
}

fn Record.wording(self) -> Text { @words.join(" ") }

// For a search, the records with no catalog count as one, which has a name that no other can.
fn Record.source(self) -> Text { @filed_under else @catalog else "" }

// A search looks at the records of one source, or at all the others.
type Scope = within(Text) | outside(Text)

// Returns the sources to look at. `first_from` finds the first one, from a name on, that has any of
// the wanted records. So the catalogs that have none cost nothing.
fn Scope.sources(self, first_from: fn(Text) -> Text?) -> List<Text> {
  match self {
    :within(own) => [own]
    :outside(own) => {
      var sources = List<Text>(), from = ""
      while first_from(from) is some(source) {
        if source != own { sources.push(source) }
        from = "{source} "  // A space sorts before all that a name may have.
      }

      sources
    }
  }
}

pub type Inventory {
  pub readonly records: store.Table<Text, Record, store.InMemory, RecordIndexes> = store.Table(),
  pub readonly catalogs: store.Table<Text, Catalog> = store.Table(),
}

pub Inventory is store.Tables { may edit }

pub fn Inventory.new() -> Inventory { Inventory {} }

// The claims' terms. They read only the stored rows, and use none of the code's indexes or helpers.

// The record is from this catalog, which is clean.
pub spec fn Inventory.is_in_clean(self, record: Text, name: Text) -> Bool {
  @records.row(record)?.catalog == name and @catalogs.row(name)?.is_clean == true
}

// They're two records of one clean catalog.
pub spec fn Inventory.keeps_apart(self, x: Text, y: Text) -> Bool {
  x != y and any name: Text { @is_in_clean(x, name) and @is_in_clean(y, name) }
}

// Each record's catalog is one that has been added.
pub spec fn Inventory.has_every_catalog(self) -> Bool {
  every id: Text {
    if @records.row(id)?.catalog is some(name) { @catalogs.row(name) is not none }
  }
}

pub spec fn Inventory.has_both(self, pair: Pair) -> Bool {
  @records.row(pair.a) is not none and @records.row(pair.b) is not none
}

// Each record of `before` is still here with its catalog, and each catalog is as it was.
pub spec fn Inventory.extends(self, before: Inventory) -> Bool {
  (every id: Text {
    if before.records.row(id) is some(was) {
      @records.row(id) is some(now) and now.catalog == was.catalog
    }
  })
    and every name: Text {
      if before.catalogs.row(name) is some(was) { @catalogs.row(name) == was }
    }
}

// The records with these ids are in this catalog, and the others are where they were in `before`.
// Every record's text is as it was, and so is every catalog. Those that have changed their catalog
// wait for a search, and so do those that were waiting, but no others.
pub spec fn Inventory.has_moved(self, before: Inventory, ids: [Text], name: Text) -> Bool {
  identical(@catalogs, before.catalogs) and every id: Text {
    if before.records.row(id) is some(was) {
      @records.row(id) is some(now)
        and now.text == was.text
        and if ids.has(id) { now.catalog == name } else { now.catalog == was.catalog }
        and (now.waiting_since is none)
          == (was.waiting_since is none and now.catalog == was.catalog)
    } else {
      @records.row(id) is none
    }
  }
}

// Without any, nothing needs to be looked up for each record of a large group.
pub fn Inventory.has_catalogs(self) -> Bool {
  claim result or every name: Text { @catalogs.row(name) is none }

  @catalogs.size() > 0
}

pub data Listing { record: Text, catalog: Text }

// Returns those of these records that are from a clean catalog.
pub fn Inventory.clean_listings(self, records: Set<Text>) -> List<Listing> {
  claim every listing: Listing {
    result.has(listing)
      == (records.has(listing.record) and @is_in_clean(listing.record, listing.catalog))
  }

  if not @has_catalogs() { return [] }
  records.keys().filter_map(record => {
    catalog = try try @records.read(record, row => row.catalog)
    if @catalogs.get(catalog)?.is_clean == true { Listing { record, catalog } } else { none }
  })
}

// Returns the clean catalogs that any of these records is from.
pub fn Inventory.clean_catalogs_of(self, records: Set<Text>) -> Set<Text> {
  claim every name: Text {
    result.has(name) == any record: Text { records.has(record) and @is_in_clean(record, name) }
  }

  Set.of(@clean_listings(records).map(listing => listing.catalog))
}

// Returns false if the name is taken.
pub fn Inventory.add_catalog(edit self, name: CatalogName, is_clean: Bool) -> Bool {
  if @catalogs.has(name) { return false }
  @catalogs.insert(name, Catalog { is_clean })
  true
}

// Call this through `State.set_clean`, which checks the groups and has the queue catch up.
pub fn Inventory.set_clean(edit self, name: Str, is_clean: Bool) {
  @catalogs.put(name, Catalog { is_clean })
}

pub fn Inventory.is_from(self, record: Text, name: Str) -> Bool {
  claim result == (@records.row(record)?.catalog == name)

  @records.read(record, row => row.catalog == name) == true
}

pub fn Inventory.is_from_any(self, record: Text, names: Set<Text>) -> Bool {
  claim result == (@records.row(record)?.catalog is some(name) and names.has(name))

  @records.read(record, row => row.catalog is some(name) and names.has(name)) == true
}

pub type Addition = added | unchanged | other_text | other_catalog

// A record's text never changes, since reviewers' answers are about it.
pub fn Inventory.add(
  edit self,
  id: RecordId,
  text: RecordText,
  now: Moment,
  catalog: Text? = none,
) -> Addition {
  if @records.get(id) is some(record) {
    if record.text != text { return :other_text }
    return if record.catalog == catalog { :unchanged } else { :other_catalog }
  }

  @records.insert(id, Record { text, words: words.of(text), waiting_since: now, catalog })
  :added
}

// Returns how many records changed their catalog. Call this through `State.move_records`, which
// checks the groups and has the queue catch up.
pub fn Inventory.move_all(edit self, ids: [Text], name: Str, now: Moment) -> Int {
  claim @has_moved(old self, ids, name)
  claim if result == 0 { identical(self, old self) }

  var count = 0
  for id in ids {
    var record = @record(id)
    if record.catalog == name { continue }
    if record.waiting_since is none {
      record.filed_under = record.source()
      record.waiting_since = now
    }

    record.catalog = name
    @records.put(id, record)
    count += 1
  }

  count
}

pub fn Inventory.has_misfiled(self) -> Bool { @records.all_by(it => it.misfiled).count() > 0 }

// Lets a search find the next `count` moved records in their new catalogs.
pub fn Inventory.refile_next(edit self, count: Int) {
  claim @has_moved(old self, [], "")

  for id in @records.all_by(it => it.misfiled).limit(count).keys() { @refile(id) }
}

fn Inventory.refile(edit self, id: Str) {
  claim @has_moved(old self, [], "")

  was = @record(id)
  @file(id, Record { ..was, filed_under: was.catalog })
  if was.is_copy { return }

  // It stood for its copies in the old catalog, and now the lowest of those does.
  for next in @worded_like(was, :within(was.source()), 1, except: id) {
    _ = @records.update(next, record => { record.is_copy = false })
  }
}

// The job only counts a step that changes its row's time. An earlier time keeps the row's turn.
pub fn Inventory.keep_turn(edit self, id: Str) {
  _ = @records.update(id, record => {
    record.waiting_since = record.waiting_since.map(since => since - 1ms)
  })
}

pub fn Inventory.record(self, id: Str) -> Record {
  @records.get(id) else panic("a record is never removed")
}

// Returns the lowest ids of the compared records that have exactly this one's words.
fn Inventory.worded_like(self, record: Record, scope: Scope, most: Int, except: Str) -> List<Text> {
  wording = record.wording()
  sources = scope.sources(from => {
    var rows = @records.all_by(it => it.wording).under(wording).from((wording, from))
    rows.next()?.walk_key().1
  })

  var ids = sources.flat_map(source => {
    @records.all_with_key(it => it.wording, (wording, source)).limit(most + 1).keys()
  })

  ids.retain(id => id != except)
  ids.sort()
  ids.truncate(most)
  ids
}

// Returns the copies that were compared by an earlier release, which an upgrade leaves unmarked.
pub fn Inventory.unmarked_copies(self) -> List<Text> {
  var ids = List<Text>(), previous: (Text, Text)? = none
  for row in @records.all_by(it => it.wording) {
    wording = row.walk_key()
    if wording == previous and not row.read(record => record.is_copy) { ids.push(row.key()) }
    previous = wording
  }

  ids
}

pub fn Inventory.mark_copies(edit self, ids: [Text]) {
  for id in ids {
    _ = @records.update(id, record => { record.is_copy = true })
  }
}

pub data Match { id: Text, similarity: Similarity }

fn rank(edit matches: List<Match>) { matches.sort_by(found => (-found.similarity, found.id[..])) }

// Ends a record's wait, and returns the earlier records to pair it with. For a moved one, those are
// all the others that have been compared. Its own catalog is searched apart from the others, so
// that its other sizes and colors can't crowd out their matches.
pub fn Inventory.compare(edit self, id: Str) -> List<Match> {
  claim @extends(old self) and (old self).extends(self)
  claim every other: Text {
    other == id or @records.row(other)?.waiting_since == (old @records).row(other)?.waiting_since
  }

  if @has_misfiled() { panic("moved records are refiled before any search") }
  record = @record(id)
  var matches = @best_matches(id, :within(record.source()), max_words_read)
    + @best_matches(id, :outside(record.source()), max_words_read)
  for found in @identical_to(id) { matches.push_unique(found) }
  @end_wait(id)
  matches
}

// Returns the compared records of any catalog that have exactly this one's words, unless they're
// too many. Records with no words have nothing in common.
fn Inventory.identical_to(self, id: Str) -> List<Match> {
  wording = @record(id).wording()
  var others = @records.all_by(it => it.wording).under(wording).limit(max_identical + 1).keys()
  others.retain(other => other != id)
  if others.size >= max_identical or wording.is_empty() { return [] }
  others.sorted().map(other => Match { id: other, similarity: 1_000 })
}

fn Inventory.end_wait(edit self, id: Str) {
  @file(id, Record { ..@record(id), waiting_since: none, filed_under: none })
}

// Stores the record where a search finds it, as a copy or as the one that stands for its copies.
fn Inventory.file(edit self, id: Str, new: Record) {
  lowest = @worded_like(new, :within(new.source()), 1, except: id)
  is_copy = lowest.any(earlier => earlier < id)
  if not is_copy { @mark_copies(lowest) }
  @records.put(id, Record { ..new, is_copy })
}

// Returns the most similar records, and the lowest id of each of the most similar wordings.
fn Inventory.best_matches(self, id: Str, scope: Scope, room: Int) -> List<Match> {
  wordings = @best_wordings(id, scope, room)

  // A record of any other wording ranks below the lowest id of each of these.
  var matches = wordings.flat_map(found => {
    others = @worded_like(@record(found.id), scope, max_matches, except: id)
    others.map(other => Match { ..found, id: other })
  })

  rank(edit matches)
  matches.truncate(max_matches)
  for found in wordings { matches.push_unique(found) }
  matches
}

// Only skips wordings that can't be among the best, unless it runs out of `room` for their words.
fn Inventory.best_wordings(self, id: Str, scope: Scope, room: Int) -> List<Match> {
  record = @record(id)
  var search = Search { words: record.words, scope, room }
  _ = search.seen.add(id)  // A moved record would find itself.

  // This comes first, so that it's found even by a search that runs out of room.
  for other in @worded_like(record, scope, 1, except: id) { search.consider(other, record.words) }

  var by_rarity = record.words.map(word => {
    sources = @sources_with(word, scope)
    count = sources.sum(source => @records.all_by(it => it.word).under((word, source)).count())
    (count, word, sources)
  })

  by_rarity.sort()
  for at, (_, word, sources) in by_rarity {
    // A wording that hasn't been met yet lacks the rarer words.
    for source in sources { @search_word(edit search, word, source, by_rarity.size - at) }
  }

  search.best
}

fn Inventory.sources_with(self, word: Text, scope: Scope) -> List<Text> {
  scope.sources(from => {
    var rows = @records.all_by(it => it.word).under(word).from((word, from))
    rows.next()?.walk_key().1
  })
}

// Considers the wordings with this word that could be among the best if they shared `most_shared`.
fn Inventory.search_word(self, edit search: Search, word: Text, source: Text, most_shared: Int) {
  var size = 0
  while @next_size(word, source, size) is some(next) {
    size = next
    at_best = words.share(min(most_shared, size), search.words.size, size)
    if at_best < search.least_kept() and size >= most_shared { return }  // Longer ones do worse.

    // They come in the order of their ids, so if one would lose a tie, so would the rest.
    for row in @records.all_with_key(it => it.word, (word, source, size)) {
      id = row.key()
      if search.room <= 0 { return }
      if not search.would_keep(id, at_best) { break }
      if not search.seen.has(id) { search.consider(id, row.value().words) }
    }
  }
}

// Returns the next larger number of words that a record with this word has.
fn Inventory.next_size(self, word: Text, source: Text, size: Int) -> Int? {
  var rows = @records.all_by(it => it.word).under((word, source)).after((word, source, size))
  rows.next()?.walk_key().2
}

// The search for the wordings that are most like these words. `best` has the best first. `seen` has
// the records that were read, and `lowest` the lowest of those ids for each wording.
data Search {
  words: List<Text>,
  scope: Scope,
  room: Int,
  best: List<Match> = [],
  seen: Set<Text> = Set(),
  lowest: Map<Text, Text> = Map(),
}

fn Search.least_kept(self) -> Int { @best.get(max_matches - 1)?.similarity else min_similarity }

fn Search.would_keep(self, id: Str, similarity: Similarity) -> Bool {
  last = @best.get(max_matches - 1) else return similarity >= min_similarity
  similarity > last.similarity or (similarity == last.similarity and id < last.id)
}

// A wording that several catalogs have is met in each, but takes one place and uses its room once.
// This returns the lowest id that it was met with before.
fn Search.meet(edit self, id: Str, other: [Text]) -> Text? {
  if @scope is :within(_) { return none }
  wording = other.join(" ")
  met = @lowest.get(wording)
  if not (met is some(lower) and lower < id) { @lowest[wording] = id }
  met
}

fn Search.consider(edit self, id: Str, other: [Text]) {
  _ = @seen.add(id)
  if @meet(id, other) is some(met) {
    if met < id { return }
    @best.retain(found => found.id != met)
  } else {
    @room -= other.size
  }

  similarity = words.similarity(@words, other)
  if not @would_keep(id, similarity) { return }
  @best.push(Match { id, similarity })
  rank(edit @best)
  @best.truncate(max_matches)
}
