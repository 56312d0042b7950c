// The uploaded records, and the search for those that are alike.
import unicode
import server/store
import ./words { Similarity }

// A record is paired with this many of the earlier ones at most, so that a thousand copies of one
// product don't make half a million pairs.
const max_matches = 10
const min_similarity = 300

// The search for one record's matches looks at no more entries of the word index than this.
const max_compared = 1_000

pub type RecordId = Text where 1 <= it.size <= 100

pub type RecordText = Text
  where it.size <= 1_000 and not unicode.trim(it).is_empty(),
    "must have 1 to 1000 bytes, and not be blank"

// `waiting_since` is none once the record has been compared with the earlier ones.
pub data Record { text: RecordText, words: List<Text>, waiting_since: Moment? }

// A record can only be found by its words once it has been compared, so each pair is found once.
pub data RecordIndexes { waiting: store.Due, word: store.Index<Text>, wording: store.Index<Text> }

pub RecordIndexes is store.Indexes<Text, Record> {
  fn add_keys(edit self, _id: Text, record: Record) {
    @waiting.add(record.waiting_since)
    if record.waiting_since is none {
      for word in record.words { @word.add(word) }
      @wording.add(record.wording())
    }
  }
}

fn Record.wording(self) -> Text { @words.join(" ") }

pub type Catalog {
  pub readonly records: store.Table<Text, Record, store.InMemory, RecordIndexes> = store.Table(),
}

pub Catalog is store.Tables { may edit }

pub fn Catalog.new() -> Catalog { Catalog {} }

pub type Addition = added | unchanged | id_taken

// A record never changes, since reviewers' answers are about its text.
pub fn Catalog.add(edit self, id: RecordId, text: RecordText, now: Moment) -> Addition {
  if @records.get(id) is some(record) {
    return if record.text == text { :unchanged } else { :id_taken }
  }

  @records.insert(id, Record { text, words: words.of(text), waiting_since: now })
  :added
}

pub fn Catalog.record(self, id: Str) -> Record {
  @records.get(id) else panic("a record is never removed")
}

pub data Match { id: Text, similarity: Similarity }

// Ends a record's wait, and returns the earlier records that are most like it, best first.
pub fn Catalog.compare(edit self, id: Str) -> List<Match> {
  record = @record(id)
  var matches = List<Match>()
  for other in @candidates(record) {
    similarity = words.similarity(record.words, @record(other).words)
    if similarity >= min_similarity { matches.push(Match { id: other, similarity }) }
  }

  matches.sort_by(found => (-found.similarity, found.id[..]))
  matches.truncate(max_matches)
  _ = @records.update(id, compared => { compared.waiting_since = none })
  matches
}

// Returns the records that have just the same words, and those that share the rarest ones.
fn Catalog.candidates(self, record: Record) -> Set<Text> {
  var found =
    Set.of(@records.all_with_key(it => it.wording, record.wording()).limit(max_matches).keys())
  var by_rarity = record.words.map(word => (@records.count_by(it => it.word, word), word))
  by_rarity.sort()

  // A match has at least `needed` of these words, so it can't have only the commonest `needed - 1`.
  needed = (record.words.size * min_similarity).ceil_div(1_000)
  var room = max_compared
  for (_, word) in by_rarity.first_items(record.words.size + 1 - needed) {
    ids = @records.all_with_key(it => it.word, word).limit(room).keys()
    room -= ids.size
    found.extend(ids)
  }

  found
}
