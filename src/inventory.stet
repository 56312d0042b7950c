// The uploaded records and their catalogs.
import server/store
import ./pair { Pair }
import ./record { Record, RecordId, RecordText }

part inventory/filing

pub type CatalogName = Text
  where 1 <= it.size <= 40 and it.bytes.all(byte => byte is 'a'..='z' | '0'..='9' | '-'),
    "must have 1 to 40 of a-z, 0-9 and -"

// A clean catalog lists no product twice.
pub data Catalog { is_clean: Bool }

pub type Inventory {
  pub readonly records: store.Table<Text, Record, store.InMemory, RecordIndexes> = store.Table(),
  pub readonly catalogs: store.Table<Text, Catalog> = store.Table(),
}

pub Inventory is store.Tables { may edit }

pub fn Inventory.new() -> Inventory { Inventory {} }

// The claims' terms. They read only the stored rows, and use none of the code's indexes or helpers.

// The record is from this catalog, which is clean.
pub spec fn Inventory.is_in_clean(self, record: Text, name: Text) -> Bool {
  @records.row(record)?.catalog == name and @catalogs.row(name)?.is_clean == true
}

// They're two records of one clean catalog.
pub spec fn Inventory.keeps_apart(self, x: Text, y: Text) -> Bool {
  x != y and any name: Text { @is_in_clean(x, name) and @is_in_clean(y, name) }
}

// Each record's catalog is one that has been added.
pub spec fn Inventory.has_every_catalog(self) -> Bool {
  every id: Text {
    if @records.row(id)?.catalog is some(name) { @catalogs.row(name) is not none }
  }
}

pub spec fn Inventory.has_both(self, pair: Pair) -> Bool {
  @records.row(pair.a) is not none and @records.row(pair.b) is not none
}

// Each record of `before` is still here with its catalog, and each catalog is as it was.
pub spec fn Inventory.extends(self, before: Inventory) -> Bool {
  (every id: Text {
    if before.records.row(id) is some(was) {
      @records.row(id) is some(now) and now.catalog == was.catalog
    }
  })
    and every name: Text {
      if before.catalogs.row(name) is some(was) { @catalogs.row(name) == was }
    }
}

// The records with these ids are in this catalog, and the others are where they were in `before`.
// Every record's text is as it was, and so is every catalog. Those that have changed their catalog
// wait for a search, and so do those that were waiting, but no others.
pub spec fn Inventory.has_moved(self, before: Inventory, ids: [Text], name: Text) -> Bool {
  identical(@catalogs, before.catalogs) and every id: Text {
    if before.records.row(id) is some(was) {
      @records.row(id) is some(now)
        and now.text == was.text
        and if ids.has(id) { now.catalog == name } else { now.catalog == was.catalog }
        and (now.waiting_since is none)
          == (was.waiting_since is none and now.catalog == was.catalog)
    } else {
      @records.row(id) is none
    }
  }
}

// Without any, nothing needs to be looked up for each record of a large group.
pub fn Inventory.has_catalogs(self) -> Bool {
  claim result or every name: Text { @catalogs.row(name) is none }

  @catalogs.size() > 0
}

pub data Listing { record: Text, catalog: Text }

// Returns those of these records that are from a clean catalog.
pub fn Inventory.clean_listings(self, records: Set<Text>) -> List<Listing> {
  claim every listing: Listing {
    result.has(listing)
      == (records.has(listing.record) and @is_in_clean(listing.record, listing.catalog))
  }

  if not @has_catalogs() { return [] }
  records.keys().filter_map(record => {
    catalog = try try @records.read(record, row => row.catalog)
    if @catalogs.get(catalog)?.is_clean == true { Listing { record, catalog } } else { none }
  })
}

// Returns the clean catalogs that any of these records is from.
pub fn Inventory.clean_catalogs_of(self, records: Set<Text>) -> Set<Text> {
  claim every name: Text {
    result.has(name) == any record: Text { records.has(record) and @is_in_clean(record, name) }
  }

  Set.of(@clean_listings(records).map(listing => listing.catalog))
}

// Returns false if the name is taken.
pub fn Inventory.add_catalog(edit self, name: CatalogName, is_clean: Bool) -> Bool {
  if @catalogs.has(name) { return false }
  @catalogs.insert(name, Catalog { is_clean })
  true
}

// Call this through `State.set_clean`, which checks the groups and has the queue catch up.
pub fn Inventory.set_clean(edit self, name: Str, is_clean: Bool) {
  @catalogs.put(name, Catalog { is_clean })
}

pub fn Inventory.is_from(self, record: Text, name: Str) -> Bool {
  claim result == (@records.row(record)?.catalog == name)

  @records.read(record, row => row.catalog == name) == true
}

pub fn Inventory.is_from_any(self, record: Text, names: Set<Text>) -> Bool {
  claim result == (@records.row(record)?.catalog is some(name) and names.has(name))

  @records.read(record, row => row.catalog is some(name) and names.has(name)) == true
}

pub type Addition = added | unchanged | other_text | other_catalog

// A record's text never changes, since reviewers' answers are about it.
pub fn Inventory.add(
  edit self,
  id: RecordId,
  text: RecordText,
  now: Moment,
  catalog: Text? = none,
) -> Addition {
  if @records.get(id) is some(record) {
    if record.text != text { return :other_text }
    return if record.catalog == catalog { :unchanged } else { :other_catalog }
  }

  @records.insert(id, Record(text, catalog, now))
  :added
}

// Returns how many records changed their catalog. Call this through `State.move_records`, which
// checks the groups and has the queue catch up.
pub fn Inventory.move_all(edit self, ids: [Text], name: Str, now: Moment) -> Int {
  claim @has_moved(old self, ids, name)
  claim if result == 0 { identical(self, old self) }

  var count = 0
  for id in ids {
    var record = @record(id)
    if record.catalog == name { continue }
    record.move_to(name, now)
    @records.put(id, record)
    count += 1
  }

  count
}

// Call this if the job's step for this record ends before its search.
pub fn Inventory.keep_turn(edit self, id: Str) {
  _ = @records.update(id, record => record.keep_turn())
}

pub fn Inventory.record(self, id: Str) -> Record {
  @records.get(id) else panic("a record is never removed")
}
