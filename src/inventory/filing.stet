// Filing puts a record in the indexes where a search finds it.
part of inventory

// A new record can't be found by its words, so a search only finds earlier ones. The key of `word`
// is a word, the record's source, and how many words it has. It leaves out copies, so they cost a
// search nothing. The key of `wording` has the source too.
pub data RecordIndexes {
  waiting: store.Due,
  catalog: store.Index<Text>,
  misfiled: store.Index<Text>,
  word: store.Index<(Text, Text, Int)>,
  wording: store.Index<(Text, Text)>,
}

pub RecordIndexes is store.Indexes<Text, Record> {
  fn add_keys(edit self, _id: Text, record: Record) {
    @waiting.add(record.waiting_since)
    if record.catalog is some(name) { @catalog.add(name) }
    match record.stage() {
      :new => return
      :moved => @misfiled.add(record.source())
      :paired | :refiled => {}
    }

    @wording.add((record.wording(), record.source()))
    if not record.is_copy {
      for word in record.words { @word.add((word, record.source(), record.words.size)) }
    }
  }
}

// A search looks at the records of one source, or at all the others.
pub type Scope = within(Text) | outside(Text)

// Returns the sources to look at. `first_from` finds the first one, from a name on, that has any of
// the wanted records. So the catalogs that have none cost nothing.
pub fn Scope.sources(self, first_from: fn(Text) -> Text?) -> List<Text> {
  match self {
    :within(own) => [own]
    :outside(own) => {
      var sources = List<Text>(), from = ""
      while first_from(from) is some(source) {
        if source != own { sources.push(source) }
        from = "{source} "  // A space sorts before all that a name may have.
      }

      sources
    }
  }
}

// Returns the lowest ids of the filed records that have exactly this one's words.
pub fn Inventory.worded_like(
  self,
  record: Record,
  scope: Scope,
  most: Int,
  except: Str,
) -> List<Text> {
  wording = record.wording()
  sources = scope.sources(from => {
    var rows = @records.all_by(it => it.wording).under(wording).from((wording, from))
    rows.next()?.walk_key().1
  })

  var ids = sources.flat_map(source => {
    @records.all_with_key(it => it.wording, (wording, source)).limit(most + 1).keys()
  })

  ids.retain(id => id != except)
  ids.sort()
  ids.truncate(most)
  ids
}

// Stores the record where a search finds it, as a copy or as the one that stands for its copies.
fn Inventory.file(edit self, id: Str, new: Record) {
  lowest = @worded_like(new, :within(new.source()), 1, except: id)
  is_copy = lowest.any(earlier => earlier < id)
  if not is_copy { @mark_copies(lowest) }
  @records.put(id, Record { ..new, is_copy })
}

pub fn Inventory.mark_copies(edit self, ids: [Text]) {
  for id in ids {
    _ = @records.update(id, record => { record.is_copy = true })
  }
}

// Call this once the record has been searched for. Other searches then find it.
pub fn Inventory.end_wait(edit self, id: Str) {
  claim @extends(old self) and (old self).extends(self)
  claim every other: Text {
    other == id or @records.row(other)?.waiting_since == (old @records).row(other)?.waiting_since
  }

  @file(id, @record(id).as_paired())
}

// Every record has the text and catalog that it had in `before`, and waits if it did there. Every
// catalog is as it was.
pub spec fn Inventory.differs_only_in_filing(self, before: Inventory) -> Bool {
  identical(@catalogs, before.catalogs) and every id: Text {
    if before.records.row(id) is some(was) {
      @records.row(id) is some(now)
        and now.text == was.text
        and now.catalog == was.catalog
        and (now.waiting_since is none) == (was.waiting_since is none)
    } else {
      @records.row(id) is none
    }
  }
}

pub fn Inventory.has_misfiled(self) -> Bool { @records.all_by(it => it.misfiled).count() > 0 }

// Lets a search find the next `count` moved records in their new catalogs.
pub fn Inventory.refile_next(edit self, count: Int) {
  claim @differs_only_in_filing(old self)

  for id in @records.all_by(it => it.misfiled).limit(count).keys() { @refile(id) }
}

fn Inventory.refile(edit self, id: Str) {
  claim @differs_only_in_filing(old self)

  was = @record(id)
  @file(id, was.as_refiled())
  if was.is_copy { return }

  // It stood for its copies in the old catalog, and now the lowest of those does.
  for next in @worded_like(was, :within(was.source()), 1, except: id) {
    _ = @records.update(next, record => { record.is_copy = false })
  }
}
