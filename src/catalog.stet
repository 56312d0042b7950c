// The uploaded records.
import unicode
import server/store

pub type RecordId = Text where 1 <= it.size <= 100

pub type RecordText = Text
  where it.size <= 1_000 and not unicode.trim(it).is_empty(),
    "must have 1 to 1000 bytes, and not be blank"

pub data Record { text: RecordText }

pub type Catalog { pub readonly records: store.Table<Text, Record> = store.Table() }
pub Catalog is store.Tables { may edit }

pub fn Catalog.new() -> Catalog { Catalog {} }

pub type Addition = added | unchanged | id_taken

// A record never changes, since reviewers' answers are about its text.
pub fn Catalog.add(edit self, id: RecordId, text: RecordText) -> Addition {
  if @records.get(id) is some(record) {
    return if record.text == text { :unchanged } else { :id_taken }
  }

  @records.insert(id, Record { text })
  :added
}
