// The forms in which earlier releases saved a record. The store upgrades them as it opens the data.
part of record

// `words` is saved, so raise the version whenever `words.of` changes.
pub Record is store.Row {
  version = 3

  // Other words make other copies, so a start marks those again.
  fn upgrade(take old: RecordV2) -> Record {
    _ = (old.words, old.is_copy)
    Record {
      text: old.text,
      words: words.of(old.text),
      waiting_since: old.waiting_since,
      catalog: old.catalog,
      filed_under: old.filed_under,
    }
  }
}

data RecordV2 {
  text: RecordText,
  words: List<Text>,
  waiting_since: Moment?,
  is_copy: Bool = false,
  catalog: Text? = none,
  filed_under: Text? = none,
}

pub RecordV2 is store.Row {
  version = 2

  // The next upgrade works the words out again.
  fn upgrade(take old: RecordV1) -> RecordV2 {
    RecordV2 { text: old.text, words: old.words, waiting_since: old.waiting_since }
  }
}

data RecordV1 { text: RecordText, words: List<Text>, waiting_since: Moment? }
pub RecordV1 is store.Row
