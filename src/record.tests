test "a record goes through its stages, and is found in its new catalog once it's refiled" {
  var record = Record("Red kettle", none, Moment.epoch())
  record.move_to("north", Moment.epoch() + 1s)
  expect record.stage() is :new and record.waiting_since == Moment.epoch()

  record = record.as_paired()
  expect record.stage() is :paired and record.source() == "north"
  record.move_to("south", Moment.epoch() + 2s)
  expect record.stage() is :moved and record.source() == "north"
  record = record.as_refiled()
  expect record.stage() is :refiled and record.source() == "south"
  expect record.waiting_since == Moment.epoch() + 2s
}

test "a record that's moved back before it's refiled still waits, but needs no refiling" {
  var record = Record("Red kettle", "north", Moment.epoch()).as_paired()
  for name in ["south", "north"] { record.move_to(name, Moment.epoch()) }
  expect record.stage() is :refiled and record.source() == "north"
}

// Returns a paired record as it's upgraded from the release before words were joined, which gave it
// these words.
pub fn from_version_2(text: RecordText, old_words: List<Text>, is_copy: Bool) -> Record {
  Record.upgrade(RecordV2 { text, words: old_words, waiting_since: none, is_copy })
}
