test "a record that an earlier release saved gets today's words" {
  saved = RecordV1 { text: "Acme™ kettle", words: ["acmetm", "kettle"], waiting_since: none }
  expect Record.upgrade(RecordV2.upgrade(saved))
    == Record { text: "Acme™ kettle", words: ["acme", "kettle"], waiting_since: none }
}

test "an upgrade keeps a record's catalog, and its place in an unfinished move" {
  (text, since) = ("A-1", Moment.epoch())
  saved = RecordV2 { text, words: ["1", "a"], waiting_since: since, catalog: "n", filed_under: "" }
  expect Record.upgrade(saved)
    == Record { text, words: ["1", "a", "a1"], waiting_since: since, catalog: "n", filed_under: "" }
}
