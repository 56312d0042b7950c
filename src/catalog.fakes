// Replaces or removes a record as no route does, so that a test can break the store's rules.
pub fn forge_record(edit catalog: Catalog, id: Str, record: Record?) {
  if record is some(forged) { catalog.records.put(id, forged) } else { catalog.records.remove(id) }
}
