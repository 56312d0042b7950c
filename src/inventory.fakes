// Replaces or removes a record as no route does, so that a test can break the store's rules.
pub fn forge_record(edit inventory: Inventory, id: Str, record: Record?) {
  if record is some(forged) {
    inventory.records.put(id, forged)
  } else {
    inventory.records.remove(id)
  }
}

pub fn remove_catalog(edit inventory: Inventory, name: Str) { inventory.catalogs.remove(name) }
