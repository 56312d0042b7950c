// The catalogs that records come from.
import error
import json { Json }
import server/http { Request, Response, SignedIn }
import server/verbs { Verbs }
import ./access { Admin }
import ./errors { no_catalog, no_record }
import ./inventory { CatalogName, Inventory }
import ./pair { Pair }
import ./state { database }

pub fn add_routes(edit router: http.Router<Text>) {
  router.write("POST /catalogs", add)
  router.read("GET /catalogs", list)

  // Making a catalog clean, or moving records into a clean one, looks through every group.
  router.with(http.Options { cpu: 10s }, group => group.write("PATCH /catalogs/:name", change))

  // The largest move's rows alone take more than the usual memory limit.
  router.with(http.Options { max_body: 16 << 20, cpu: 10s, memory: 512 << 20 }, group => {
    group.write("POST /catalogs/:name/records", move_records)
  })
}

data CatalogView is Json { name: Text, clean: Bool, records: Int }

fn view(inventory: Inventory, name: Str) -> CatalogView {
  catalog = inventory.catalogs.get(name) else panic("a catalog is never removed")
  CatalogView {
    name,
    clean: catalog.is_clean,
    records: inventory.records.count_by(it => it.catalog, name),
  }
}

data NewCatalog is Json { name: CatalogName, clean: Bool }

fn add(admin: Admin, request: Request, new: NewCatalog) -> Response {
  database.write(request, admin, (state, _) => {
    if not state.add_catalog(new.name, new.clean) {
      fail error.conflict("a catalog has this name", code: "name_taken")
    }

    http.json_of(201, view(state.inventory, new.name))
  })
}

data Catalogs is Json { catalogs: List<CatalogView> }

fn list(_: SignedIn<Text>, request: Request) -> Catalogs {
  database.read(request, state => Catalogs {
    catalogs: state.inventory.catalogs.all().keys().map(name => view(state.inventory, name)),
  })
}

data CatalogChange is Json { clean: Bool }

data ListedTwice is Json { a: Text, b: Text }

fn not_clean(message: Str, pair: Pair) -> Response {
  errors.conflict_with("not_clean", message, ListedTwice { a: pair.a, b: pair.b })
}

fn change(admin: Admin, request: Request, name: Str, wanted: CatalogChange) -> Response {
  database.write(request, admin, (state, tx) => match state.set_clean(name, wanted.clean, tx.now) {
    :done => http.json_of(200, view(state.inventory, name))
    :missing => fail no_catalog()
    :not_clean(pair) => not_clean("a group holds two records of this catalog", pair)
  })
}

type Ids = List<Text> where it.size <= 10_000, "must have at most 10000 ids"
data WantedMove is Json { ids: Ids }
data Moved is Json { moved: Int, unchanged: Int }

fn move_records(admin: Admin, request: Request, name: Str, wanted: WantedMove) -> Response {
  database.write(request, admin, (state, tx) => match state.move_records(wanted.ids, name, tx.now) {
    :done(moved) => http.json_of(200, Moved { moved, unchanged: wanted.ids.size - moved })
    :no_catalog => fail no_catalog()
    :no_record(at) => fail error.with_field(no_record(), "ids[{at}]")
    :not_clean(pair) => not_clean("a group would hold two records of this clean catalog", pair)
  })
}
