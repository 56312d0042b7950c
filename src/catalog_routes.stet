// The catalogs that records come from.
import error
import json { Json }
import server/http { Request, Response, SignedIn }
import server/verbs { Verbs }
import ./access { Admin }
import ./inventory { CatalogName, Inventory }
import ./state { database }

pub fn add_routes(edit router: http.Router<Text>) {
  router.write("POST /catalogs", add)
  router.read("GET /catalogs", list)

  // Making a catalog clean looks through every group.
  router.with(http.Options { cpu: 10s }, group => group.write("PATCH /catalogs/:name", change))
}

pub fn no_catalog() -> error.Error {
  error.new(404, "no catalog has this name", code: "no_catalog")
}

data CatalogView is Json { name: Text, clean: Bool, records: Int }

fn view(inventory: Inventory, name: Str) -> CatalogView {
  catalog = inventory.catalogs.get(name) else panic("a catalog is never removed")
  CatalogView {
    name,
    clean: catalog.is_clean,
    records: inventory.records.count_by(it => it.catalog, name),
  }
}

data NewCatalog is Json { name: CatalogName, clean: Bool }

fn add(admin: Admin, request: Request, new: NewCatalog) -> Response {
  database.write(request, admin, (state, _) => {
    if not state.add_catalog(new.name, new.clean) {
      fail error.conflict("a catalog has this name", code: "name_taken")
    }

    http.json_of(201, view(state.inventory, new.name))
  })
}

data Catalogs is Json { catalogs: List<CatalogView> }

fn list(_: SignedIn<Text>, request: Request) -> Catalogs {
  database.read(request, state => Catalogs {
    catalogs: state.inventory.catalogs.all().keys().map(name => view(state.inventory, name)),
  })
}

data CatalogChange is Json { clean: Bool }

// It's an error like the others, with two more fields.
data NotClean is Json { error: Text, message: Text, a: Text, b: Text }

fn change(admin: Admin, request: Request, name: Str, wanted: CatalogChange) -> Response {
  database.write(request, admin, (state, tx) => match state.set_clean(name, wanted.clean, tx.now) {
    :done => http.json_of(200, view(state.inventory, name))
    :missing => fail no_catalog()
    :not_clean(pair) => http.json(409, json.encode(NotClean {
      error: "not_clean",
      message: "a group holds two records of this catalog",
      a: pair.a,
      b: pair.b,
    }))
  })
}
