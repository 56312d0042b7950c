// The catalogs that records come from.
import error
import json { Json }
import server/http { Request, Response, SignedIn }
import server/verbs { Verbs }
import ./access { Admin }
import ./inventory { CatalogName, Inventory }
import ./state { database }

pub fn add_routes(edit router: http.Router<Text>) {
  router.write("POST /catalogs", add)
  router.read("GET /catalogs", list)
}

pub fn no_catalog() -> error.Error {
  error.new(404, "no catalog has this name", code: "no_catalog")
}

data CatalogView is Json { name: Text, clean: Bool, records: Int }

fn view(inventory: Inventory, name: Str) -> CatalogView {
  catalog = inventory.catalogs.get(name) else panic("a catalog is never removed")
  CatalogView {
    name,
    clean: catalog.is_clean,
    records: inventory.records.count_by(it => it.catalog, name),
  }
}

data NewCatalog is Json { name: CatalogName, clean: Bool }

fn add(admin: Admin, request: Request, new: NewCatalog) -> Response {
  database.write(request, admin, (state, _) => {
    if not state.inventory.add_catalog(new.name, new.clean) {
      fail error.conflict("a catalog has this name", code: "name_taken")
    }

    http.json_of(201, view(state.inventory, new.name))
  })
}

data Catalogs is Json { catalogs: List<CatalogView> }

fn list(_: SignedIn<Text>, request: Request) -> Catalogs {
  database.read(request, state => Catalogs {
    catalogs: state.inventory.catalogs.all().keys().map(name => view(state.inventory, name)),
  })
}
