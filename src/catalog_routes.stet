// The routes by which the owner keeps the catalog.
import error
import json { Json }
import server/http { Request, Response, SignedIn }
import server/verbs { Verbs }
import ./accounts { Owner }
import ./catalog { Fabric, Hoop, Name, Prices }
import ./state { database }

// allow(mass-assignment): the owner is meant to set every field of a catalog entry.
pub fn add_routes(edit router: http.Router<Text>) {
  router.read("GET /catalog", show)
  router.write("PUT /hoops/:name", set_hoop)
  router.write("DELETE /hoops/:name", remove_hoop)
  router.write("PUT /fabrics/:name", set_fabric)
  router.write("DELETE /fabrics/:name", remove_fabric)
  router.write("PUT /prices", set_prices)
}

data CatalogView { hoops: Map<Text, Hoop>, fabrics: Map<Text, Fabric>, prices: Prices? }
CatalogView is Json { writes_null = true }

fn show(_: SignedIn<Text>, request: Request) -> CatalogView {
  database.read(request, state => CatalogView {
    hoops: state.hoops.all().to_map(),
    fabrics: state.fabrics.all().to_map(),
    prices: state.prices,
  })
}

fn set_hoop(caller: Owner, request: Request, name: Name, hoop: Hoop) -> Response {
  database.write(request, caller, (state, _) => {
    state.hoops.put(name, hoop)
    http.json_of(200, hoop)
  })
}

fn remove_hoop(caller: Owner, request: Request, name: Name) -> Response {
  database.write(request, caller, (state, _) => {
    if not state.hoops.has(name) { fail error.not_found() }
    state.hoops.remove(name)
    http.empty(204)
  })
}

fn set_fabric(caller: Owner, request: Request, name: Name, fabric: Fabric) -> Response {
  database.write(request, caller, (state, _) => {
    state.fabrics.put(name, fabric)
    http.json_of(200, fabric)
  })
}

fn remove_fabric(caller: Owner, request: Request, name: Name) -> Response {
  database.write(request, caller, (state, _) => {
    if not state.fabrics.has(name) { fail error.not_found() }
    state.fabrics.remove(name)
    http.empty(204)
  })
}

fn set_prices(caller: Owner, request: Request, prices: Prices) -> Response {
  database.write(request, caller, (state, _) => {
    state.prices = prices
    http.json_of(200, prices)
  })
}
