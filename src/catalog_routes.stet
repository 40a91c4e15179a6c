// The routes by which the owner keeps the catalog.
import server/http { Request, Response }
import server/verbs { Verbs }
import ./accounts { Owner }
import ./catalog { Hoop, Name }
import ./state { database }

// allow(mass-assignment): the owner is meant to set every field of a catalog entry.
pub fn add_routes(edit router: http.Router<Text>) { router.write("PUT /hoops/:name", set_hoop) }

fn set_hoop(caller: Owner, request: Request, name: Name, hoop: Hoop) -> Response {
  database.write(request, caller, (state, _) => {
    state.hoops.put(name, hoop)
    http.json_of(200, hoop)
  })
}
