// The routes that submit and show an order's revisions.
import error
import server/http { Created, Reply, Request, Response, SignedIn }
import server/verbs { Verbs }
import ./catalog { Count, Hoop }
import ./design { Layout, Placed }
import ./picture
import ./proposal { Submission, Terms }
import ./state { database, State }
import ./views { RevisionView }

pub fn add_routes(edit router: http.Router<Text>) {
  // There's room for a design of the most moves, with some 30 bytes for each.
  router.with(http.Options { max_body: 16 << 20 }, group => {
    group.write("POST /orders/:id/revisions", submit)
  })

  router.read("GET /orders/:id/revisions/:number", show)
  router.read("GET /orders/:id/revisions/:number/design", show_design)
  router.read("GET /orders/:id/revisions/:number/picture", show_picture)
}

// `hoop` is for a design that has no `place` lines.
data Choices { fabric: Text, hoop: Text?, garments: Count }
Choices is http.Query { null_is_none = false }

fn submit(
  caller: SignedIn<Text>,
  request: Request,
  id: Str,
  choices: Choices,
  body: http.Body,
) -> Response {
  // Measuring takes a while, so it's done before the change, and only for a designer.
  database.read(request, state => state.viewer(caller).permit(:design))
  measuring = Measuring.done(measure(request, choices, body)) catch e { Measuring.refused(e) }

  database.write(request, caller, (state, tx) => {
    match measuring {
      // It's refused in here, so that a retry of one that was saved gets the first reply instead.
      :refused(e) => fail e
      :done(measured) => {
        // The owner may have changed the catalog in the meantime.
        terms = look_up_terms(state, choices)
        submitted = measured.under(look_up_hoops(state, measured.designs), terms)
        revision = state.add_revision(tx, id, submitted)
        seen = state.revision_seen_by(state.writer(tx), id, revision.number)
        Created(views.of_revision(seen)).respond()
      }
    }
  })
}

type Measuring = done(Frozen<Submission>) | refused(error.Error)

fn measure(request: Request, choices: Choices, body: http.Body) -> Frozen<Submission> {
  terms = database.read(request, state => look_up_terms(state, choices))
  designs = request.compute(() => Frozen.of(read_designs(body.bytes, choices.hoop)))
  hoops = database.read(request, state => look_up_hoops(state, designs))
  request.compute(() => Frozen.of(Submission(designs, hoops, terms)))
}

fn look_up_terms(state: State, choices: Choices) -> Terms {
  claim if succeeds {
    result.fabric_name == choices.fabric
      and result.fabric == state.fabrics.row(choices.fabric)
      and result.prices == state.prices
      and result.garments == choices.garments
  }

  fabric = error.check_field("fabric", state.fabrics.get(choices.fabric), "isn't in the catalog")

  // A mistake in the address is reported before any in the design.
  if choices.hoop is some(name) { _ = look_up_hoop(state, name) }
  Terms {
    fabric_name: choices.fabric,
    fabric,
    prices: state.prices else fail error.conflict("the owner hasn't set prices", code: "no_prices"),
    garments: choices.garments,
  }
}

fn look_up_hoops(state: State, designs: [Placed]) -> List<Hoop> {
  claim if succeeds {
    result.size == designs.size
      and every at, placed in designs { result[at] == state.hoops.row(placed.hoop_name) }
  }

  designs.map(placed => look_up_hoop(state, placed.hoop_name))
}

fn look_up_hoop(state: State, name: Str) -> Hoop {
  error.check_field("hoop", state.hoops.get(name), "isn't in the catalog")
}

fn read_designs(body: [u8], chosen_hoop: Text?) -> List<Placed> {
  text = body.utf8() else fail error.bad_request("a design is UTF-8 text", code: "bad_design")
  layout = design.parse(text) catch e {
    fail error.bad_request("line {e.line}: {e.mistake.words}", code: "bad_design")
  }

  match take layout {
    :plain(only) => {
      hoop_name = error.check_field("hoop", chosen_hoop, "it is needed")
      [Placed { name: design.main_name, hoop_name, design: only }]
    }
    :placed(designs) => {
      if chosen_hoop is none { return designs }
      fail error.with_field(error.bad_request("each `place` line names its own"), "hoop")
    }
  }
}

fn show(caller: SignedIn<Text>, request: Request, id: Str, number: Int) -> RevisionView {
  database.read(
    request,
    state => views.of_revision(state.revision_seen_by(state.viewer(caller), id, number)),
  )
}

data Wanted { placement: Text? }
Wanted is http.Query { null_is_none = false }

fn show_design(
  caller: SignedIn<Text>,
  request: Request,
  id: Str,
  number: Int,
  wanted: Wanted,
) -> Response {
  text = database.read(request, state => {
    layout_of(state.designs(state.viewer(caller), id, number), wanted).to_text()
  })

  http.text(200, text)
}

fn show_picture(
  caller: SignedIn<Text>,
  request: Request,
  id: Str,
  number: Int,
  wanted: Wanted,
) -> Response {
  svg = database.read(request, state => {
    picture.svg(layout_of(state.designs(state.viewer(caller), id, number), wanted))
  })

  http.bytes(200, "image/svg+xml", svg.into_bytes())
}

// A placement that's asked for, or a lone `main`, is given without its name.
fn layout_of(take designs: List<Placed>, wanted: Wanted) -> Layout {
  if wanted.placement is some(name) {
    at = error.found(designs.find_where(placed => placed.name == name))
    return :plain(designs.remove(at).design)
  }

  if designs is [only] and only.name == design.main_name { return :plain(only.design) }
  :placed(designs)
}
