// Takes the largest designs through the built server, on real sockets and files. This starts in an
// empty folder, with the program's path in PROGRAM, a free port in PORT, and its address in URL.
import exec
import json
import settings
import tasks
import web

const most_stitches = 499_999  // With its thread, a design then has the most commands.

// Starts the server, and waits until it says that it's ready.
fn start() -> exec.Child {
  program = settings.program("PROGRAM") else panic("PROGRAM isn't set")
  options = exec.Start {
    output: :pipe,
    error: :inherit,
    settings: [
      exec.EnvVar { name: "OWNER_NAME", value: "olga" },
      exec.EnvVar { name: "OWNER_PASSWORD", value: "a long password" },
    ],
    overrides: exec.any_environment(),
  }

  :started(server) = exec.start(program, options) else panic("the server didn't start")
  if Exec.stream(server, :output)?.next() is none { panic("the server didn't start") }
  server
}

// `path` is /join or /login.
fn sign_in(path: Url, name: Str) -> web.Client {
  url = settings.url("URL") else panic("URL isn't set")
  var client = web.Client { site: web.site(url), timeout: 60s }
  login = json.object().put("name", name).put("password", "a long password").finish()
  client.auth = web.bearer_from_secret(send(client, "POST", path, login).at("token").text(), url)
  client
}

// This fails unless the status is a 2xx.
fn send(client: web.Client, method: Str, path: Url, body: Str) -> json.Doc {
  json.parse(
    client.request(path, web.Request { method, body: :bytes("application/json", body) }).body
  )
}

fn submit(designer: web.Client, id: Str, design: Str) -> json.Doc {
  path: Url = "/orders/{id}/revisions?fabric=canvas&hoop=huge&garments=40"
  json.parse(designer.post(path, :bytes("text/plain", design)).body)
}

// Rows of 1,000 stitches, which go back and forth.
fn field_of_stitches(pitch_mm: Int, stitches: Int = most_stitches) -> Text {
  var text = "thread #1f3a93\n"
  for i in 0..stitches {
    row = i / 1_000
    column = if row % 2 == 0 { i % 1_000 } else { 999 - i % 1_000 }
    text.add("stitch {(column - 500) * pitch_mm}.0 {(row - 250) * pitch_mm}.0\n")
  }

  text
}

// Every stitch is too long, and every hole is used twice, so this has the most to report.
fn worst_design() -> Text {
  var text = "thread #1f3a93\n"
  for i in 0..most_stitches {
    hole = i % 250_000 * 7_919 % 250_000
    text.add("stitch {hole % 500 * 4 - 1_000} {hole / 500 * 4 - 1_000}\n")
  }

  text
}

fn check(holds: Bool, what: Literal) {
  if not holds { panic("expected that {what}") }
}

// The owner keeps raising the rates while a large design is measured, and submits a small one at
// each. Measuring takes no time in a scene, so only a real server has this race.
fn race_with_rising_rates(olga: web.Client) {
  id = send(olga, "POST", "/orders", `{"customer":"ann","title":"Flags"}`).at("id").text()
  (large, rises) = (worst_design(), 40)
  _ = tasks.map_index(2, task => {
    if task == 0 { _ = submit(olga, id, large) } else { raise_rates(olga, id, rises) }
  })

  rates = List.filled_by(rises + 1, i => {
    revision = json.parse(olga.get("/orders/{id}/revisions/{i + 1}").body)
    revision.at("rates").at("per_order").float()
  })

  check(rates.is_sorted(), "no revision has older rates than the one before it")
}

fn raise_rates(olga: web.Client, id: Str, rises: Int) {
  for rise in 0..rises {
    prices = json.object()
      .put("per_order", 30 + rise)
      .put("per_garment", 2)
      .put("per_thousand_stitches", 1)
    _ = send(olga, "PUT", "/prices", prices.finish())
    _ = submit(olga, id, "thread #1f3a93\nstitch 0 0\n")
  }
}

// Each has that many commands, and ends in a stitch of its own, so that no two share their moves.
fn placements(count: Int, commands: Int) -> Text {
  field = field_of_stitches(2, commands - 3)
  List.filled_by(count, i => "place p{i} huge\n{field}trim\nstitch {i}.0 900.0\n").join("")
}

fn decide_trial(olga: web.Client, id: Str, number: Int, name: Str, is_approved: Bool) -> json.Doc {
  verdict = json.object().put("approved", is_approved).put("placement", name).finish()
  send(olga, "POST", "/orders/{id}/revisions/{number}/trial", verdict)
}

fn sew_the_largest_placements(olga: web.Client, ann: web.Client, count: Int) {
  id = send(olga, "POST", "/orders", `{"customer":"olga","title":"Coats"}`).at("id").text()
  path: Url = "/orders/{id}/revisions?fabric=canvas&garments=40"
  commands = 500_000 / count
  too_many = web.Request {
    method: "POST",
    body: :bytes("text/plain", placements(count, commands + 1)),
  }

  check(olga.send(path, too_many).status() == 400, "the limit on commands covers all placements")

  design = placements(count, commands)
  padded = "\n".repeat((16 << 20) - design.size) + design
  revision = json.parse(olga.post(path, :bytes("text/plain", padded)).body)
  check(revision.at("number").int() == 1, "the refused one left no revision")

  // It was opened for the wrong account, so Ann sees it only from here on.
  _ = send(olga, "PUT", "/orders/{id}/customer", `{"customer":"ann"}`)
  check(ann.get("/orders/{id}/revisions/1/design").body == design.bytes, "each design is intact")
  lines = ann.get("/orders/{id}/revisions/1/picture").body.count(byte => byte == 'L')
  check(lines == 2 * count * (commands - 4), "each is drawn")

  _ = send(ann, "POST", "/orders/{id}/revisions/1/approval", `{"approved":true}`)
  for i in 0..count { _ = decide_trial(olga, id, 1, "p{i}", true) }

  // The second revision keeps every trial, and one of them is then taken back at the first.
  _ = olga.post(path, :bytes("text/plain", design))
  rejected = decide_trial(olga, id, 1, "p1", false)
  check(rejected.at("number").int() == 2, "a late rejection is of the latest revision")
  check(rejected.at("trial").at("status").text() == "rejected", "it stops that revision")
  _ = olga.post(path, :bytes("text/plain", design))
  _ = decide_trial(olga, id, 3, "p1", true)

  released = send(olga, "POST", "/orders/{id}/revisions/3/production", "")
  check(released.at("production").at("stitches").int() == count * (commands - 2), "all are sewn")
}

fn main() {
  var server = start()
  (olga, ann) = (sign_in("/login", "olga"), sign_in("/join", "ann"))
  _ = send(olga, "PUT", "/staff/olga", `{"designer":true,"operator":true}`)
  _ = send(olga, "PUT", "/hoops/huge", `{"width_mm":2000,"height_mm":2000}`)
  _ = send(olga, "PUT", "/prices", `{"per_order":25,"per_garment":2,"per_thousand_stitches":1.25}`)
  canvas = json.object()
    .put("max_design_mm", 2_000)
    .put("max_stitch_mm", 3)
    .put("max_stitches_per_patch", 1)
    .put("max_sewing_minutes", 1_000)
    .put("stitches_per_minute", 800)
  _ = send(olga, "PUT", "/fabrics/canvas", canvas.finish())
  id = send(olga, "POST", "/orders", `{"customer":"ann","title":"Banners"}`).at("id").text()

  checks = submit(olga, id, worst_design())
  check(
    checks.at("checks").at("long_stitches").at("count").int() == 499_998,
    "every stitch is long",
  )
  check(
    checks.at("checks").at("crowded_patches").at("count").int() == 249_999,
    "each pair is crowded",
  )

  // Blank lines fill the body to its limit.
  design = field_of_stitches(2)
  _ = submit(olga, id, "\n".repeat((16 << 20) - design.size) + design)
  check(
    ann.get("/orders/{id}/revisions/2/picture").body.count(byte => byte == 'L') == 2 * 499_998,
    "it's all drawn",
  )
  _ = send(ann, "POST", "/orders/{id}/revisions/2/approval", `{"approved":true}`)
  _ = send(olga, "POST", "/orders/{id}/revisions/2/trial", `{"approved":true}`)

  _ = exec.stop(server, :kill, 0s)
  server = start()
  released = send(olga, "POST", "/orders/{id}/revisions/2/production", "")
  check(released.at("production").at("price").json() == "25104.95", "each stitch is priced")
  check(olga.get("/orders/{id}/revisions/2/design").body == design.bytes, "the design is intact")

  for count in [2, 8] { sew_the_largest_placements(olga, ann, count) }
  race_with_rising_rates(olga)
  check(exec.stop(server, :term, 10s) is :exited(0), "the server stops cleanly")
}
