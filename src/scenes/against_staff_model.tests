// Takes drawn events on the server and on the plain model of the staff, and compares the two.
import json
import server/scenarios { TestClient, served_routes }
import ../main { with_server }
import ../model { Person, Roster, Standing }
import ./shop { expect_refused_start, log_in, no, open_the_shop, restart_with_owner, sign_up }

with scenarios

type StaffEvent =
  | restart(Person)
  | appoint(by: Person, whom: Person, designer: Bool, operator: Bool)
  | dismiss(by: Person, whom: Person)

type StaffEvents = List<StaffEvent> where 4 <= it.size <= 10

// Takes the event on the server and in the model. Everyone keeps the token that they first got.
fn Roster.act(edit self, edit clients: Map<Person, TestClient>, event: StaffEvent) {
  match event {
    :restart(named) => {
      if not @restart(named) { expect_refused_start(named.name) }
      restart_with_owner(@named.name)
      if not clients.has(named) { clients[named] = log_in(named.name) }
      expect clients[@named].get("/staff").status() == 200
    }
    :appoint(by, whom, designer, operator) => {
      caller = clients.get(by) else return
      duties = json.object().put("designer", designer).put("operator", operator).finish()
      expect caller.put("/staff/{whom}", duties).status() == @appoint(by, whom, designer, operator)
    }
    :dismiss(by, whom) => @act(edit clients, :appoint(by, whom, false, false))
  }
}

fn expect_powers(client: TestClient, standing: Standing, anns_order: Str) {
  expect (client.get("/staff").status() == 200) == standing.is_owner
  expect (client.get(anns_order).status() == 200) == (standing != Standing {})
  expect (client.put("{anns_order}/customer", `{}`).status() != 403) == standing.designer
  expect (client.post("{anns_order}/revisions/9/trial", no).status() != 403) == standing.operator
}

// Tries every route but the one that would end their sessions.
fn expect_same_replies(one: TestClient, other: TestClient, order: Str) {
  for (method, pattern) in served_routes() {
    if pattern == "/logout" { continue }
    path = pattern.replace("/orders/:id", order).replace(":number", "1").replace(":name", "dee")
    body = if method == "GET" { "" } else { no }
    expect one.call(method, path, body).body == other.call(method, path, body).body
  }
}

test "everyone has just the powers that they've been left, and someone is always an owner" (
  events: StaffEvents,
) {
  set_time_limit(5m)
  with_server(() => {
    (shop, bo) = (open_the_shop(), sign_up("bo"))
    order = shop.ready_order()
    var clients = Map.of_pairs([(Person.olga, shop.owner), (Person.dee, shop.designer)])
    accounts = Map.of_pairs([
      (Person.olga, Standing { is_owner: true }),
      (Person.dee, Standing { designer: true }),
    ])
    var plain = Roster { accounts, named: :olga }
    for named in [Person.olive, Person.pia] { plain.act(edit clients, :restart(named)) }
    for event in events + Person.all.map(named => StaffEvent.restart(named)) {
      plain.act(edit clients, event)
      expect clients.any((_, client) => client.get("/staff").status() == 200)
      for person, client in clients { expect_powers(client, plain.accounts[person], order) }
    }

    for person, client in clients {
      if plain.accounts[person] == Standing {} { expect_same_replies(client, bo, order) }
    }
  })
}
