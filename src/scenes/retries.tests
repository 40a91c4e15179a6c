// What a write gets when it's sent again with its idempotency key. Retries by someone who has since
// lost an order or a duty are with the tests of that loss.
import tasks
import server/scenarios { Reply }
import ../main { with_server }
import ../samples { leaf }
import ./shop { Shop, open_the_shop, restart_after_power_loss, usual_choices, yes }

with scenarios

fn numbered_design(i: Int) -> Text { "thread #000000\nstitch {i}.0 0.0\n" }

fn Shop.submit_with_key(self, order: Str, i: Int) -> Reply {
  keyed = @designer.with_header("idempotency-key", "key-{i}")
  keyed.post("{order}/revisions?{usual_choices}", numbered_design(i), :text)
}

test "a key that's used again for other choices isn't taken for a retry" {
  with_server(() => {
    shop = open_the_shop()
    keyed = shop.designer.with_header("idempotency-key", "k")
    path = "{shop.open_order()}/revisions?fabric=denim&hoop=small"
    expect keyed.post("{path}&garments=40", leaf, :text).status() == 201
    expect keyed.post("{path}&garments=41", leaf, :text).text_at("error") == "key_reused"
  })
}

test "a retry gets the saved revision, even if its hoop has since been removed" {
  with_server(() => {
    shop = open_the_shop()
    order = shop.open_order()
    first = shop.submit_with_key(order, 1)
    expect shop.owner.delete("/hoops/small").status() == 204
    retry = shop.submit_with_key(order, 1)
    expect retry.status() == 201 and retry.body == first.body
  })
}

// This runs many times, each with a different crash, power loss, full disk or failed sync.
test "whatever fails, an acknowledged revision is kept, and a retry doesn't add it twice" {
  set_time_limit(5m)
  with_server(() => {
    shop = open_the_shop()
    order = shop.open_order()
    replies = simulate(() => tasks.map_index(2, i => shop.submit_with_key(order, i)))
    for i, reply in replies {
      if reply.end is :status(201) {
        expect shop.ann.get("{order}/revisions/{reply.int_at("number")}/design").body
          == numbered_design(i)
      }
    }

    for i in 0..2 {
      number = shop.submit_with_key(order, i).int_at("number")
      expect shop.ann.get("{order}/revisions/{number}/design").body == numbered_design(i)
    }

    expect shop.ann.get(order).int_at("latest_revision") == 2
  })
}

// What may happen between a write and its retry.
type Meanwhile =
  | hoop_removed
  | fabric_removed
  | hoop_shrunk
  | rates_raised
  | revised
  | released
  | power_lost

fn Shop.let_happen(self, order: Str, event: Meanwhile) {
  match event {
    :hoop_removed => expect @owner.delete("/hoops/small").status() == 204
    :fabric_removed => expect @owner.delete("/fabrics/denim").status() == 204
    :hoop_shrunk =>
      expect @owner.put("/hoops/small", `{"width_mm":1,"height_mm":1}`).status() == 200
    :rates_raised => @raise_prices()
    :revised => expect @submit(order, leaf).status() == 201
    :released => expect @operator.post("{order}/revisions/1/production", "").status() == 200
    :power_lost => restart_after_power_loss()
  }
}

// Takes a new order as far as its trial, with a key on each write, and returns the replies.
fn Shop.write_with_keys(self) -> List<Reply> {
  opened = @designer.with_header("idempotency-key", "open")
    .post("/orders", `{"customer":"ann","title":"Caps"}`)
  order = "/orders/{opened.text_at("id")}"
  [
    opened,
    @submit_with_key(order, 1),
    @ann.with_header("idempotency-key", "look").post("{order}/revisions/1/approval", yes),
    @operator.with_header("idempotency-key", "trial").post("{order}/revisions/1/trial", yes),
  ]
}

test "a retry of any step gets the first reply, whatever has happened since" {
  with_server(() => {
    shop = open_the_shop()
    first = shop.write_with_keys()
    expect first.map(reply => reply.status()) == [201, 201, 200, 200]
    shop.let_happen("/orders/{first[0].text_at("id")}", each(Meanwhile.all))
    for at, retry in shop.write_with_keys() {
      expect retry.status() == first[at].status() and retry.body == first[at].body
    }
  })
}
