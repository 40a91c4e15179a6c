// Takes drawn actions on the server and on the plain model of an order, and compares the two.
import json
import server/scenarios { TestClient }
import ../catalog { Fabric, Money }
import ../main { with_server }
import ../model {
  Account, Catalog, Cloth, Draft, Frame, Garments, Model, Piece, Shape, Spot, Step, Thread,
}
import ../samples
import ./shop { Shop, expect_conflict, listed, open_the_shop, restart_after_power_loss, sign_up }

with scenarios

// Each revision changes one thing at most, so that approvals are often kept.
type Change =
  | none_at_all
  | shape(Position, Shape)
  | thread(Position, Thread)
  | cloth(Cloth)
  | frame(Position, Frame)
  | garments(Garments)
  | add_or_remove(Spot)
  | swap_names(Spot, Spot)
  | reorder

// Which placement is changed. With fewer than three, it counts round again.
type Position = Int where 0 <= it <= 2

// The revision that a step names, counted from the latest.
type Offset = Int where -3 <= it <= 1

type Action =
  | revise(Change)
  | revise_and_approve(Change)
  | decide(offset: Offset, step: Step, is_approved: Bool)
  | release(Offset)
  | transfer_to(Account)
  | raise_prices
  | widen_hoop
  | speed_up_denim
  | restore_catalog
  | lose_power

// How many placements the first revision has besides `main`.
type Extra = Int where 0 <= it <= 2

type Actions = List<Action> where it.size <= 14

fn changed(take draft: Draft, change: Change) -> Draft {
  count = draft.pieces.size
  match change {
    :none_at_all => {}
    :shape(at, shape) => draft.pieces[at % count].shape = shape
    :thread(at, thread) => draft.pieces[at % count].thread = thread
    :cloth(cloth) => draft.cloth = cloth
    :frame(at, frame) => draft.pieces[at % count].frame = frame
    :garments(garments) => draft.garments = garments
    :add_or_remove(spot) => match draft.find(spot) {
      none => draft.pieces.push(Piece { ..draft.pieces[0], spot })
      some(at) => if count > 1 { _ = draft.pieces.remove(at) }
    }
    :swap_names(one, other) => for edit piece in draft.pieces {
      if piece.spot == one { piece.spot = other } else if piece.spot == other { piece.spot = one }
    }
    :reorder => draft.pieces.reverse()
  }

  draft
}

fn Shop.enter(self, catalog: Catalog) {
  hoop = json.object().put("width_mm", catalog.small_width).put("height_mm", 60)
  prices = json.object()
    .put("per_order", catalog.per_order)
    .put("per_garment", 2)
    .put("per_thousand_stitches", 10)
  expect @owner.put("/hoops/small", hoop.finish()).status() == 200
  @set_fabric("denim", Fabric { ..samples.fabric, stitches_per_minute: catalog.denim_speed })
  expect @owner.put("/prices", prices.finish()).status() == 200
}

// Whoever the model says is the order's customer, and then the other one.
fn Shop.customer_and_stranger(self, bo: TestClient, plain: Model) -> (TestClient, TestClient) {
  if plain.customer == :ann { (@ann, bo) } else { (bo, @ann) }
}

// Takes the action on the server and in the model, and expects the same status from each.
fn Shop.act(self, bo: TestClient, order: Str, edit plain: Model, action: Action) {
  match action {
    :revise(change) => {
      draft = changed(plain.versions.last()?.draft else Draft {}, change)
      expect @submit(order, draft.text(), draft.choices()).status() == plain.submit(draft)
    }
    :revise_and_approve(change) => {
      @act(bo, order, edit plain, :revise(change))
      @act(bo, order, edit plain, :decide(0, :customer, true))
      for spot in plain.versions[plain.versions.size - 1].draft.pieces.map(piece => piece.spot) {
        @act(bo, order, edit plain, :decide(0, :trial(spot), true))
      }
    }
    :decide(offset, step, is_approved) => {
      number = plain.versions.size + offset
      note = if step is :trial(some(spot)) { "{spot} of {number}" } else { "all of {number}" }
      answer = json.object().put("approved", is_approved).put("note", note)
      path = "{order}/revisions/{number}"
      reply = match step {
        :customer => @customer_and_stranger(bo, plain).0.post("{path}/approval", answer.finish())
        :trial(none) => @operator.post("{path}/trial", answer.finish())
        :trial(some(spot)) =>
          @operator.post("{path}/trial", answer.put("placement", spot.name).finish())
      }

      expect reply.status() == plain.decide(number, step, is_approved, note)
      if reply.status() == 409 { expect_conflict(reply, plain.conflict(number)) }
      if reply.status() == 200 {
        expect reply.int_at("number") == plain.versions.size
        expect reply.json_at("steps_left") == json.encode(plain.steps_left(plain.versions.size))
      }
    }
    :release(offset) => {
      number = plain.versions.size + offset
      reply = @operator.post("{order}/revisions/{number}/production", "")
      expect reply.status() == plain.release(number)
      if reply.status() == 409 { expect_conflict(reply, plain.conflict(number)) }
    }
    :transfer_to(account) =>
      expect @transfer(order, account.name).status() == plain.transfer_to(account)
    :raise_prices => plain.catalog.per_order += 1
    :widen_hoop => plain.catalog.small_width += 1
    :speed_up_denim => plain.catalog.denim_speed += 1
    :restore_catalog => plain.catalog = Catalog {}
    :lose_power => restart_after_power_loss()
  }

  if action is :raise_prices | :widen_hoop | :speed_up_denim | :restore_catalog {
    @enter(plain.catalog)
  }

  (customer, stranger) = @customer_and_stranger(bo, plain)
  expect stranger.get(order).status() == 404 and not listed(stranger, "limit=50").has(order)
  shown = customer.get(order)
  expect shown.text_at("customer") == plain.customer.name
  expect shown.text_at("stage") == plain.stage()
  expect shown.int_at("latest_revision") == plain.versions.size
  expect shown.json_at("outdated") == "{plain.is_outdated()}"
  expect model.stages.filter(stage => listed(customer, "stage={stage}").has(order))
    == [plain.stage()]
}

fn Shop.expect_history(self, customer: TestClient, order: Str, plain: Model) {
  for at, version in plain.versions {
    (path, draft) = ("{order}/revisions/{at + 1}", version.draft)
    (shown, price) = (customer.get(path), "{Money.units(version.cents())}")
    expect shown.int_at("number") == at + 1 and shown.int_at("garments") == draft.garments
    expect shown.json_at("price") == price
    expect shown.text_at("customer_approval.status") == version.customer.answer.name
    expect shown.text_at("trial.status") == version.trial().name
    expect shown.json_at("steps_left") == json.encode(plain.steps_left(at + 1))
    expect @operator.get("{path}/design").body == draft.text()
    drawing = customer.get("{path}/picture")
    expect drawing.contains("L60 0") == draft.pieces.any(piece => piece.shape == :long)
    expect shown.int_at("placements.size") == draft.pieces.size
    for i, piece in draft.pieces {
      (placement, trial) = ("placements.{i}", version.trials[i])
      expect shown.text_at("{placement}.name") == piece.spot.name
      expect shown.text_at("{placement}.hoop") == piece.frame.name
      expect shown.text_at("{placement}.trial.status") == trial.answer.name
      expect trial.answer == :pending or shown.text_at("{placement}.trial.note") == trial.note
      expect @operator.get("{path}/design?placement={piece.spot}").body == piece.text()
      expect drawing.contains(piece.color())
    }

    if plain.is_sewn and at + 1 == plain.versions.size {
      expect customer.get(order).json_at("production.price") == price
      expect customer.get(order).int_at("production.garments") == draft.garments
    }
  }
}

fn expect_agreement(extra: Extra, actions: [Action]) {
  with_server(() => {
    (shop, bo) = (open_the_shop(), sign_up("bo"))
    var plain = Model {}
    shop.enter(plain.catalog)
    shop.set_fabric("twill", Fabric { ..samples.fabric, max_sewing_minutes: 1 })
    (order, bystander) = (shop.open_order(), shop.ready_order())
    untouched = shop.ann.get("{bystander}/revisions/1").body

    // It starts from an approved revision, and ends by trying to release whatever it has come to.
    for spot in Spot.all[1..1 + extra] {
      shop.act(bo, order, edit plain, :revise(:add_or_remove(spot)))
    }

    shop.act(bo, order, edit plain, :revise_and_approve(:none_at_all))
    for action in actions { shop.act(bo, order, edit plain, action) }
    shop.act(bo, order, edit plain, :release(0))

    shop.expect_history(shop.customer_and_stranger(bo, plain).0, order, plain)
    shop.enter(Catalog {})  // A change to the catalog outdates the bystander too.
    expect shop.ann.get("{bystander}/revisions/1").body == untouched
  })
}

test "the server agrees with a plain model of an order" (extra: Extra, actions: Actions) {
  set_time_limit(5m)
  expect_agreement(extra, actions)
}

type Changes = List<Change> where 1 <= it.size <= 3

// Every revision is approved in full, so only the rejection can keep the order from being sewn.
test "a rejection of any revision stops just what still has that approval" (
  extra: Extra,
  changes: Changes,
  offset: Offset,
  step: Step,
) {
  set_time_limit(5m)
  var actions = changes.map(change => Action.revise_and_approve(change))
  actions.push(:decide(offset, step, false))
  expect_agreement(extra, actions)
}
