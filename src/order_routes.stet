// The routes that open, transfer, list and show orders.
import error
import json { Json }
import server/http { Created, Reply, Request, Response, SignedIn }
import server/members { Member }
import server/saved_state { Tx }
import server/verbs { Verbs }
import ./order { Order, Stage, Title }
import ./state { database }
import ./views { OrderView }

pub fn add_routes(edit router: http.Router<Text>) {
  router.write("POST /orders", open)
  router.read("GET /orders", list)
  router.read("GET /orders/:id", show)
  router.write("PUT /orders/:id/customer", transfer)
}

data NewOrder is Json { customer: Text, title: Title }

fn open(caller: SignedIn<Text>, request: Request, new: NewOrder) -> Response {
  database.write(request, caller, (state, tx) => {
    state.writer(tx).permit(:design)
    customer = look_up_customer(tx, new.customer)
    id = tx.new_id()
    opened = Order {
      customer_id: customer.id,
      customer_name: customer.name,
      title: new.title,
      opened_at: tx.now,
    }

    state.add_order(id, opened)
    Created(views.of_order(state, id, opened)).respond()
  })
}

fn look_up_customer(tx: Tx, name: Str) -> Member {
  error.check_field("customer", tx.members.by_name(name), "has no account")
}

data NewCustomer is Json { customer: Text }

fn transfer(
  caller: SignedIn<Text>,
  request: Request,
  id: Str,
  sent: http.Later<NewCustomer>,
) -> Response {
  database.write(request, caller, (state, tx) => {
    // A wrong caller or a wrong order is reported before any mistake in the body.
    writer = state.writer(tx)
    writer.permit(:design)
    _ = state.order(writer, id)

    state.transfer(tx, id, look_up_customer(tx, sent.read().customer))
    http.json_of(200, views.of_order(state, id, state.order(writer, id)))
  })
}

type PageSize = Int where 1 <= it <= 200
data Wanted is http.Query { stage: Stage?, from: Text = "", limit: PageSize = 50 }

data OrderList { orders: List<OrderView>, next: Text? }
OrderList is Json { writes_null = true }

fn list(caller: SignedIn<Text>, request: Request, wanted: Wanted) -> OrderList {
  database.read(request, state => {
    page = state.page_of_orders(state.viewer(caller), wanted.stage, wanted.from, wanted.limit)
    OrderList {
      orders: page.items.map(((id, each)) => views.of_order(state, id, each)),
      next: page.next,
    }
  })
}

fn show(caller: SignedIn<Text>, request: Request, id: Str) -> OrderView {
  database.read(request, state => views.of_order(state, id, state.order(state.viewer(caller), id)))
}
