// What the API shows of an order. These are separate from the stored types, so that a field that's
// added to one of those isn't sent by accident.
import json { Json }
import ./order { Order }

pub data OrderView { id: Text, title: Text, customer: Text, opened_at: Moment }
pub OrderView is Json { writes_null = true }

pub fn of_order(id: Str, shown: Order) -> OrderView {
  OrderView { id, title: shown.title, customer: shown.customer_name, opened_at: shown.opened_at }
}
