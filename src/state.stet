// The stored data, and the rules that every change to it has to follow.
part access

import server/saved_state { Tx }
import server/store
import ./catalog { Fabric, Hoop, Prices }

// The account role of the shop's owner. Everyone who signs up has role 0.
pub const owner_role = 1

pub type State {
  pub hoops: store.Table<Text, Hoop> = store.Table(),      // by name
  pub fabrics: store.Table<Text, Fabric> = store.Table(),  // by name
  pub prices: Prices? = none,
  staff: store.Table<Text, Duties> = store.Table(),  // by account id
}

pub State is store.Tables

pub const database = saved_state.Database<State>.new()

pub State is saved_state.Stored {
  keeps_members = true

  fn rules(before: State, after: State, edit tx: Tx) {
    // A new table won't compile until it's listed here.
    State { hoops, fabrics, prices, staff } = after

    same_catalog = hoops.all_changes(before.hoops, (_, _, _) => false)
      and fabrics.all_changes(before.fabrics, (_, _, _) => false)
      and prices == before.prices
    tx.guard_rule("only the owner changes the catalog", same_catalog or tx.role >= owner_role)

    same_staff = staff.all_changes(before.staff, (_, _, _) => false)
    tx.guard_rule("only the owner appoints staff", same_staff or tx.role >= owner_role)
  }
}
