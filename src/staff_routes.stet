// The routes by which the owner appoints designers and machine operators, and dismisses anyone.
import error
import json { Json }
import settings
import server/http { Request, Response }
import server/members { Member }
import server/saved_state { Tx }
import server/verbs { Verbs }
import ./accounts { NamedOwner, Owner }
import ./state { database, Duties, owner_role }

pub fn add_routes(edit router: http.Router<Text>) {
  router.read("GET /staff", list)
  router.write("PUT /staff/:name", appoint)
}

// Both are required, so that a field that's left out doesn't end a duty by accident.
data Appointment is Json { designer: Bool, operator: Bool }

fn list(_: Owner, request: Request) -> Map<Text, Appointment> {
  staff = database.read(request, state => state.staff_ids().map(id => (id, state.duties_of(id))))
  accounts = database.members()
  Map.of(staff, ((id, duties)) => {
    member = accounts.get(id) else panic("no account is ever removed")
    (member.name, Appointment { designer: duties.is_designer, operator: duties.is_operator })
  })
}

fn appoint(caller: Owner, request: Request, name: Str, sent: Appointment) -> Response {
  database.write(request, caller, (state, tx) => {
    member = error.found(tx.members.by_name(name))
    state.appoint(member.id, Duties { is_designer: sent.designer, is_operator: sent.operator })
    if not sent.designer and not sent.operator { dismiss(edit tx, member) }
    http.json_of(200, sent)
  })
}

// Takes away what someone has besides their duties. An owner who names themselves stays one.
fn dismiss(edit tx: Tx, member: Member) {
  if member.role >= owner_role and member.id != tx.user_id {
    if member.id == settings.Given<NamedOwner>.get().id {
      fail error.conflict("OWNER_NAME names that owner", code: "named_owner")
    }

    // The library's `as_staff` doesn't cover a peer. `State.rules` checks that an owner is left.
    members.set_role(edit tx, member.id, 0, members.allowed_by_app(), database)
  }

  // They mustn't see an order again by repeating an old request.
  tx.withhold_stored_responses(member.id)
}
