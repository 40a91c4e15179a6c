// The routes by which the owner appoints designers and machine operators.
import error
import json { Json }
import server/http { Request, Response }
import server/verbs { Verbs }
import ./accounts { Owner }
import ./state { database, Duties }

pub fn add_routes(edit router: http.Router<Text>) {
  router.read("GET /staff", list)
  router.write("PUT /staff/:name", appoint)
}

// Both are required, so that a field that's left out doesn't end a duty by accident.
data Appointment is Json { designer: Bool, operator: Bool }

fn list(_: Owner, request: Request) -> Map<Text, Appointment> {
  staff = database.read(request, state => state.staff_ids().map(id => (id, state.duties_of(id))))
  accounts = database.members()
  Map.of(staff, ((id, duties)) => {
    member = accounts.get(id) else panic("no account is ever removed")
    (member.name, Appointment { designer: duties.is_designer, operator: duties.is_operator })
  })
}

fn appoint(caller: Owner, request: Request, name: Str, sent: Appointment) -> Response {
  database.write(request, caller, (state, tx) => {
    member = error.found(tx.members.by_name(name))
    state.appoint(member.id, Duties { is_designer: sent.designer, is_operator: sent.operator })

    // Someone who has been dismissed mustn't see an order again by repeating an old request.
    if not sent.designer and not sent.operator { tx.withhold_stored_responses(member.id) }
    http.json_of(200, sent)
  })
}
