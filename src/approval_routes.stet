// The routes by which people take a revision to production.
import error
import json { Json }
import server/http { Request, Response, SignedIn }
import server/verbs { Verbs }
import ./order { Note }
import ./state { database }
import ./views

pub fn add_routes(edit router: http.Router<Text>) {
  router.write("POST /orders/:id/revisions/:number/approval", decide_look_and_price)
  router.write("POST /orders/:id/revisions/:number/trial", decide_trial)
  router.write("POST /orders/:id/revisions/:number/production", release)
}

data Answer is Json { approved: Bool, note: Note = "" }

fn decide_look_and_price(
  caller: SignedIn<Text>,
  request: Request,
  id: Str,
  number: Int,
  answer: Answer,
) -> Response {
  response = database.write(request, caller, (state, tx) => {
    decided = state.decide(tx, id, number, :customer, answer.approved, answer.note)
    http.json_of(200, views.of_revision(state.revision_seen_by(state.writer(tx), id, decided)))
  })

  // A retry's stored reply shows the revision, and the order may since have been transferred.
  if response.is_repeat {
    _ = database.read(request, state => state.order(state.viewer(caller), id))
  }

  response
}

data TrialAnswer is Json { approved: Bool, note: Note = "", placement: Text? }

fn decide_trial(
  caller: SignedIn<Text>,
  request: Request,
  id: Str,
  number: Int,
  answer: TrialAnswer,
) -> Response {
  database.write(request, caller, (state, tx) => {
    trial = state.trial_named(state.writer(tx), id, number, answer.placement)
    decided = state.decide(tx, id, number, trial, answer.approved, answer.note)
    http.json_of(200, views.of_revision(state.revision_seen_by(state.writer(tx), id, decided)))
  })
}

data EmptyObject is Json {}

fn release(
  caller: SignedIn<Text>,
  request: Request,
  id: Str,
  number: Int,
  body: http.Body,
) -> Response {
  // A release can't be undone, and whoever sends one with something in it may have meant "no".
  if request.target().has('?') { fail error.bad_request("a release takes no query") }
  if not body.bytes.is_empty() {
    _ = json.decode_strict<EmptyObject>(body.bytes) catch _ {
      fail error.bad_request("a release takes no body but \{}, so send a verdict to the trial")
    }
  }

  database.write(request, caller, (state, tx) => {
    state.release(tx, id, number)
    http.json_of(200, views.of_order(state, id, state.order(state.writer(tx), id)))
  })
}
