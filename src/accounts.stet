// Signing up, logging in and changing a password.
import error
import json { Json }
import settings
import server/account { Password }
import server/http { Anyone, NoLimit, Request, Response, SignedIn }
import server/members
import server/verbs { Verbs }
import ./state { database, owner_role }

// The library's staff role is the owner's (see `staff_role` in main.stet).
pub type Owner = http.Staff<Text>

// The account that OWNER_NAME named at this start, if any. No other owner can dismiss it.
pub data NamedOwner { id: Text? }

// Makes that account if there's none of that name yet, and fails if there's one that isn't an
// owner.
pub fn set_up_owner() -> NamedOwner {
  members.add_admin_from_env("OWNER_NAME", "OWNER_PASSWORD", database, owner_role)
  name = settings.text("OWNER_NAME") else return NamedOwner { id: none }

  // `by_name` would miss an account that an early build let someone name by an email address.
  named = database.members().any_by_name(name)
  if named is some(member) and member.role < owner_role {
    fail settings.invalid("OWNER_NAME", "it needs another name, since that account isn't an owner")
  }

  NamedOwner { id: named?.id }
}

pub fn add_routes(edit router: http.Router<Text>) {
  router.write("POST /logout", log_out)

  // These hash a password, so they get a longer time limit.
  router.with(members.slow, group => {
    group.write("POST /join", join)
    group.write("POST /login", log_in)
    group.write("POST /password", change_password)
  })
}

// server/members limits these two itself.
fn join(_: Anyone<NoLimit>, request: Request) -> Response {
  members.sign_up_and_log_in(request, members.login_in(request, "name"), database, (_, member) => {
    // Nothing here can confirm an address, and an account can't be found by one that isn't.
    if member.unconfirmed {
      fail error.bad_request("a name can't be an email address", code: "bad_name")
    }

    member.to_member().to_response()
  })
}

fn log_in(_: Anyone<NoLimit>, request: Request) -> Response {
  members.log_in_by_name(request, database)
}

fn log_out(caller: SignedIn<Text>, request: Request) -> Response {
  members.log_out(request, caller, database)
}

data NewPassword is Json { old_password: Password, new_password: Password }

// This ends all of the caller's sessions, and the response has the token for a new one.
fn change_password(caller: SignedIn<Text>, request: Request, sent: NewPassword) -> Response {
  members.new_password(
    request,
    caller,
    sent.old_password,
    sent.new_password,
    database,
    (_, member) => member.to_response(),
  )
}
