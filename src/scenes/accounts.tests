// Joining, passwords, and appointing designers and operators.
import json
import server/scenarios { anonymous, as_user }
import ../main { with_server }
import ./shop { Shop, as_designer, as_operator, dismissed, log_in, open_the_shop, sign_up }

with scenarios

test "a new password takes the old one, and ends a stolen session" {
  with_server(() => {
    (ann, thief) = (sign_up("ann"), log_in("ann"))
    expect thief.post("/password", `{"old_password":"a guess","new_password":"a better one"}`)
        .status()
      == 403
    changed = ann.post("/password", `{"old_password":"ann password","new_password":"a better one"}`)
    expect as_user("ann").with_login(changed).get("/orders").status() == 200
    expect thief.get("/orders").status() == 401
  })
}

test "an email address isn't taken as a name" {
  with_server(() => {
    login = `{"name":"kim@example.com","password":"kim password"}`
    refused = anonymous().post("/join", login)
    expect refused.status() == 400 and refused.text_at("error") == "bad_name"
    expect anonymous().post("/login", login).status() == 401
  })
}

fn Shop.expect_usable_or_refused(self, name: Str) {
  login = json.object().put("name", name).put("password", "a long password").finish()
  joined = anonymous().post("/join", login)
  if joined.status() == 200 {
    expect as_user("kim").with_login(joined).get(@open_order(name)).status() == 200
    expect @owner.put("/staff/{name.percent_encode()}", as_operator).status() == 200
  } else {
    expect joined.text_at("error") == "bad_name"
  }
}

test "whoever has joined can be given an order and a duty" {
  with_server(() => {
    shop = open_the_shop()
    marks = ["é", "@", ".", " ", "+", "%", "/"]
    for first in marks {
      for second in marks { shop.expect_usable_or_refused("{first}Kim{second}Lee") }
    }
  })
}

test "the owner appoints and dismisses staff" {
  with_server(() => {
    (owner, dee) = (log_in("olga"), sign_up("dee"))
    expect dee.put("/staff/dee", as_designer).status() == 403
    expect owner.put("/staff/nobody", as_designer).status() == 404
    expect owner.put("/staff/dee", `{"designer":true}`).status() == 400

    for duties in [as_designer, as_operator, `{"designer":true,"operator":true}`] {
      expect owner.put("/staff/dee", duties).status() == 200
      expect owner.get("/staff").json_at("dee") == duties
    }

    expect dee.get("/staff").status() == 403
    expect owner.put("/staff/dee", dismissed).status() == 200
    expect owner.get("/staff").body == `{}`
  })
}
