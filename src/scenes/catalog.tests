// The hoops, fabrics and prices that the owner enters.
import json
import server/scenarios { anonymous }
import ../main { with_server }
import ../samples { leaf }
import ./shop { Shop, as_designer, log_in, sign_up }

with scenarios

const small_hoop = `{"width_mm":100,"height_mm":60}`

test "only the owner adds a hoop, and it has to have a size" {
  with_server(() => {
    owner = log_in("olga")
    expect owner.put("/hoops/small", small_hoop).status() == 200
    expect owner.put("/hoops/small", `{"width_mm":0,"height_mm":60}`).status() == 400
    expect owner.put("/hoops/small", `{"width_mm":99.95,"height_mm":60}`).status() == 400
    expect sign_up("ann").put("/hoops/small", small_hoop).status() == 403
    expect anonymous().put("/hoops/small", small_hoop).status() == 401
  })
}

test "a hoop's or a fabric's name can't have a slash" {
  with_server(() => {
    (table_name, entry) = each(("hoops", small_hoop), ("fabrics", json.encode(samples.fabric)))
    owner = log_in("olga")
    expect owner.put("/{table_name}/65%2F35%20twill", entry).status() == 400
    expect owner.put("/{table_name}/65-35%20twill", entry).status() == 200
  })
}

test "the catalog shows what the owner has entered and not removed" {
  with_server(() => {
    ann = sign_up("ann")
    expect ann.get("/catalog").body == `{"hoops":{},"fabrics":{},"prices":null}`

    owner = log_in("olga")
    expect owner.put("/hoops/small", small_hoop).status() == 200
    expect owner.put("/fabrics/denim", json.encode(samples.fabric)).status() == 200
    expect owner.put("/prices", json.encode(samples.prices)).status() == 200
    catalog = ann.get("/catalog")
    expect catalog.json_at("hoops.small") == json.encode(samples.hoop)
    expect catalog.json_at("fabrics.denim") == json.encode(samples.fabric)
    expect catalog.json_at("prices") == json.encode(samples.prices)

    for path in ["/hoops/small", "/fabrics/denim"] {
      expect ann.delete(path).status() == 403
      expect owner.delete(path).status() == 204
      expect owner.delete(path).status() == 404
    }

    expect ann.get("/catalog").body.starts_with(`{"hoops":{},"fabrics":{},`)
    expect ann.get("/catalog").json_at("prices") == json.encode(samples.prices)
  })
}

test "nothing is submitted until the owner has set prices" {
  with_server(() => {
    owner = log_in("olga")
    shop = Shop { owner, designer: owner, operator: owner, ann: sign_up("ann") }
    expect owner.put("/staff/olga", as_designer).status() == 200
    expect owner.put("/hoops/small", small_hoop).status() == 200
    expect owner.put("/fabrics/denim", json.encode(samples.fabric)).status() == 200
    expect shop.submit(shop.open_order(), leaf).text_at("error") == "no_prices"
  })
}
