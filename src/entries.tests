import keys
import tasks
import server/scenarios
import ./samples { during, march, since }
import ./scene { add_account, add_district, add_flat_district, admin, enter, pages_of, with_server }

with scenarios
with Keys, keys.KeyChecks = scene.secrets()

test "each kind of entry is added, listed, given new dates and deleted, by accountants only" {
  (kind, terms) = each(
    ("rates", `"percent":6.2500`),
    ("memberships", `"postal_code":"10001"`),
    ("exemptions", `"category":"food"`),
    ("holidays", `"category":"clothing","max_price_cents":10000`),
  )

  with_server(() => {
    (ann, shop) = (add_account("ann", "accountant"), add_account("shop", "checkout"))
    for code in ["FR", "CITY"] { add_district(code) }
    (open, ended) = (json.encode(since("03-01")), json.encode(during("03-02", "03-09")))
    (list, body) = ("/districts/FR/{kind}", "\{{terms},\"period\":{open}}")

    expect shop.post(list, body).status() == 403 and shop.get(list).status() == 403
    expect ann.post("/districts/NOWHERE/{kind}", body).status() == 404
    expect ann.get("/districts/NOWHERE/{kind}").status() == 404
    expect ann.post(list, body).body == "\{\"id\":1,{terms},\"period\":{open}}"
    expect ann.post(list, body).status() == 409
    expect ann.get("/districts/CITY/{kind}").int_at("items.size") == 0

    expect shop.put("/{kind}/1/period", ended).status() == 403
    expect ann.put("/{kind}/1/period", ended).status() == 204
    expect ann.get(list).json_at("items") == "[\{\"id\":1,{terms},\"period\":{ended}}]"

    expect shop.delete("/{kind}/1").status() == 403
    expect ann.delete("/{kind}/1").status() == 204
    expect ann.delete("/{kind}/1").status() == 404
    expect ann.put("/{kind}/1/period", ended).status() == 404
  })
}

test "entries are paged in the order that they were added" {
  with_server(() => {
    _ = add_flat_district("ST", 5, "01-01")
    for postal_code in ["10004", "10002", "10003"] {
      _ = enter("ST", "memberships", Membership { postal_code, period: since("01-01") })
    }

    pages = pages_of("/districts/ST/memberships", limit: 3)
    expect pages.map(page => page.map(area => json.parse(area).at("postal_code").text()).join(" "))
      == ["10001 10004 10002", "10003"]
  })
}

test "a postal area can leave a district and rejoin it, but its periods can't overlap" {
  with_server(() => {
    add_district("CITY")
    first = enter("CITY", "memberships", Membership {
      postal_code: "10001",
      period: during("03-01", "03-09"),
    })

    _ = enter("CITY", "memberships", Membership { postal_code: "10001", period: since("03-10") })
    expect admin().put("{first}/period", json.encode(during("03-01", "03-10"))).status() == 409
  })
}

test "of two overlapping exemptions that are entered at once, one is refused" {
  with_server(() => {
    add_district("FR")
    statuses = tasks.map_index(2, i => {
      body = json.encode(Exemption { category: "food", period: since(march(1 + i)) })
      admin().post("/districts/FR/exemptions", body).status()
    })

    expect statuses.sorted() == [201, 409]
  })
}

test "a rate that's out of range, too precise or badly dated is refused" {
  with_server(() => {
    add_district("FR")
    good = json.encode(Rate { percent: 5, period: during("03-02", "03-03") })
    for (part, bad) in [
      ("5.0000", "-1"),
      ("5.0000", "100.0001"),
      ("5.0000", "5.00001"),
      ("03-03", "03-01"),
      ("03-02", "02-30"),
      ("2026-03-02", "0000-03-02"),
    ] {
      expect admin().post("/districts/FR/rates", good.replace(part, bad)).status() == 400
    }
  })
}
