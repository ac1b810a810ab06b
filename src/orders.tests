import keys
import sql
import tasks
import server/scenarios
import server/test_db
import ./assessment { Item }
import ./samples { during, march, since, toys }
import ./scene {
  add_district, add_flat_district, admin, enter, order_body, post_order, refusal_of, sell, stall,
  while_stalled, with_server,
}
import ./tax_table { Exemption, Holiday, Membership, Rate }

with scenarios
with Keys, keys.KeyChecks = scene.secrets()

test "an order is taxed by the boundaries, rates, exemptions and holidays of its date" {
  with_server(() => {
    _ = add_flat_district("FR", 5)
    _ = enter("FR", "rates", Rate { percent: 6, period: since("03-20") })
    _ = enter("FR", "exemptions", Exemption { category: "food", period: since("03-15") })
    add_district("CITY")
    _ = enter("CITY", "rates", Rate { percent: 2, period: since("03-01") })
    _ = enter("CITY", "memberships", Membership {
      postal_code: "10001",
      period: during("03-10", "03-24"),
    })

    _ = enter("CITY", "holidays", Holiday {
      max_price_cents: 1000,
      period: during("03-22", "03-22"),
    })

    items = [toys(10_000), Item { category: "food", price_cents: 1000, quantity: 2 }]
    for (day, tax) in [(9, 600), (10, 840), (15, 740), (20, 840), (22, 800), (24, 840), (25, 600)] {
      expect post_order("A-{day}", march(day), items).int_at("tax_cents") == tax
    }

    shown = admin().get("/orders/A-22")
    expect shown.json_at("districts.0")
      == `{"district":"CITY","percent":2.0000,`
        + `"taxable_cents":10000,"tax_cents":200,"items":[{"treatment":"taxed","tax_cents":200},`
        + `{"treatment":"holiday","tax_cents":0}]}`
    expect shown.text_at("districts.1.items.1.treatment") == "exempt"
    expect post_order("B", "03-10", items, "99999").json_at("districts") == "[]"
    expect admin().get("/orders/C").status() == 404
  })
}

test "a sale and its retries keep their first terms, and its reference isn't reused" {
  with_server(() => {
    rate = add_flat_district("FR", 5)
    first = post_order("A", "03-10", [toys(1000)])
    expect first.int_at("tax_cents") == 50 and admin().delete(rate).status() == 204
    expect post_order("A", "03-10", [toys(1000)]).body == first.body
    expect post_order("A", "03-10", [toys(1001)]).text_at("code") == "reference_taken"
    expect post_order("A", "03-11", [toys(1000)]).text_at("code") == "reference_taken"
    expect admin().get("/orders/A").body == first.body
  })
}

test "an order that's sent several times at once is recorded once" {
  with_server(() => {
    _ = add_flat_district("FR", 5)
    expect tasks.map_index(3, _ => post_order("A", "03-10", [toys(1000)]).status())
      == [201, 201, 201]
    expect test_db.rows("select 1 from sale_district").size == 1
  })
}

test "a misspelled code or an impossible amount is refused" {
  with_server(() => {
    good = order_body("A", "03-10", [toys(777, 33)])
    for (part, bad) in [
      ("10001", "10001-1234"),
      ("10001", " 10001"),
      ("toys", "Toys"),
      (`"A"`, `"A/B"`),
      ("777", "-1"),
      ("777", "7.5"),
      ("777", "10000000000"),
      ("33", "0"),
      ("2026", "0000"),
    ] {
      expect admin().post("/orders", good.replace(part, bad)).status() == 400
    }

    expect post_order("A", "03-10", []).status() == 400
    expect post_order("A", "03-10", List.filled(501, toys(1))).status() == 400
    expect admin().post("/orders", good).status() == 201
  })
}

test "an order whose body is over 256 KiB is refused, and isn't recorded" {
  with_server(() => {
    padded = order_body("A", "03-10", [toys(1000)]) + " ".repeat(262_144)
    expect admin().post("/orders", padded).status() == 413
    expect admin().get("/orders/A").status() == 404
  })
}

test "an order that arrives as the tables change is taxed under those of one moment" {
  with_server(() => {
    _ = add_flat_district("FR", 5)
    add_district("BUS")
    _ = enter("BUS", "rates", Rate { percent: 1, period: since("03-01") })

    // The order can read the other tables at once, but waits for the holidays.
    change: Sql = """
      do $$ begin
        lock table holiday;
        update rate set percent = 7 where district = 'FR';
        insert into membership values (9, 'BUS', '10001', '2026-03-01');
        insert into holiday values (9, 'FR', null, 500, '2026-03-01');
      end $$
      """

    while_stalled(
      () => stall(change),
      1,
      () => {},
      _ => {
        (before, after) = (75, 70 + 15)
        expect [before, after].has(
          post_order("A", "03-10", [toys(1000), toys(500)]).int_at("tax_cents")
        )
      },
    )
  })
}

test "the database refuses to change a sale, or to keep one that doesn't add up" {
  with_server(() => {
    _ = add_flat_district("FR", 5)
    sell("A", "03-10", [toys(1000)])
    expect refusal_of("update sale_district set percent = 6").contains("sale_district_is_final")
    expect refusal_of("delete from sale_item").contains("sale_item_is_kept")
    expect refusal_of("insert into sale values (9, 'B', '10001', '2026-03-10', 1)")
      .contains("sale_adds_up")
  })
}

// Saves a sale of two items, with 5 cents of tax.
fn refusal_of_sale(treatments: [Str], cents: [Int]) -> Text {
  refusal_of("""
    with sold as (insert into sale values (9, 'B', '10001', '2026-03-10', 5)),
      items as (insert into sale_item values (9, 0, 'toys', 60, 1), (9, 1, 'toys', 40, 1))
    insert into sale_district values (9, '2026-03-10', 'FR', 5, 100, 5, {treatments}::text[], {cents}::bigint[])
    """)
}

test "the database refuses a district whose item amounts don't come to its tax" {
  with_server(() => {
    add_district("FR")
    expect refusal_of_sale(["taxed", "taxed"], [3, 1]).contains("sale_items_add_up")
    expect refusal_of_sale(["taxed", "taxed"], [3, 3]).contains("sale_items_add_up")
    expect refusal_of_sale(["taxed"], [3, 2]).contains("sale_items_add_up")
    expect refusal_of_sale([], []).contains("sale_items_add_up")
    expect refusal_of_sale(["taxed", "taxed"], [3, 2]) == "it wasn't refused"
  })
}
