import keys
import server/scenarios
import ./samples { march, toys }
import ./scene { add_account, add_flat_district, admin, post_return, return_one, sell, with_server }

with scenarios
with Keys, keys.KeyChecks = scene.secrets()

fn report(first: Int, last: Int) -> Text {
  "/reports/owed?from={march(first)}&through={march(last)}"
}

test "a district is owed the period's tax, less the period's refunds" {
  with_server(() => {
    _ = add_flat_district("FR", 5)
    _ = add_flat_district("CITY", 2)
    for day in [9, 10, 20, 21] { sell("A-{day}", march(day), [toys(1000, 2)]) }
    return_one("A-9", "R", "03-10")
    _ = post_return("A-10", "R", "03-25", [(0, 2)])

    first = admin().get("{report(10, 20)}&limit=1")
    expect json.decode<List<Owed>>(first.json_at("items")) == [
      Owed {
        district: "CITY",
        taxable_sold_cents: 4000,
        taxable_returned_cents: 1000,
        collected_cents: 80,
        refunded_cents: 20,
        owed_cents: 60,
      },
    ]

    second = admin().get("{report(10, 20)}&after={first.text_at("next")}")
    expect second.int_at("items.0.owed_cents") == 150
    expect admin().get(report(25, 25)).int_at("items.0.owed_cents") == -40
    expect admin().get(report(1, 8)).int_at("items.0.owed_cents") == 0
    expect admin().get(report(2, 1)).status() == 400
    expect add_account("shop", "checkout").get(report(1, 31)).status() == 403
  })
}

test "a sale with a mistyped date is corrected by returning it on that date, and sending it again" {
  with_server(() => {
    _ = add_flat_district("FR", 5)
    order = scene.order_body("A", "03-10", [toys(333, 3)])
    expect admin().post("/orders", order.replace("2026", "2207")).status() == 201
    all_back = `{"reference":"R","returned_on":"2207-03-10","items":[{"item":0,"quantity":3}]}`
    expect admin().post("/orders/A/returns", all_back).status() == 201
    sell("A-again", "03-10", [toys(333, 3)])

    expect admin().get(report(10, 10)).int_at("items.0.owed_cents") == 50
    expect admin().get(report(10, 10).replace("2026", "2207")).int_at("items.0.owed_cents") == 0
  })
}
