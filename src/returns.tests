import keys
import tasks
import server/scenarios
import ./filing_scene { figures_of, preview }
import ./samples { since, toys }
import ./scene {
  add_flat_district, admin, enter, items_of, pages_of, post_order, post_return, refusal_of, sell,
  with_server,
}
import ./tax_table { Exemption, Rate }

with scenarios
with Keys, keys.KeyChecks = scene.secrets()

// Order A has three units, and 100 cents of tax.
fn sell_three() {
  _ = add_flat_district("FR", 10)
  expect post_order("A", "03-10", [toys(333, 3)]).int_at("tax_cents") == 100
}

test "pieces refund the tax collected, however the tables have changed since" {
  with_server(() => {
    sell_three()
    expect post_return("A", "R1", "03-10", [(0, 1)]).int_at("tax_cents") == 33

    _ = enter("FR", "rates", Rate { percent: 50, period: since("03-02") })
    _ = add_flat_district("CITY", 3)
    expect post_return("A", "R2", "03-12", [(0, 1)]).json_at("districts")
      == `[{"district":"FR","taxable_cents":333,"tax_cents":34}]`

    _ = enter("FR", "exemptions", Exemption { category: "toys", period: since("03-01") })
    expect admin().delete("/memberships/1").status() == 204
    expect post_return("A", "R3", "03-13", [(0, 1)]).int_at("tax_cents") == 33
    expect post_return("A", "R4", "03-14", [(0, 1)]).text_at("code") == "more_than_bought"
    expect admin().get("/orders/A/returns").int_at("items.size") == 3
  })
}

test "returns are refunded and listed as they come, filed by date, and kept to their own order" {
  with_server(() => {
    _ = add_flat_district("RT", 10, "01-01")
    for reference in ["K", "k"] {
      expect post_order(reference, "03-10", [toys(333, 3)]).int_at("tax_cents") == 100
    }

    first = post_return("K", "R1", "03-20", [(0, 1)])
    second = post_return("K", "R2", "03-12", [(0, 1)])
    third = post_return("K", "R3", "03-15", [(0, 1)])
    expect [first, second, third].map(reply => reply.int_at("tax_cents")) == [33, 34, 33]
    expect pages_of("/orders/K/returns", limit: 2) == [[first.body, second.body], [third.body]]
    expect items_of("/orders/k/returns", limit: 2).is_empty()
    expect figures_of(preview("03-01", "03-15", "RT"))
      == ["sales 2, 1998, 0, 0, 1998, 200", "returns 2, 666, 0, 0, 666, 67", "payable 133"]
  })
}

test "a return that doesn't fit its order is refused whole" {
  with_server(() => {
    sell_three()
    expect post_return("B", "R", "03-11", [(0, 1)]).status() == 404
    expect post_return("A", "R", "03-09", [(0, 1)]).text_at("code") == "before_sale"
    expect post_return("A", "R", "03-11", [(0, 1), (1, 1)]).text_at("code") == "no_such_item"
    expect post_return("A", "R", "03-11", [(0, 4)]).text_at("code") == "more_than_bought"
    expect post_return("A", "R", "03-11", [(0, 1), (0, 1)]).status() == 400
    expect post_return("A", "R", "03-11", []).status() == 400
    expect admin().get("/orders/A/returns").int_at("items.size") == 0
  })
}

test "a retry gets the first reply, even when nothing is left to return" {
  with_server(() => {
    _ = add_flat_district("FR", 10)
    sell("A", "03-10", [toys(100), toys(200)])
    first = post_return("A", "R", "03-11", [(1, 1), (0, 1)])
    expect post_return("A", "R", "03-11", [(1, 1), (0, 1)]).body == first.body
    expect post_return("A", "R", "03-11", [(0, 1)]).text_at("code") == "reference_taken"
    expect post_return("A", "R", "03-12", [(1, 1), (0, 1)]).text_at("code") == "reference_taken"
    expect admin().get("/orders/A/returns").json_at("items") == "[{first.body}]"
  })
}

test "four returns of three units at once refund the tax exactly, and one is refused" {
  with_server(() => {
    sell_three()
    replies = tasks.map_index(4, i => post_return("A", "R{i}", "03-11", [(0, 1)]))
    expect replies.map(reply => reply.status()).sorted() == [201, 201, 201, 409]
    expect replies.filter(reply => reply.status() == 201).sum(reply => reply.int_at("tax_cents"))
      == 100
  })
}

test "a return that's sent several times at once is refunded once" {
  with_server(() => {
    sell_three()
    expect tasks.map_index(3, _ => post_return("A", "R", "03-11", [(0, 1)]).status())
      == [201, 201, 201]
    expect admin().get("/orders/A/returns").int_at("items.size") == 1
  })
}

test "an order and its return are each recorded once, whatever fails" {
  set_time_limit(5m)
  with_server(() => {
    _ = add_flat_district("FR", 10)
    simulate(() => {
      _ = post_order("A", "03-10", [toys(333, 3)])
      _ = post_return("A", "R1", "03-11", [(0, 1)])
    })

    expect post_order("A", "03-10", [toys(333, 3)]).int_at("districts.0.tax_cents") == 100
    expect post_return("A", "R1", "03-11", [(0, 1)]).int_at("districts.0.tax_cents") == 33
    expect post_return("A", "R2", "03-11", [(0, 2)]).int_at("districts.0.tax_cents") == 67
  })
}

test "the database refuses to change a refund, or to give back more than the sale had" {
  with_server(() => {
    sell_three()
    _ = post_return("A", "R", "03-11", [(0, 3)])
    expect refusal_of("update refund_item set quantity = 1").contains("refund_item_is_final")
    expect refusal_of("delete from refund_item").contains("refund_item_is_kept")
    expect refusal_of("insert into refund values (9, 1, 'X', '2026-03-12', 1)")
      .contains("refund_adds_up")
    expect refusal_of("""
      with added as (insert into refund values (9, 1, 'X', '2026-03-12', 0))
      insert into refund_item values (9, 1, 0, 1)
      """)
      .contains("returned_was_bought")

    expect refusal_of("""
      with added as (insert into refund values (9, 1, 'X', '2026-03-12', 1))
      insert into refund_district values (9, 1, '2026-03-12', 'FR', 0, 1)
      """)
      .contains("refunded_was_collected")
  })
}

test "the database refuses the last of an order's returns unless all of its tax is refunded" {
  with_server(() => {
    sell_three()
    expect post_return("A", "R", "03-11", [(0, 1)]).int_at("tax_cents") == 33
    expect refusal_of("""
      with added as (insert into refund values (9, 1, 'X', '2026-03-12', 66)),
        items as (insert into refund_item values (9, 1, 0, 2))
      insert into refund_district values (9, 1, '2026-03-12', 'FR', 666, 66)
      """)
      .contains("all_back_is_all_refunded")

    expect refusal_of("""
      with added as (insert into refund values (9, 1, 'X', '2026-03-12', 67)),
        items as (insert into refund_item values (9, 1, 0, 2))
      insert into refund_district values (9, 1, '2026-03-12', 'FR', 666, 67)
      """)
      == "it wasn't refused"
  })
}
