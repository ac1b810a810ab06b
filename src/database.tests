import keys
import sql
import server/scenarios
import server/test_db
import ./filing_scene { add_state_and_city, post_filing }
import ./main
import ./samples { toys }
import ./scene {
  add_district, add_flat_district, admin, post_return, refusal_of, return_one, sell, with_server,
}

with scenarios
with Keys, keys.KeyChecks = scene.secrets()

// None of these upsets a sum. Sale 1 has two items, and refund 1 returned the first.
fn expect_nothing_can_be_added() {
  expect refusal_of("insert into sale_item values (1, 2, 'toys', 100, 1)")
    .contains("sale_is_closed")
  expect refusal_of(
    "insert into sale_district values (1, '2026-03-10', 'NEW', 0, 0, 0, '\{taxed,taxed}', '\{0,0}')"
  ).contains("sale_is_closed")
  expect refusal_of("insert into refund_item values (1, 1, 1, 1)").contains("refund_is_closed")
}

test "nothing is added to a sale or a refund once it's recorded" {
  with_server(() => {
    _ = add_flat_district("FR", 10)
    add_district("NEW")
    sell("A", "03-10", [toys(100), toys(200)])
    return_one("A", "R", "03-11")
    expect_nothing_can_be_added()
  })
}

// These are the steps of the first release.
const first_steps = 26

test "an older release's sale is closed too, and can still be returned and filed" {
  rows: Sql = """
    with districts as (insert into district select code, code, 'city' from unnest(array['FR', 'BUS', 'NEW']) code),
      sold as (insert into sale values (default, 'A', '10001', '2026-03-10', 30)),
      items as (insert into sale_item values (1, 0, 'toys', 100, 1), (1, 1, 'toys', 200, 1)),
      charged as (insert into sale_district values
        (1, '2026-03-10', 'FR', 10, 300, 30, array['taxed', 'taxed'], array[10, 20]),
        (1, '2026-03-10', 'BUS', 0, 0, 0, array['exempt', 'exempt'], array[0, 0])),
      returned as (insert into refund values (default, 1, 'R', '2026-03-11', 10)),
      pieces as (insert into refund_item values (1, 1, 0, 1))
    insert into refund_district values (1, 1, '2026-03-11', 'FR', 100, 10)
    """

  test_db.run(main.main, Migrations.steps[..first_steps], inserts: [rows], () => {
    expect admin().get("/orders/A").int_at("tax_cents") == 30
    expect_nothing_can_be_added()

    // The server refunds every district of a sale, so only rows like these leave room for another.
    expect refusal_of("insert into refund_district values (1, 1, '2026-03-11', 'BUS', 0, 0)")
      .contains("refund_is_closed")

    expect post_return("A", "R2", "03-12", [(1, 1)]).int_at("tax_cents") == 20

    filing = post_filing("03-01", "03-11", "FR")
    expect ["sales.gross_cents", "returns.gross_cents", "payable_cents"].map(
      name => filing.int_at(name)
    ) == [300, 100, 20]
  })
}

test "no row of a sale or a refund is updated, and no district is taken off one" {
  with_server(() => {
    _ = add_flat_district("FR", 0)
    for reference in ["A", "B"] { sell(reference, "03-10", [toys(100)]) }
    return_one("A", "R", "03-11")

    names: [Literal] = [
      "sale", "sale_item", "sale_district", "refund", "refund_item", "refund_district",
    ]
    for name in names {
      column: Sql = if name == "sale" { "reference" } else { "sale_id" }
      expect refusal_of("update {Sql.name(name)} set {column} = {column}")
        .contains("{name}_is_final")
    }

    expect refusal_of("delete from sale_district where sale_id = 2")
      .contains("sale_district_is_kept")
    expect refusal_of("delete from refund_district").contains("refund_district_is_kept")
  })
}

test "no stored token signs in to the account of ADMIN_TOKEN, even one from an older release" {
  tokens: Sql = """
    with added as (insert into account values (default, 'ann', 'admin', sha256('ann-token')))
    update account set token_hash = sha256('spare-token') where id = 1
    """

  test_db.run(main.main, Migrations.steps[..first_steps], inserts: [tokens], () => {
    expect scene.with_token("spare", "spare-token").get("/districts").status() == 401
    expect scene.with_token("ann", "ann-token").get("/districts").status() == 200
    expect refusal_of("update account set token_hash = sha256('another') where id = 1")
      .contains("admin_token_is_not_stored")
  })
}

// ## Filings

test "the database refuses to change a filing, or to keep one that's out of turn" {
  with_server(() => {
    add_district("ST")
    _ = post_filing("03-01", "03-31")
    expect refusal_of("update filing set ends_on = ends_on + 1").contains("filing_is_final")
    expect refusal_of("delete from filing").contains("filing_is_kept")
    for day in ["2026-02-28", "2026-03-31", "2026-04-02"] {
      expect refusal_of("insert into filing values (9, 'ST', {day}::text::date, {day}::text::date)")
        .contains("filing_follows_last")
    }
  })
}

test "the database lets the newest filing that stands be withdrawn, for good and with no other change" {
  with_server(() => {
    add_district("ST")
    _ = (post_filing("03-01", "03-31"), post_filing("04-01", "04-30"))
    expect refusal_of("update filing set withdrawn = true where id = 1")
      .contains("newest_is_withdrawn_first")
    expect refusal_of("update filing set withdrawn = true, ends_on = ends_on + 1 where id = 2")
      .contains("filing_is_final")
    expect refusal_of("update filing set withdrawn = true, recorded_in = '1' where id = 2")
      .contains("filing_is_final")
    expect refusal_of("insert into filing values (9, 'ST', '2026-04-01', '2026-04-15')")
      .contains("filing_start_is_taken_once")

    expect refusal_of("update filing set withdrawn = true where id = 2") == "it wasn't refused"
    expect refusal_of("update filing set withdrawn = false where id = 2")
      .contains("filing_is_final")
    expect refusal_of("delete from filing where id = 2").contains("filing_is_kept")
    expect refusal_of("insert into filing values (9, 'ST', '2026-05-01', '2026-05-31')")
      .contains("filing_follows_last")
    expect refusal_of("insert into filing values (9, 'ST', '2026-04-01', '2026-04-15')")
      == "it wasn't refused"
  })
}

// Saves an April of one batch, whose lines have no tax.
fn refusal_of_batch(kind: Str, ids: [Int], gross_cents: Int = 0, tax_cents: Int = 0) -> Text {
  refusal_of("""
    with april as (insert into filing values (9, 'ST', '2026-04-01', '2026-04-30'))
    insert into filing_batch values (9, 'ST', 1, {kind}, true, {ids.size}, {gross_cents}, 0, 0, 0,
      {tax_cents}, {ids}::bigint[], {ids.map(_ => 0)}::bigint[])
    """)
}

test "the database refuses to change a filing's lines or totals, or to file anything twice" {
  with_server(() => {
    add_state_and_city()
    sell("A", "03-10", [toys(100)])
    return_one("A", "R", "03-10")
    _ = post_filing("03-01", "03-31")
    expect refusal_of("update filing_batch set count = count").contains("filing_batch_is_final")
    expect refusal_of("delete from filing_batch").contains("filing_batch_is_kept")
    expect refusal_of("""
      insert into filing_batch
      values (1, 'ST', 3, 'adjustment', false, 1, 0, 0, 0, 0, 0, array[1], array[0])
      """)
      .contains("filing_is_closed")

    expect refusal_of_batch("sale", [2, 1]).contains("filed_once")
    expect refusal_of_batch("sale", [2, 2]).contains("filed_once")
    expect refusal_of_batch("refund", [1]).contains("filed_once")
    expect refusal_of_batch("adjustment", [1, 1]).contains("filed_once")
    expect refusal_of_batch("adjustment", [1], gross_cents: 1).contains("gross_adds_up")
    expect refusal_of_batch("adjustment", [1], tax_cents: 1).contains("filing_adds_up")
  })
}

test "the database lets a sale be filed again only if the filing that took it is withdrawn" {
  with_server(() => {
    add_state_and_city()
    sell("A", "03-10", [toys(100)])
    sell("B", "04-10", [toys(100)])
    _ = (post_filing("03-01", "03-31"), post_filing("04-01", "04-30"))
    _ = refusal_of("update filing set withdrawn = true where id = 2")
    expect refusal_of_batch("sale", [1]).contains("filed_once")
    expect refusal_of_batch("sale", [2, 2]).contains("filed_once")
    expect refusal_of_batch("sale", [2]) == "it wasn't refused"
  })
}

// These are the steps of the last release that had no withdrawals.
const steps_before_withdrawals = 44

test "an older release's filing stands, and can be withdrawn and filed again" {
  rows: Sql = """
    with districts as (insert into district values ('FR', 'FR', 'state')),
      sold as (insert into sale values (default, 'A', '10001', '2026-03-10', 10)),
      items as (insert into sale_item values (1, 0, 'toys', 100, 1)),
      charged as (insert into sale_district
        values (1, '2026-03-10', 'FR', 10, 100, 10, array['taxed'], array[10])),
      filed as (insert into filing values (default, 'FR', '2026-03-01', '2026-03-31'))
    insert into filing_batch values (1, 'FR', 1, 'sale', false, 1, 100, 0, 0, 100, 10, array[1], array[10])
    """

  test_db.run(main.main, Migrations.steps[..steps_before_withdrawals], inserts: [rows], () => {
    replies = [
      post_filing("03-01", "03-31", "FR"),
      admin().post("/filings/1/withdrawal", ""),
      post_filing("03-01", "03-31", "FR"),
    ]

    expect replies.map(reply => (reply.int_at("id"), reply.json_at("withdrawn")))
      == [(1, "false"), (1, "true"), (2, "false")]
    expect replies.all(reply => reply.int_at("payable_cents") == 10)
  })
}
