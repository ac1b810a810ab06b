import keys
import sql
import server/scenarios
import server/test_db
import ./main
import ./samples { all_of_march, toys }
import ./scene {
  add_district, add_flat_district, admin, post_return, refusal_of, return_one, sell, with_server,
}

with scenarios
with Keys, keys.KeyChecks = scene.secrets()

// None of these upsets a sum. Sale 1 has two items, and refund 1 returned the first.
fn expect_nothing_can_be_added() {
  expect refusal_of("insert into sale_item values (1, 2, 'toys', 100, 1)")
    .contains("sale_is_closed")
  expect refusal_of(
    "insert into sale_district values (1, '2026-03-10', 'NEW', 0, 0, 0, '\{taxed,taxed}', '\{0,0}')"
  ).contains("sale_is_closed")
  expect refusal_of("insert into refund_item values (1, 1, 1, 1)").contains("refund_is_closed")
}

test "nothing is added to a sale or a refund once it's recorded" {
  with_server(() => {
    _ = add_flat_district("FR", 10)
    add_district("NEW")
    sell("A", "03-10", [toys(100), toys(200)])
    return_one("A", "R", "03-11")
    expect_nothing_can_be_added()
  })
}

// These are the steps of the first release.
const first_steps = 26

test "an older release's sale is closed too, and can still be returned and filed" {
  rows: Sql = """
    with districts as (insert into district select code, code, 'city' from unnest(array['FR', 'BUS', 'NEW']) code),
      sold as (insert into sale values (default, 'A', '10001', '2026-03-10', 30)),
      items as (insert into sale_item values (1, 0, 'toys', 100, 1), (1, 1, 'toys', 200, 1)),
      charged as (insert into sale_district values
        (1, '2026-03-10', 'FR', 10, 300, 30, array['taxed', 'taxed'], array[10, 20]),
        (1, '2026-03-10', 'BUS', 0, 0, 0, array['exempt', 'exempt'], array[0, 0])),
      returned as (insert into refund values (default, 1, 'R', '2026-03-11', 10)),
      pieces as (insert into refund_item values (1, 1, 0, 1))
    insert into refund_district values (1, 1, '2026-03-11', 'FR', 100, 10)
    """

  test_db.run(main.main, Migrations.steps[..first_steps], inserts: [rows], () => {
    expect admin().get("/orders/A").int_at("tax_cents") == 30
    expect_nothing_can_be_added()

    // The server refunds every district of a sale, so only rows like these leave room for another.
    expect refusal_of("insert into refund_district values (1, 1, '2026-03-11', 'BUS', 0, 0)")
      .contains("refund_is_closed")

    expect post_return("A", "R2", "03-12", [(1, 1)]).int_at("tax_cents") == 20

    filing = admin().post("/districts/FR/filings", `{"from":"2026-03-01","through":"2026-03-11"}`)
    expect ["sales.gross_cents", "returns.gross_cents", "payable_cents"].map(
      name => filing.int_at(name)
    ) == [300, 100, 20]
  })
}

test "no row of a sale or a refund is updated, and no district is taken off one" {
  with_server(() => {
    _ = add_flat_district("FR", 0)
    for reference in ["A", "B"] { sell(reference, "03-10", [toys(100)]) }
    return_one("A", "R", "03-11")

    names: [Literal] = [
      "sale", "sale_item", "sale_district", "refund", "refund_item", "refund_district",
    ]
    for name in names {
      column: Sql = if name == "sale" { "reference" } else { "sale_id" }
      expect refusal_of("update {Sql.name(name)} set {column} = {column}")
        .contains("{name}_is_final")
    }

    expect refusal_of("delete from sale_district where sale_id = 2")
      .contains("sale_district_is_kept")
    expect refusal_of("delete from refund_district").contains("refund_district_is_kept")
  })
}

test "no stored token signs in to the account of ADMIN_TOKEN, even one from an older release" {
  tokens: Sql = """
    with added as (insert into account values (default, 'ann', 'admin', sha256('ann-token')))
    update account set token_hash = sha256('spare-token') where id = 1
    """

  test_db.run(main.main, Migrations.steps[..first_steps], inserts: [tokens], () => {
    expect scene.with_token("spare", "spare-token").get("/districts").status() == 401
    expect scene.with_token("ann", "ann-token").get("/districts").status() == 200
    expect refusal_of("update account set token_hash = sha256('another') where id = 1")
      .contains("admin_token_is_not_stored")
  })
}

// These are the steps of the last release that had no withdrawals.
const steps_before_withdrawals = 44

test "an older release's filing stands, and can be withdrawn and filed again" {
  rows: Sql = """
    with districts as (insert into district values ('FR', 'FR', 'state')),
      sold as (insert into sale values (default, 'A', '10001', '2026-03-10', 10)),
      items as (insert into sale_item values (1, 0, 'toys', 100, 1)),
      charged as (insert into sale_district
        values (1, '2026-03-10', 'FR', 10, 100, 10, array['taxed'], array[10])),
      filed as (insert into filing values (default, 'FR', '2026-03-01', '2026-03-31'))
    insert into filing_batch values (1, 'FR', 1, 'sale', false, 1, 100, 0, 0, 100, 10, array[1], array[10])
    """

  test_db.run(main.main, Migrations.steps[..steps_before_withdrawals], inserts: [rows], () => {
    replies = [
      admin().post("/districts/FR/filings", all_of_march),
      admin().post("/filings/1/withdrawal", ""),
      admin().post("/districts/FR/filings", all_of_march),
    ]

    expect replies.map(reply => (reply.int_at("id"), reply.json_at("withdrawn")))
      == [(1, "false"), (1, "true"), (2, "false")]
    expect replies.all(reply => reply.int_at("payable_cents") == 10)
  })
}
