// Many of the accountants' requests at once, beside checkout and beside each other.
import keys
import tasks
import server/db
import server/scenarios
import server/test_db
import ./samples { toys }
import ./scene { add_district, admin, give_back, sell, with_server }

with scenarios
with Keys, keys.KeyChecks = scene.secrets()

const in_march: Str = "from=2027-03-01&through=2027-03-31"

// A statement takes none of a test's time, so this makes the accountants' ones slow, for 2 s. An
// order that's in no district, and its return, don't need these tables.
fn stall_accountants() {
  with db.Pool = db.new_pool(), db.Db = test_db.of_scene() {
    db.transaction_no_retry(tx => {
      tx.execute("lock table district, filing")
      scenarios.wait(2s)
    })
  }
}

fn expect_prompt(work: fn()) {
  began = Clock.monotonic()
  work()
  expect Clock.monotonic() - began < 500ms
}

fn expect_checkout_open() {
  expect_prompt(() => {
    expect sell("A", 10, [toys(1000)], "99999").status() == 201
    expect give_back("A", "R", 11, [(0, 1)]).status() == 201
  })
}

test "fourteen cities' lists at once don't hold up an order or a return" {
  with_server(() => {
    for city in 0..14 { add_district("C{city}") }
    _ = tasks.map_index(16, i => match i {
      14 => stall_accountants()
      15 => {
        scenarios.wait(1s)
        expect_checkout_open()
      }
      else => {
        scenarios.wait(500ms)
        expect admin().get("/districts/C{i}/affected-sales?{in_march}").json_at("items") == "[]"
      }
    })
  })
}
