// Helpers for the tests that run the real server beside an empty database, on a simulated network
// and clock.
import error
import json { Json }
import keys { FakeKeys }
import sql
import tasks
import server/db { Schema }
import server/scenarios { Reply, TestClient, as_user }
import server/test_db
import ./assessment { Item }
import ./database
import ./main
import ./money { Percent }
import ./refund { Piece }
import ./samples { all_year, day_of, since }
import ./tax_table { Membership, Rate }

const admin_token: Str = "the admin's token for tests"

// The test database accepts any client, so its password is empty.
pub fn secrets() -> FakeKeys {
  FakeKeys.with_keys([("DATABASE_URL", "".bytes), ("ADMIN_TOKEN", admin_token.bytes)])
}

pub fn with_server(scene: fn()) { test_db.run(main.main, database.Migrations.steps, scene) }

pub fn with_token(name: Str, token: Str) -> TestClient {
  as_user(name).with_header("authorization", "Bearer {token}")
}

pub fn admin() -> TestClient { with_token("admin", admin_token) }

pub fn add_account(name: Str, role: Str) -> TestClient {
  body = json.object().put("name", name).put("role", role).finish()
  id = admin().post("/accounts", body).int_at("id")
  with_token(name, admin().post("/accounts/{id}/token", "").text_at("token"))
}

pub fn add_district(code: Str) {
  body = json.object().put("code", code).put("name", code).put("kind", "special").finish()
  expect admin().post("/districts", body).status() == 201
}

// Returns the new entry's path, such as /rates/3.
pub fn enter<T: Json>(district: Str, kind: Str, entry: T) -> Text {
  reply = admin().post("/districts/{district}/{kind}", json.encode(entry))
  expect reply.status() == 201
  "/{kind}/{reply.int_at("id")}"
}

// Adds a district that has contained 10001, at one rate, since `first`. Returns the rate's path.
pub fn add_flat_district(code: Str, percent: Percent, first: Str = "03-01") -> Text {
  add_district(code)
  _ = enter(code, "memberships", Membership { postal_code: "10001", period: since(first) })
  enter(code, "rates", Rate { percent, period: since(first) })
}

pub fn order_body(reference: Str, day: Str, items: [Item], postal_code: Str = "10001") -> Text {
  json.object()
    .put("reference", reference)
    .put("postal_code", postal_code)
    .put("sold_on", day_of(day))
    .put("items", items)
    .finish()
}

pub fn post_order(reference: Str, day: Str, items: [Item], postal_code: Str = "10001") -> Reply {
  admin().post("/orders", order_body(reference, day, items, postal_code))
}

pub fn sell(reference: Str, day: Str, items: [Item], postal_code: Str = "10001") {
  expect post_order(reference, day, items, postal_code).status() == 201
}

// Each piece is an item's position and a quantity.
pub fn post_return(order: Str, reference: Str, day: Str, pieces: [(Int, Int)]) -> Reply {
  body = json.object()
    .put("reference", reference)
    .put("returned_on", day_of(day))
    .put("items", pieces.map(((item, quantity)) => Piece { item, quantity }))
    .finish()

  admin().post("/orders/{order}/returns", body)
}

pub fn return_one(order: Str, reference: Str, day: Str, item: Int = 0) {
  expect post_return(order, reference, day, [(item, 1)]).status() == 201
}

// Follows a list to its end, and returns the JSON of each page's items.
pub fn pages_of(path: Str, limit: Int) -> List<List<Text>> {
  first_page = "{path}{if path.has('?') { "&" } else { "?" }}limit={limit}"
  var pages = List<List<Text>>(), after = ""
  loop {
    page = json.parse(admin().get("{first_page}&after={after}").body)
    pages.push(page.at("items").items().map(item => item.json()))
    after = page.at("next").opt_text() else return pages
  }
}

pub fn items_of(path: Str, limit: Int) -> List<Text> {
  pages_of(path, limit).flat_map(page => page)
}

// Sends a write straight to the database, and returns why it was refused.
pub fn refusal_of(statement: Sql) -> Text {
  with db.Pool = db.new_pool(), db.Db = test_db.of_scene() {
    _ = db.execute(db.unchecked(statement)) catch e { return e.operator_message() }
  }

  "it wasn't refused"
}

// A statement takes none of a test's time, so this makes some slow by holding a lock, for 2 s.
pub fn stall(lock: Sql) {
  with db.Pool = db.new_pool(), db.Db = test_db.of_scene() {
    db.transaction_no_retry(tx => {
      tx.execute(db.unchecked(lock))
      scenarios.wait(2s)
    })
  }
}

// Sends a crowd of requests while `begin` holds a lock, and calls `meanwhile` when they've all
// arrived.
pub fn while_stalled(begin: fn() fails error.Error, size: Size, meanwhile: fn(), send: fn(Int)) {
  _ = tasks.map_index(size + 2, i => match i {
    0 => begin()
    1 => {
      scenarios.wait(1s)
      meanwhile()
    }
    else => {
      scenarios.wait(500ms)
      send(i - 2)
    }
  })
}

pub fn expect_prompt(work: fn()) {
  began = Clock.monotonic()
  work()
  expect Clock.monotonic() - began < 500ms
}

// The list at this path refuses missing, bad and backward dates, just as the totals owed do.
pub fn expect_bad_dates_refused(path: Str) {
  queries: [Str] = [
    "from=2026-01-01",
    "through=2026-12-31",
    "from=2026-02-30&through=2026-12-31",
    "from=0000-01-01&through=2026-12-31",
    "from=2026-03-02&through=2026-03-01",
  ]

  for query in queries {
    reply = admin().get("{path}?{query}")
    expect reply.status() == 400 and reply.body == admin().get("/reports/owed?{query}").body
  }
}

// Each row of a list that has one page is its name, and then these amounts.
pub fn amounts_in(path: Str, name: Str, amounts: [Str]) -> List<Text> {
  page = json.parse(admin().get(path).body)
  expect page.at("next").opt_text() is none
  page.at("items").items().map(row => {
    "{row.at(name).text()}: {amounts.map(amount => "{row.at(amount).int()}").join(", ")}"
  })
}

pub fn affected(district: Str, dates: Str = all_year) -> List<Text> {
  amounts_in("/districts/{district}/affected-sales?{dates}", "reference", [
    "charged_cents", "due_cents", "shortfall_cents", "shortfall_after_returns_cents",
  ])
}
