// Runs generated histories on the server and on a plain model, which is written from SPEC.md and
// README.md and uses none of the server's logic. The world is small, so that entries overlap.
import json
import keys
import random
import server/scenarios
import ./assessment { Item }
import ./money { FourPlaces }
import ./samples { during, march, since }
import ./scene { add_district, admin, give_back, sell, with_server }
import ./tax_table { Period }

with scenarios
with Keys, keys.KeyChecks = scene.secrets()

const districts: List<Text> = ["BUS", "FR"]
const postal_codes: List<Text> = ["10001", "10002"]
const categories: List<Text> = ["food", "toys", "tools"]
const last_day = 8
const no_end = 99
const any_category: Str = ""
const any_price = 999_999

type Kind = rates | memberships | exemptions | holidays

// `subject` is a postal code or a category, and `number` is a rate's millionths or a price limit.
data Entry {
  id: Int = 0,
  kind: Kind,
  district: Text,
  subject: Text,
  number: Int,
  first: Int,
  last: Int,
}

data Sale {
  day: Int,
  postal_code: Text,
  items: List<Item>,
  left: List<Int>,
  tax: Map<Text, Int> = Map(),
  rates: Map<Text, Int> = Map(),
}

// Tax that was collected, or refunded if it's negative.
data Movement { sale: Int, district: Text, day: Int, cents: Int }

data Model { entries: List<Entry> = [], sales: List<Sale> = [], ledger: List<Movement> = [] }

fn Model.in_force(self, kind: Kind, district: Str, day: Int) -> List<Entry> {
  @entries.filter(e => e.kind == kind and e.district == district and e.first <= day <= e.last)
}

fn Model.rate(self, district: Str, day: Int) -> Entry? {
  @in_force(:rates, district, day).sorted_by(rate => rate.first).last()
}

// Returns none if the sale is outside the district.
fn Model.tax(self, district: Str, sale: Sale) -> Int? {
  areas = @in_force(:memberships, district, sale.day)
  if not areas.any(area => area.subject == sale.postal_code) { return none }

  var taxable = 0
  for item in sale.items {
    is_exempt = @in_force(:exemptions, district, sale.day).any(e => e.subject == item.category)
    is_spared = @in_force(:holidays, district, sale.day).any(
      e => (e.subject == any_category or e.subject == item.category)
        and item.price_cents <= e.number
    )
    if not is_exempt and not is_spared { taxable += item.price_cents * item.quantity }
  }

  (taxable * (@rate(district, sale.day)?.number else 0) + 500_000) / 1_000_000
}

fn pick(edit rng: random.Rng, choices: [Text]) -> Text { choices[rng.below(choices.size)] }

fn draw_days(edit rng: random.Rng) -> (Int, Int) {
  first = 1 + rng.below(last_day)
  (first, if rng.below(2) == 0 { no_end } else { first + rng.below(4) })
}

fn Entry.period(self) -> Period {
  if @last == no_end { since(@first) } else { during(@first, @last) }
}

fn Entry.body(self) -> Text {
  var body = json.object().put("period", @period())
  match @kind {
    :rates => body = body.put("percent", FourPlaces.units(@number))
    :memberships => body = body.put("postal_code", @subject)
    :exemptions => body = body.put("category", @subject)
    :holidays => {
      if @subject != any_category { body = body.put("category", @subject) }
      if @number != any_price { body = body.put("max_price_cents", @number) }
    }
  }

  body.finish()
}

fn Model.clashes(self, new: Entry) -> Bool {
  @entries.any(
    e => e.kind == new.kind and e.district == new.district and e.id != new.id and match e.kind {
      :rates => e.first == new.first
      :holidays => e.first == new.first and e.subject == new.subject and e.number == new.number
      :memberships | :exemptions =>
        e.subject == new.subject and e.first <= new.last and new.first <= e.last
    }
  )
}

fn Model.add_entry(edit self, edit rng: random.Rng, kind: Kind) {
  district = pick(edit rng, districts)
  subject = pick(edit rng, if kind is :memberships { postal_codes } else { categories })
  number = if kind is :rates { 12_345 * rng.below(8) } else { 333 * rng.below(4) }
  (first, last) = draw_days(edit rng)
  var entry = Entry { kind, district, subject, number, first, last }
  if kind is :holidays and rng.below(3) == 0 { entry.subject = any_category }
  if kind is :holidays and rng.below(3) == 0 { entry.number = any_price }

  reply = admin().post("/districts/{district}/{kind}", entry.body())
  expect reply.status() == if @clashes(entry) { 409 } else { 201 }
  if not @clashes(entry) { @entries.push(Entry { ..entry, id: reply.int_at("id") }) }
}

// An entry is deleted, ended early, left open, or moved to other days altogether.
fn Model.change_entry(edit self, edit rng: random.Rng) {
  if @entries.is_empty() { return }
  at = rng.below(@entries.size)
  var entry = copy @entries[at]
  path = "/{entry.kind}/{entry.id}"
  match rng.below(5) {
    0 => {
      expect admin().delete(path).status() == 204
      @entries.remove(at)
      return
    }
    1 => entry.last = min(entry.last, entry.first + rng.below(4))
    2 => entry.last = no_end
    else => (entry.first, entry.last) = draw_days(edit rng)
  }

  expect admin().put("{path}/period", json.encode(entry.period())).status()
    == if @clashes(entry) { 409 } else { 204 }
  if not @clashes(entry) { @entries[at] = entry }
}

fn Model.add_sale(edit self, edit rng: random.Rng) {
  var items = List<Item>()
  for _ in 0..=rng.below(3) {
    category = pick(edit rng, categories)
    items.push(Item { category, price_cents: 333 * rng.below(5), quantity: 1 + rng.below(3) })
  }

  (day, postal_code) = (1 + rng.below(last_day), pick(edit rng, postal_codes))
  var sale = Sale { day, postal_code, items, left: items.map(item => Int(item.quantity)) }
  for district in districts {
    cents = @tax(district, sale) else continue
    sale.tax[district] = cents
    sale.rates[district] = @rate(district, day)?.number else 0
    @ledger.push(Movement { sale: @sales.size, district, day, cents })
  }

  reply = sell("{@sales.size}", day, items, postal_code)
  expect district_amounts(reply) == sale.tax
  @sales.push(sale)
}

fn district_amounts(reply: scenarios.Reply) -> Map<Text, Int> {
  var amounts = Map<Text, Int>()
  for at in 0..reply.int_at("districts.size") {
    amounts[reply.text_at("districts.{at}.district")] = reply.int_at("districts.{at}.tax_cents")
  }

  expect amounts.values().sum() == reply.int_at("tax_cents")
  amounts
}

// The model doesn't say how a piece is rounded, only what the pieces have to come to.
fn Model.return_piece(edit self, edit rng: random.Rng, at: Int) {
  edit sale = @sales[at]
  item = rng.below(sale.items.size)
  (quantity, day) = (1 + rng.below(2), sale.day + rng.below(3))
  reply = give_back("{at}", "R{sale.left.sum()}", day, [(item, quantity)])
  expect reply.status() == if quantity > sale.left[item] { 409 } else { 201 }
  if quantity > sale.left[item] { return }

  sale.left[item] -= quantity
  refunded = district_amounts(reply)
  expect refunded.keys() == sale.tax.keys()
  for district, cents in refunded {
    @ledger.push(Movement { sale: at, district, day, cents: -cents })
    kept = @ledger.filter(m => m.sale == at and m.district == district).sum(m => m.cents)
    expect if sale.left.sum() == 0 { kept == 0 } else { kept >= 0 }
  }
}

fn Model.check_owed(self, first: Int, last: Int) {
  reply = admin().get("/reports/owed?from={march(first)}&through={march(last)}")
  for at, district in districts {
    movements = @ledger.filter(m => m.district == district and first <= m.day <= last)
    expect reply.int_at("items.{at}.owed_cents") == movements.sum(m => m.cents)
  }
}

fn Model.check_affected(self, rate: Entry) {
  var expected = List<(Text, Int)>(), listed = List<(Text, Int)>(), after = ""
  for at, sale in @sales {
    if @rate(rate.district, sale.day) != some(rate) { continue }
    if sale.rates.get(rate.district) == some(rate.number) { continue }
    due = @tax(rate.district, sale) else continue
    shortfall = due - (sale.tax.get(rate.district) else 0)
    if shortfall != 0 { expected.push(("{at}", shortfall)) }
  }

  loop {
    page = json.parse(admin().get("/rates/{rate.id}/affected-sales?limit=2&after={after}").body)
    for sale in page.at("items").items() {
      listed.push((sale.at("reference").text(), sale.at("shortfall_cents").int()))
    }

    after = page.at("next").opt_text() else break
  }

  expect listed.sorted() == expected.sorted()
}

test "the server agrees with a plain model" {
  set_time_limit(5m)
  var rng = random.new(each(0..12)), model = Model {}
  with_server(() => {
    for district in districts { add_district(district) }
    for _ in 0..150 {
      match rng.below(20) {
        0..=2 => model.add_entry(edit rng, :rates)
        3..=4 => model.add_entry(edit rng, :memberships)
        5 => model.add_entry(edit rng, :exemptions)
        6 => model.add_entry(edit rng, :holidays)
        7..=9 => model.change_entry(edit rng)
        10..=14 if not model.sales.is_empty() =>
          model.return_piece(edit rng, rng.below(model.sales.size))
        else => model.add_sale(edit rng)
      }
    }

    latest = model.sales.size - 1
    while model.sales[latest].left.sum() > 0 { model.return_piece(edit rng, latest) }

    for (first, last) in [(1, 31), (1, 4), (5, 5), (6, 9)] { model.check_owed(first, last) }
    for entry in model.entries {
      if entry.kind is :rates { model.check_affected(entry) }
    }
  })
}
