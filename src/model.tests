// Runs generated histories on the server and on a plain model, which is written from SPEC.md,
// README.md and NOTES.md, and uses none of the server's logic. The world is small, so that entries
// overlap.
import json
import keys
import random
import server/scenarios
import ./assessment { Item }
import ./money { FourPlaces }
import ./samples { during, march, since }
import ./scene {
  add_district, admin, affected, items_of, pages_of, post_order, post_return, with_server,
}
import ./tax_table { Period }

with scenarios
with Keys, keys.KeyChecks = scene.secrets()

const districts: List<Text> = ["BUS", "FR"]
const postal_codes: List<Text> = ["10001", "10002"]
const categories: List<Text> = ["food", "toys", "tools"]
const last_day = 8
const no_end = 99
const any_category: Str = ""
const any_price = 999_999

type Kind = rates | memberships | exemptions | holidays

// `subject` is a postal code or a category, and `number` is a rate's millionths or a price limit.
data Entry {
  id: Int = 0,
  kind: Kind,
  district: Text,
  subject: Text,
  number: Int,
  first: Int,
  last: Int,
}

// How a district treats one of a sale's items. The price is for a unit, and is 0 if that isn't
// taxed.
data Line { treatment: Text, taxed_price: Int, tax: Int }
data Charge { rate: Int, lines: List<Line> }

data Sale {
  day: Int,
  postal_code: Text,
  items: List<Item>,
  back: List<Int>,                       // how many units of each item have been returned
  returns: List<(Int, List<Int>)> = [],  // each one's day, and its units of each item
  charges: Map<Text, Charge> = Map(),
  reply: Text = "",
  return_replies: List<Text> = [],
}

data Amounts { taxable: Int, tax: Int }
data Movement { district: Text, day: Int, is_refund: Bool, amounts: Amounts }

// A sale, a return or an adjustment, as one district files it. `prices` are by treatment.
data Filable {
  district: Text,
  kind: Text,
  sale: Int,
  reference: Text,
  day: Int,
  tax: Int,
  prices: Map<Text, Int> = Map(),
}

data Filing {
  district: Text,
  first: Int,
  last: Int,
  lines: List<Filable>,
  id: Int? = none,
  is_withdrawn: Bool = false,
}

data Model {
  entries: List<Entry> = [],
  sales: List<Sale> = [],
  ledger: List<Movement> = [],
  recorded: List<Filable> = [],
  filings: List<Filing> = [],
}

fn Model.in_force(self, kind: Kind, district: Str, day: Int) -> List<Entry> {
  @entries.filter(e => e.kind == kind and e.district == district and e.first <= day <= e.last)
}

fn Model.rate(self, district: Str, day: Int) -> Entry? {
  @in_force(:rates, district, day).sorted_by(rate => rate.first).last()
}

fn Model.treatment(self, district: Str, day: Int, item: Item) -> Text {
  if @in_force(:exemptions, district, day).any(e => e.subject == item.category) { return "exempt" }
  is_spared = @in_force(:holidays, district, day).any(
    e => (e.subject == any_category or e.subject == item.category) and item.price_cents <= e.number
  )

  if is_spared { "holiday" } else { "taxed" }
}

fn nearest(numerator: Int, denominator: Int) -> Int {
  numerator / denominator + if 2 * (numerator % denominator) >= denominator { 1 } else { 0 }
}

// Returns none if the sale is outside the district.
fn Model.charge(self, district: Str, sale: Sale) -> Charge? {
  areas = @in_force(:memberships, district, sale.day)
  if not areas.any(area => area.subject == sale.postal_code) { return none }

  rate = @rate(district, sale.day)?.number else 0
  var lines = List<Line>(), taxable = 0
  for item in sale.items {
    treatment = @treatment(district, sale.day, item)
    taxed_price: Int = if treatment == "taxed" { item.price_cents } else { 0 }
    taxable += taxed_price * item.quantity
    tax = nearest(taxable * rate, 1_000_000) - lines.sum(line => line.tax)
    lines.push(Line { treatment, taxed_price, tax })
  }

  Charge { rate, lines }
}

fn Sale.bought(self) -> List<Int> { @items.map(item => Int(item.quantity)) }

// Returns the part of a charge that's for these units of each item.
fn Sale.part(self, charge: Charge, units: [Int]) -> Amounts {
  var amounts = Amounts { taxable: 0, tax: 0 }
  for at, line in charge.lines {
    amounts.taxable += line.taxed_price * units[at]
    amounts.tax += nearest(line.tax * units[at], @items[at].quantity)
  }

  amounts
}

fn Sale.prices(self, charge: Charge, units: [Int]) -> Map<Text, Int> {
  var prices = Map<Text, Int>()
  for at, line in charge.lines {
    prices.get_or_insert(line.treatment, 0) += @items[at].price_cents * units[at]
  }

  prices
}

fn pick(edit rng: random.Rng, choices: [Text]) -> Text { choices[rng.below(choices.size)] }

fn draw_days(edit rng: random.Rng) -> (Int, Int) {
  first = 1 + rng.below(last_day)
  (first, if rng.below(2) == 0 { no_end } else { first + rng.below(4) })
}

fn Entry.period(self) -> Period {
  if @last == no_end { since(march(@first)) } else { during(march(@first), march(@last)) }
}

fn Entry.body(self) -> Text {
  var body = json.object().put("period", @period())
  match @kind {
    :rates => body = body.put("percent", FourPlaces.units(@number))
    :memberships => body = body.put("postal_code", @subject)
    :exemptions => body = body.put("category", @subject)
    :holidays => {
      if @subject != any_category { body = body.put("category", @subject) }
      if @number != any_price { body = body.put("max_price_cents", @number) }
    }
  }

  body.finish()
}

fn Model.clashes(self, new: Entry) -> Bool {
  @entries.any(
    e => e.kind == new.kind and e.district == new.district and e.id != new.id and match e.kind {
      :rates => e.first == new.first
      :holidays => e.first == new.first and e.subject == new.subject and e.number == new.number
      :memberships | :exemptions =>
        e.subject == new.subject and e.first <= new.last and new.first <= e.last
    }
  )
}

fn Model.add_entry(edit self, edit rng: random.Rng, kind: Kind) {
  district = pick(edit rng, districts)
  subject = pick(edit rng, if kind is :memberships { postal_codes } else { categories })
  number = if kind is :rates { 12_345 * rng.below(8) } else { 333 * rng.below(4) }
  (first, last) = draw_days(edit rng)
  var entry = Entry { kind, district, subject, number, first, last }
  if kind is :holidays and rng.below(3) == 0 { entry.subject = any_category }
  if kind is :holidays and rng.below(3) == 0 { entry.number = any_price }

  reply = admin().post("/districts/{district}/{kind}", entry.body())
  expect reply.status() == if @clashes(entry) { 409 } else { 201 }
  if not @clashes(entry) { @entries.push(Entry { ..entry, id: reply.int_at("id") }) }
}

// An entry is deleted, ended early, left open, or moved to other days altogether.
fn Model.change_entry(edit self, edit rng: random.Rng) {
  if @entries.is_empty() { return }
  at = rng.below(@entries.size)
  var entry = copy @entries[at]
  path = "/{entry.kind}/{entry.id}"
  match rng.below(5) {
    0 => {
      expect admin().delete(path).status() == 204
      @entries.remove(at)
      return
    }
    1 => entry.last = min(entry.last, entry.first + rng.below(4))
    2 => entry.last = no_end
    else => (entry.first, entry.last) = draw_days(edit rng)
  }

  expect admin().put("{path}/period", json.encode(entry.period())).status()
    == if @clashes(entry) { 409 } else { 204 }
  if not @clashes(entry) { @entries[at] = entry }
}

fn Model.add_sale(edit self, edit rng: random.Rng) {
  var items = List<Item>()
  for _ in 0..=rng.below(3) {
    category = pick(edit rng, categories)
    items.push(Item { category, price_cents: 333 * rng.below(7), quantity: 1 + rng.below(5) })
  }

  (day, postal_code) = (1 + rng.below(last_day), pick(edit rng, postal_codes))
  var sale = Sale { day, postal_code, items, back: List.filled(items.size, 0) }
  var collected = Map<Text, Amounts>()
  for district in districts {
    charge = @charge(district, sale) else continue
    collected[district] = sale.part(charge, sale.bought())
    sale.charges[district] = charge
  }

  reply = post_order("{@sales.size}", march(day), items, postal_code)
  expect district_amounts(reply) == collected
  for charged in json.parse(reply.body).at("districts").items() {
    charge = sale.charges[charged.at("district").text()]
    expect charged.at("percent").decode<FourPlaces>().units == charge.rate
    expect charged.at("items")
        .items()
        .map(item => (item.at("treatment").text(), item.at("tax_cents").int()))
      == charge.lines.map(line => (line.treatment, line.tax))
  }

  for district, amounts in collected {
    @ledger.push(Movement { district, day, is_refund: false, amounts })
    @recorded.push(Filable {
      district,
      kind: "sale",
      sale: @sales.size,
      reference: "{@sales.size}",
      day,
      tax: amounts.tax,
      prices: sale.prices(sale.charges[district], sale.bought()),
    })
  }

  @sales.push(Sale { ..sale, reply: reply.body })
}

fn district_amounts(reply: scenarios.Reply) -> Map<Text, Amounts> {
  var amounts = Map<Text, Amounts>()
  for at in 0..reply.int_at("districts.size") {
    amounts[reply.text_at("districts.{at}.district")] = Amounts {
      taxable: reply.int_at("districts.{at}.taxable_cents"),
      tax: reply.int_at("districts.{at}.tax_cents"),
    }
  }

  expect amounts.values().sum(one => one.tax) == reply.int_at("tax_cents")
  amounts
}

// Returns some units of one or two items, which may be more than are left.
fn Model.return_pieces(edit self, edit rng: random.Rng, at: Int) {
  edit sale = @sales[at]
  var chosen = List.filled_by(sale.items.size, item => Int(item))
  rng.shuffle(edit chosen)
  pieces = chosen.first_items(1 + rng.below(2)).map(item => (item, 1 + rng.below(2)))
  var back = copy sale.back
  for (item, quantity) in pieces { back[item] += quantity }
  is_too_many = pieces.any(((item, _)) => back[item] > sale.items[item].quantity)

  (reference, day) = ("R{sale.return_replies.size}", sale.day + rng.below(3))
  reply = post_return("{at}", reference, march(day), pieces)
  expect reply.status() == if is_too_many { 409 } else { 201 }
  if is_too_many { return }

  var refunded = Map<Text, Amounts>()
  for district, charge in sale.charges {
    (before, after) = (sale.part(charge, sale.back), sale.part(charge, back))
    refunded[district] = Amounts {
      taxable: after.taxable - before.taxable,
      tax: after.tax - before.tax,
    }
  }

  expect district_amounts(reply) == refunded
  if rng.below(4) == 0 {
    expect post_return("{at}", reference, march(day), pieces).body == reply.body
  }

  units = List.filled_by(back.size, item => back[item] - sale.back[item])
  for district, amounts in refunded {
    @ledger.push(Movement { district, day, is_refund: true, amounts })
    @recorded.push(Filable {
      district,
      kind: "return",
      sale: at,
      reference,
      day,
      tax: -amounts.tax,
      prices: sale.prices(sale.charges[district], units),
    })
  }

  sale.back = back
  sale.returns.push((day, units))
  sale.return_replies.push(reply.body)
}

// A sale and its returns still read as they first did, and a refused return has left no trace.
fn Model.check_recorded(self) {
  for at, sale in @sales {
    expect admin().get("/orders/{at}").body == sale.reply
    expect admin().get("/orders/{at}/returns").json_at("items")
      == "[{sale.return_replies.join(",")}]"
  }
}

// This goes by the server's own replies, so it holds however the model rounds.
fn Sale.check_refunds(self) {
  for charged in json.parse(@reply).at("districts").items() {
    var kept = charged.at("tax_cents").int()
    for reply in @return_replies {
      for refunded in json.parse(reply).at("districts").items() {
        if refunded.at("district").text() == charged.at("district").text() {
          kept -= refunded.at("tax_cents").int(min: 0)
        }
      }
    }

    expect if @back == @bought() { kept == 0 } else { kept >= 0 }
  }
}

fn Model.check_owed(self, first: Int, last: Int) {
  reply = admin().get("/reports/owed?from={march(first)}&through={march(last)}")
  expect reply.int_at("items.size") == districts.size
  for at, district in districts {
    movements = @ledger.filter(m => m.district == district and first <= m.day <= last)
    sold = movements.filter(m => not m.is_refund).map(m => m.amounts)
    returned = movements.filter(m => m.is_refund).map(m => m.amounts)
    expect reply.json_at("items.{at}")
      == json.object()
        .put("district", district)
        .put("taxable_sold_cents", sold.sum(one => one.taxable))
        .put("taxable_returned_cents", returned.sum(one => one.taxable))
        .put("collected_cents", sold.sum(one => one.tax))
        .put("refunded_cents", returned.sum(one => one.tax))
        .put("owed_cents", sold.sum(one => one.tax) - returned.sum(one => one.tax))
        .finish()
  }
}

fn Model.check_no_district(self, first: Int, last: Int) {
  var rows = List<Text>()
  for postal_code in postal_codes {
    untaxed = @sales.filter(
      sale => sale.postal_code == postal_code
        and first <= sale.day <= last
        and sale.charges.size == 0
    )
    if untaxed.is_empty() { continue }

    sold_cents = untaxed.sum(sale => sale.items.sum(item => item.price_cents * item.quantity))
    rows.push(
      json.object()
        .put("postal_code", postal_code)
        .put("sales", untaxed.size)
        .put("sold_cents", sold_cents)
        .finish()
    )
  }

  reply = admin().get("/reports/no-district?from={march(first)}&through={march(last)}")
  expect reply.json_at("items") == "[{rows.join(",")}]"
}

// Returns the sale's line on the rate's list, if it belongs there.
fn Model.affected(self, rate: Entry, at: Int) -> Text? {
  sale = @sales[at]
  due = try @charge(rate.district, sale)
  charged = sale.charges.get(rate.district) else Charge { rate: -1, lines: [] }
  if @rate(rate.district, sale.day) != some(rate) or charged.rate == rate.number { return none }
  @difference(at, charged, due)
}

// Returns the sale's line on the district's list, if it belongs there.
fn Model.affected_in(self, district: Str, at: Int) -> Text? {
  nothing = Charge { rate: 0, lines: [] }
  sale = @sales[at]
  @difference(at, sale.charges.get(district) else nothing, @charge(district, sale) else nothing)
}

fn Model.difference(self, at: Int, charged: Charge, due: Charge) -> Text? {
  sale = @sales[at]
  (charged_cents, due_cents) =
    (sale.part(charged, sale.bought()).tax, sale.part(due, sale.bought()).tax)
  shortfall = due_cents - charged_cents
  after_returns = shortfall - sale.part(due, sale.back).tax + sale.part(charged, sale.back).tax
  if shortfall == 0 and after_returns == 0 { return none }

  json.object()
    .put("reference", "{at}")
    .put("postal_code", sale.postal_code)
    .put("sold_on", march(sale.day))
    .put("charged_cents", charged_cents)
    .put("due_cents", due_cents)
    .put("shortfall_cents", shortfall)
    .put("shortfall_after_returns_cents", after_returns)
    .finish()
}

fn Model.check_affected(self, rate: Entry) {
  listed = items_of("/rates/{rate.id}/affected-sales", limit: 2)
  by_date = List.filled_by(@sales.size, at => Int(at)).sorted_by(at => @sales[at].day)
  expect listed == by_date.filter_map(at => @affected(rate, at))
}

// No sale that's left off the list costs a page, so every page but the last is full.
fn Model.check_district(self, district: Str, first: Int, last: Int) {
  path = "/districts/{district}/affected-sales?from={march(first)}&through={march(last)}"
  pages = pages_of(path, limit: 2)
  listed = pages.flat_map(page => page)
  by_date = List.filled_by(@sales.size, at => Int(at)).sorted_by(at => @sales[at].day)
  expect listed == by_date
    .filter(at => first <= @sales[at].day <= last)
    .filter_map(at => @affected_in(district, at))
  expect pages.size == max(1, listed.size.ceil_div(2))
}

// The shortfall after the returns that are dated up to `last`.
fn Model.shortfall(self, district: Str, sale: Sale, last: Int) -> Int {
  back = List.filled_by(sale.items.size, item => {
    sale.returns.sum(((day, units)) => if day <= last { units[item] } else { 0 })
  })

  nothing = Charge { rate: 0, lines: [] }
  kept = [@charge(district, sale) else nothing, sale.charges.get(district) else nothing].map(
    charge => sale.part(charge, sale.bought()).tax - sale.part(charge, back).tax
  )
  kept[0] - kept[1]
}

fn Model.standing(self, district: Str) -> List<Filing> {
  @filings.filter(filing => filing.district == district and not filing.is_withdrawn)
}

fn Model.next_filing(self, district: Str, first: Int, last: Int) -> Filing {
  earlier = @standing(district)
  filed = earlier.flat_map(filing => filing.lines)
  reach = earlier.first()?.first else first
  var lines = @recorded.filter(
    one => one.district == district and reach <= one.day <= last and not filed.has(one)
  )

  for at, sale in @sales {
    if not (reach <= sale.day <= last) { continue }
    paid = filed.filter(one => one.kind == "adjustment" and one.sale == at).sum(one => one.tax)
    tax = max(@shortfall(district, sale, last), 0) - paid
    if tax == 0 { continue }
    lines.push(Filable {
      district,
      kind: "adjustment",
      sale: at,
      reference: "{at}",
      day: sale.day,
      tax,
    })
  }

  in_order = ["sale", "return", "adjustment"].flat_map(
    kind => lines.filter(one => one.kind == kind).sorted_by(one => one.day)
  )
  Filing { district, first, last, lines: in_order }
}

data Group is json.Json {
  count: Int,
  gross_cents: Int,
  exempt_cents: Int,
  holiday_cents: Int,
  taxable_cents: Int,
  tax_cents: Int,
}

fn Filing.group(self, kind: Str, is_late: Bool) -> Group {
  taken = @lines.filter(one => one.kind == kind and (one.day < @first) == is_late)
  Group {
    count: taken.size,
    gross_cents: taken.sum(one => one.prices.values().sum()),
    exempt_cents: taken.sum(one => one.prices.get("exempt") else 0),
    holiday_cents: taken.sum(one => one.prices.get("holiday") else 0),
    taxable_cents: taken.sum(one => one.prices.get("taxed") else 0),
    tax_cents: taken.sum(one => one.tax.abs()),
  }
}

fn Filing.body(self) -> Text {
  var body = json.object()
  if @id is some(id) { body = body.put("id", id).put("withdrawn", @is_withdrawn) }
  body
    .put("district", @district)
    .put("from", march(@first))
    .put("through", march(@last))
    .put("sales", @group("sale", is_late: false))
    .put("returns", @group("return", is_late: false))
    .put("late_sales", @group("sale", is_late: true))
    .put("late_returns", @group("return", is_late: true))
    .put("adjustment_cents", @lines.filter(one => one.kind == "adjustment").sum(one => one.tax))
    .put("payable_cents", @lines.sum(one => one.tax))
    .finish()
}

fn Filing.post(self) -> scenarios.Reply {
  body = json.object().put("from", march(@first)).put("through", march(@last)).finish()
  admin().post("/districts/{@district}/filings", body)
}

fn Model.file_next(edit self, edit rng: random.Rng, district: Str) {
  first = 1 + (@standing(district).last()?.last else rng.below(3))
  var filing = @next_filing(district, first, first + rng.below(3))
  path = "/districts/{district}/filing-preview?from={march(first)}&through={march(filing.last)}"
  expect admin().get(path).body == filing.body()

  reply = filing.post()
  filing.id = reply.int_at("id")
  expect reply.body == filing.body()
  @filings.push(filing)
}

fn Filing.withdraw(self) -> scenarios.Reply {
  admin().post("/filings/{@id else panic("it was filed")}/withdrawal", "")
}

fn Model.withdraw(edit self, at: Int) {
  filing = @filings[at]
  is_followed = @standing(filing.district).any(other => other.first > filing.last)
  reply = filing.withdraw()
  if is_followed and not filing.is_withdrawn {
    expect reply.status() == 409
    return
  }

  @filings[at].is_withdrawn = true
  expect reply.status() == 200 and reply.body == @filings[at].body()
}

// Tries to withdraw any filing, and then the newest few, newest first. Each district then files as
// many as it lost.
fn Model.withdraw_and_refile(edit self, edit rng: random.Rng) {
  counts = districts.map(district => @standing(district).size)
  @withdraw(rng.below(@filings.size))
  for at in reverse max(@filings.size - rng.below(5), 0)..@filings.size { @withdraw(at) }
  for at, district in districts {
    while @standing(district).size < counts[at] { @file_next(edit rng, district) }
  }
}

// It still has the figures and the lines that it had when it was made.
fn Filing.check(self) {
  reply = if @is_withdrawn { @withdraw() } else { @post() }
  expect reply.body == @body()
  lines = @lines.map(one => {
    json.object()
      .put("kind", one.kind)
      .put("order", "{one.sale}")
      .put("reference", one.reference)
      .put("date", march(one.day))
      .put("tax_cents", one.tax)
      .finish()
  })

  expect admin().get("/filings/{reply.int_at("id")}/lines").json_at("items")
    == "[{lines.join(",")}]"
}

test "the server agrees with a plain model" {
  set_time_limit(5m)
  var rng = random.new(each(0..12)), model = Model {}
  with_server(() => {
    for district in districts { add_district(district) }

    // Without these, too few sales would have any tax to refund.
    for _ in 0..4 {
      model.add_entry(edit rng, :memberships)
      model.add_entry(edit rng, :rates)
    }

    for step in 1..=150 {
      match rng.below(20) {
        0..=2 => model.add_entry(edit rng, :rates)
        3..=4 => model.add_entry(edit rng, :memberships)
        5 => model.add_entry(edit rng, :exemptions)
        6 => model.add_entry(edit rng, :holidays)
        7..=9 => model.change_entry(edit rng)
        10..=14 if not model.sales.is_empty() =>
          model.return_pieces(edit rng, rng.below(model.sales.size))
        else => model.add_sale(edit rng)
      }

      if step % 25 == 0 {
        for district in districts { model.file_next(edit rng, district) }
      }

      if step % 25 == 12 and not model.filings.is_empty() { model.withdraw_and_refile(edit rng) }
    }

    latest = model.sales.size - 1
    while model.sales[latest].back != model.sales[latest].bought() {
      model.return_pieces(edit rng, latest)
    }

    model.check_recorded()
    for sale in model.sales { sale.check_refunds() }
    for filing in model.filings { filing.check() }
    for district in districts {
      bodies = model.filings.filter(filing => filing.district == district).map(one => one.body())
      expect admin().get("/districts/{district}/filings").json_at("items") == "[{bodies.join(",")}]"
    }

    for (first, last) in [(1, 31), (1, 4), (5, 5), (6, 9)] {
      model.check_owed(first, last)
      model.check_no_district(first, last)
      for district in districts { model.check_district(district, first, last) }
    }

    for entry in model.entries {
      if entry.kind is :rates { model.check_affected(entry) }
    }
  })
}
