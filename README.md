# Sales Tax by Date

This is an HTTP service that calculates an online seller's sales tax. A sale can be taxed by a state, a city and special districts at once, and their boundaries, rates, exemptions and holidays all change over time.

Accountants enter those terms, each with its own dates. Checkout sends each order, and is told the tax that applied on its date. A return is refunded under the terms of its sale, whatever has changed since. Accountants then see what each district is owed and which sales a late change affected, and they file each district's periods. The data is kept in Postgres.

## Trying it
You need Stet, curl 7.82 or later, and Postgres 14 or later, which doesn't have to be running. From the project's top, this builds the server, and starts it on port 8080 with an empty database of its own:

```sh
stet build
export ADMIN_TOKEN=$(openssl rand -hex 16)
DATABASE_URL= DATA=$(mktemp -d) kit/bin/with-database tmp/main > server.log 2>&1 &
curl -s --retry 30 --retry-delay 1 --retry-connrefused -o /dev/null 127.0.0.1:8080/healthz
```

In the same shell, this enters a state, sells three toys, takes one back, enters a rate late, and files the month. Each reply is JSON, and the comments show the amounts to look for.

```sh
api() { curl -sS -w '\n' "127.0.0.1:8080$1" -H "Authorization: Bearer $ADMIN_TOKEN" ${2:+--json} ${2:+"$2"}; }

api /districts '{"code": "FR", "name": "Franklin", "kind": "state"}'
api /districts/FR/memberships '{"postal_code": "10001", "period": {"starts_on": "2027-01-01"}}'
api /districts/FR/rates '{"percent": 6.25, "period": {"starts_on": "2027-01-01"}}'

api /orders '{"reference": "A-1", "postal_code": "10001", "sold_on": "2027-03-10",
  "items": [{"category": "toys", "price_cents": 1999, "quantity": 3}]}'    # tax_cents: 375
api /orders/A-1/returns '{"reference": "R-1", "returned_on": "2027-03-12",
  "items": [{"item": 0, "quantity": 1}]}'                                  # tax_cents: 125
api '/reports/owed?from=2027-03-01&through=2027-03-31'                     # owed_cents: 250

api /districts/FR/rates '{"percent": 7, "period": {"starts_on": "2027-03-01"}}'
api /rates/2/affected-sales                                                # shortfall_cents: 45
api /districts/FR/filings '{"from": "2027-03-01",
  "through": "2027-03-31"}'                                                # payable_cents: 280

kill $!    # This stops the server and its database.
```

## Running it on your own database
Set `DATABASE_URL`, as in `postgres://user:password@localhost/salestax`, and set `ADMIN_TOKEN` to a secret of at least 16 bytes. Then run `tmp/main`. It creates its own tables, and listens on 127.0.0.1:8080 unless you set `HOST` or `PORT`. Several copies can share one database.

If you're upgrading from a build that had no withdrawals, stop all of its copies before you withdraw a filing, since it would count that filing as paid. It won't start again once this build has run.

## Routes
Every route but `/healthz` needs a bearer token. An `admin` may do all that an `accountant` may, who may do all that a `checkout` client may.

| Role | Route | Body or result |
|-|-|-|
| checkout | `POST /orders` | `reference`, `postal_code`, `sold_on`, and `items` of `category`, `price_cents` (for one unit) and `quantity` |
| | `GET /orders/:reference` | The sale, with each district's rate, its tax, and how it treated each item |
| | `POST`, `GET /orders/:reference/returns` | `reference`, `returned_on`, and `items` of `item` (its position in the order, from 0) and `quantity` |
| accountant | `POST`, `GET /districts` | `code`, `name`, and `kind`: `state`, `city` or `special` |
| | `POST`, `GET /districts/:code/rates` | `percent` and `period` |
| | `POST`, `GET /districts/:code/memberships` | `postal_code` and `period` |
| | `POST`, `GET /districts/:code/exemptions` | `category` and `period` |
| | `POST`, `GET /districts/:code/holidays` | `period`, and optionally `category` and `max_price_cents` |
| | `PUT /rates/:id/period`, `DELETE /rates/:id` | Gives an entry a new period, as to end it, or removes a mistake. The other three kinds have these too |
| | `GET /reports/owed?from=…&through=…` | Each district's taxable sales and returns, and its tax collected, refunded and owed |
| | `GET /reports/no-district?from=…&through=…` | The sales that were recorded with no district, by `postal_code`: how many `sales`, and their `sold_cents` before returns |
| | `GET /rates/:id/affected-sales` | The sales that missed this rate, with what was charged and due, and the shortfall before and after returns |
| | `GET /districts/:code/affected-sales?from=…&through=…` | The same, for the sales of those days whose tax differs from what the district's entries now give, whichever of them changed |
| | `POST`, `GET /districts/:code/filings` | `from` and `through`. It records a filing, as below. The list is in the order that they were made, withdrawn or not |
| | `GET /districts/:code/filing-preview?from=…&through=…` | The figures or the refusal that posting would give, with no `id` or `withdrawn`. It records nothing, and for a period whose filing stands it gives that filing's figures |
| | `POST /filings/:id/withdrawal` | No body. It withdraws the filing, as below, and answers 200 with it |
| | `GET /filings/:id/lines` | Its sales, then returns, then adjustments, each with `kind`, `order`, `reference`, `date` and `tax_cents`, which is negative for a refund |
| admin | `POST /accounts` | `name` and `role` |
| | `GET /accounts` | Each account's `id`, `name`, `role` and `has_token`, in order of id |
| | `POST /accounts/:id/token` | A new token, which ends the account's last one. Account 1 gets 409, since its token is `ADMIN_TOKEN` |
| | `DELETE /accounts/:id/token` | Ends the account's token, if it has one, and issues none. Account 1 gets 409 here too |
| anyone | `GET /healthz` | Says only that the server is running. While the database is down it answers 200, and the other routes answer 503 |

- A `period` has `starts_on` and optionally `ends_on`, and includes both days.
- Of the rates that cover a day, the one that started last applies. So a new rate takes over by itself, and the old one comes back when the newer one ends. To stop a tax, enter a rate of 0.
- Each district's tax is rounded once, on the whole order, with half a cent going up. So one district's rate never moves another's amount, and the total can differ from the combined rate's by up to half a cent for each district.
- An order or a return is safe to send again. The same `reference` gets the first reply, or 409 if the contents differ.
- The client states the day of each sale and return, since only it knows the time zone. Dates in the future are accepted, for a filing too. To correct a mistyped sale, return all of it on its own sale date, and send it again under a new reference.
- A list is `{"items": […], "next": "…"}`. Pass `next` as `?after=` until there's none. A page of a rate's affected sales can be short or empty and still have a `next`. A district's pages are full until the last, so one can be slow: passing over a million of its unaffected sales takes 10 to 15 seconds.

NOTES.md has the finer rules.

### Filings
- A district's first filing starts on any day, and each later one the day after the last ended, or gets 409. A period has up to 366 days. Sending a filed period again gets its first reply.
- A filing reaches back to the start of the district's first. It takes the sales and returns of those days that were recorded with the district and haven't been filed there. Those dated before its own `from` are late.
- `sales`, `returns`, `late_sales` and `late_returns` each have `count`, `gross_cents`, `exempt_cents`, `holiday_cents`, `taxable_cents` and `tax_cents`, as they were recorded.
- `adjustment_cents` is the tax that the seller failed to charge on the sales within reach, after the returns dated up to `through`, less what earlier filings paid of it. An overcharge counts as 0.
- `payable_cents` is the sales' tax, less the returns', plus the adjustment. It can be negative.
- Once a filing is withdrawn, the district files and previews as if it had never been made, so the rules above count only the filings that stand. It keeps its figures and lines, with `withdrawn` true. Withdrawing it again gets the same reply.
- Filings are withdrawn newest first. One gets 409 while a later filing of its district stands, including one that it had to wait for.

### Speed
A month of 20,000 sales that all missed a rate files in 3 to 5 seconds, while checkout carries on. A filing or a preview passes over each of the district's own sales within reach, which takes about half a minute for a million, so let a proxy wait for it. Those are the sales that were recorded with it or that it now contains, so a small town's takes a moment however large the store is.

The reports are fast enough at two million sales. Entries that ended before the days in question hardly slow a district's filing, preview or list, so old ones can stay in the tables. But a holiday costs time for each of those days that it covers, even if it's for goods that were never sold. A town with 11 sales, and 11 years within reach, previews in 0.02 seconds. With 100 holidays that have no end, that takes 2 seconds, and with 600 it takes 14.

### Waiting
The accountants' requests wait their turn, so that checkout never waits for them. One that runs out of time, waiting or running, gets 503 or 504.

| Requests | At once, on each copy | Time limit, with the wait |
|-|-|-|
| Filings and previews | 4 | 30 minutes |
| Both lists of affected sales, and both reports | 3 | 3 minutes |
| The other lists, and withdrawals | 2 | 30 seconds, or 30 minutes for a withdrawal |

That takes up to 9 of a copy's 16 connections to the database, so don't lower `SQL_POOL`.

A district has one filing or withdrawal at a time, and on each copy two previews and two requests for its own list of affected sales. The rest of those wait without delaying any other district.

## How sure it is
The arithmetic is proved, the database checks what's saved, and the rest is tested. The numbers in brackets are those of the rules in NOTES.md.

### What's proved
The compiler proves these things of the calculations, for every input. The proofs don't cover loading, saving or what the client is sent. So they assume that the right tax tables, sales and returns were loaded, as they were saved, and that the filings that stand come in date order, with no gap or overlap.
- **Tax (1, 2).** A sale is taxed by exactly the districts that contain its postal code on the sale date. Each charges its rate of that date, to the nearest cent, on the items that no exemption or holiday of that date spares, and marks each item with how it was treated. A district can tax any order that's within the limits.
- **Sums (2).** The district amounts add up to the tax charged, and to the tax refunded. A district's amounts for the items add up to its own. Each item's tax is less than a cent from exact, and an item that wasn't taxed bears nothing.
- **Which returns are allowed (5).** The calculation accepts a return exactly when it isn't dated before its sale, names the order's items, and with the earlier returns comes to no more than was bought.
- **Refunds (3).** Each of the sale's districts gets a refund, and no other does. After k of an item's n units are back, it has refunded k/n of that item's tax, to the nearest cent. The return's taxable amount is the price of the returned units that it taxed. In all, it has refunded the sale's rate on those, to within a cent and a half for each of the order's items.
- **Piece by piece (3).** However an order is split into returns, a district's refunds never pass what it collected, and equal that once everything is back.
- **Late changes (7).** A sale that's compared with a district's table is listed exactly when its tax differs, at first or after its returns, and with those differences. Nothing is due if the table doesn't contain the postal code on the sale date, or has no rate then. Finding the sales, and giving each comparison the right table and returns, is only tested.
- **Periods (10).** A period counts as filed exactly when a filing that stands has those same days. Any other is allowed exactly when no filing stands, or it starts the day after the last one ends, so no day is filed twice. It reaches back to the first one's start. Refusing backward dates, or over 366 days, is only tested.
- **Which filing may be withdrawn (10).** Of a district's filings that stand, the newest may be withdrawn, and no other.
- **What's payable (12).** It's the tax of the sales and late sales, less that of the returns and late returns, plus the adjustment. Given the right totals of a filing's lines, it equals their sum. Finding and totaling the lines is only tested, and so is every other figure, including the adjustment and what counts as late.

A little is proved of the handlers too. For an order or a return, what's passed on to be saved is what was sent, with the amounts that the calculations gave for it. A return asks for its sale's lock before it reads the earlier returns. No other handler calls the two functions that save. That an accepted order or return is saved at all is only tested. On either list of affected sales, a sale that the comparison lists is never then dropped from its page.

Nothing is proved of the handlers that file, preview and withdraw. That they keep to the calculations of periods, of which filing may be withdrawn and of what's payable is tested, and the database checks some of it.

### What's checked as it runs
The database enforces these rules, whichever program writes to it:
- A sale's or a refund's district amounts add up, and a district's item amounts add up to its tax (2).
- No refund is negative, no more is returned or refunded than was bought or collected, and the return that completes an order leaves none of its tax unrefunded (3, 5).
- The rows of a sale or a refund are never updated or deleted, and no item or district is added to one later (4).
- No reference is used twice (5).
- A filing starts the day after the district's last one that stands, if it has one, and isn't withdrawn while a later one stands (10).
- No sale or return is taken twice by one district's filings that stand (11).
- A filing's rows never change, except once to mark it withdrawn. None is deleted, none is added to it later, and its lines' tax adds up to the sums that are saved with them (12).
- Account 1 has no stored token, so `ADMIN_TOKEN` is its only one.

Before it calculates a refund or a shortfall, the server also checks that each of the sale's districts has an amount for each item. It checks a stored token again as each request begins to read or write (8), and a route that takes one of the library's own signed-in callers, which don't, doesn't compile.

### What's only tested
Most tests run the real server beside Postgres. One of them sends generated histories to the server and to a plain model, and compares every amount in their sales, returns, lists, reports and filings.

- **Orders and returns (1 to 5).** Loading the tax tables, and saving and loading sales and returns, are compared with the model. Other tests retry them, race them and crash the server. They also check that an order is taxed under the tables of one moment, and that an order's returns go one at a time.
- **Reports (6, 9).** The totals owed and the no-district report are summed in SQL, and are compared with the model.
- **Finding affected sales (7).** The SQL that finds a rate's sales is compared with the proved calculations, on the ways that three rates and a boundary can overlap in five days. The SQL that finds a district's sales and a filing's shortfalls repeats the calculations, so it's compared with the proved ones on generated sales of a few cents. Both are compared with the model too.
- **Filings and withdrawals (11 to 13).** SQL finds what a filing takes and its figures, pays no shortfall twice, and frees a withdrawn filing's lines. All of that is compared with the model, and is tried with races, crashes and an older release's filing.
- **Access (8).** Tests check what each role may do and the list of accounts. They check that either route ends a token, even for a request that's held open or waiting.
- **Keeping checkout open (14).** Tests send crowds of stalled requests from accountants, and check that orders, returns and other districts are still answered. A script keeps a filing's write open while 16 clients sell. Two causes of trouble don't compile: an accountant's read that doesn't wait in a queue, and a serializable transaction, which a long write could get refused.
- **Size and speed.** Scripts run two real servers on one database. They send the largest orders, check that a long history doesn't slow a sale or a return, and have 40 clients file and withdraw a month of 20,000 sales while eight more sell and return. One counts the rows that Postgres reads, to check that a district doesn't pay for other districts' sales, or for entries that ended long ago.

### Running the checks
`stet test` runs the tests quickly. A change has to pass `stet prove --thorough` and `stet test --thorough --scripts`, which take about ten minutes, and need `psql` and Python 3.

Two scripts are too slow for that, so run them yourself, after `stet build`:

    slow/run.sh test/busy_filing.py 200000    # files a month of 200,000 sales
    slow/run.sh slow/two_million.py           # times lists, filings and checkout on two million

## The code
The program is in src/. Claims stand at the top of their functions, and src/proofs/ has the lemmas.

| Modules | What they do |
|-|-|
| money, tax_table, assessment, refund, filing_periods, figures | They do the calculations, and use no database. |
| districts, entries, orders, returns, owed, no_district, affected_sales, filings, accounts | They have the routes. |
| comparison, shortfalls | They compare what a sale was charged with what's now due. The first has the proved `compare`, and the second does the same in SQL, for many sales at once. |
| lookup, sales, filing_lines | They load and save tax tables, sales and a filing's lines. |
| access, queues, database | They say who may reach which table, how the accountants' requests wait, and what the schema is. |
