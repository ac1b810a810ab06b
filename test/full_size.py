#!/usr/bin/env python3
# Runs two copies of the built server on one database. It sends the largest order through each
# route, has many clients sell and return at once, times them after a long history, and lists a
# busy month.
import statistics
from concurrent.futures import ThreadPoolExecutor

import store
from api import add_district, order, pages_of, piece, timed
from service import DATABASE_URL, call, run_sql, send, two_copies

MARCH = "from=2027-03-01&through=2027-03-31"


@two_copies()
def largest_orders():
    for n in range(20):
        add_district(f"BIG-{n}", 99.9999, ["10001"])
    items = [{"category": f"{n:064}", "price_cents": 200, "quantity": 10**6} for n in range(500)]
    for n in range(100):
        sale = call("/orders", order(f"big-{n}", "10001", items))
        assert sale["tax_cents"] == 20 * 99_999_900_000

    path = "/orders/big-0/returns"
    refunds = [call(path, piece(f"R{units}", range(500), units)) for units in (1, 333_333, 666_666)]
    assert sum(refund["tax_cents"] for refund in refunds) == sale["tax_cents"]
    assert call(path)["items"] == refunds
    assert call("/orders/big-99") == sale

    late = call("/districts/BIG-0/rates", {"percent": 100, "period": {"starts_on": "2027-03-01"}})
    affected = call(f"/rates/{late['id']}/affected-sales")["items"]
    assert [sale["shortfall_after_returns_cents"] for sale in affected] == [0] + [100_000] * 99
    assert call(f"/districts/BIG-0/affected-sales?{MARCH}") == {"items": affected}
    assert call(f"/districts/BIG-1/affected-sales?{MARCH}") == {"items": []}

    for n in range(3):
        call("/orders", order(f"nowhere-{n}", "9" * 64, items))
    untaxed = call(f"/reports/no-district?{MARCH}")["items"]
    assert untaxed == [{"postal_code": "9" * 64, "sales": 3, "sold_cents": 3 * 10**11}]


@two_copies()
def racing_clients():
    add_district("FR", 6.25, ["20002"])
    add_district("BUS", 0.375, ["20002"])
    items = [{"category": "toys", "price_cents": 1999, "quantity": 3}]
    orders = 200

    # Both copies get each order, and then four returns compete for its three units.
    def sell(n):
        call("/orders", order(f"A{n // 2}", "20002", items), copy=n)

    def give_back(n):
        return send(f"/orders/A{n // 4}/returns", piece(f"R{n}", [0], 1), copy=n)[0]

    with ThreadPoolExecutor(16) as clients:
        list(clients.map(sell, range(2 * orders)))
        statuses = sorted(clients.map(give_back, range(4 * orders)))
    assert statuses == [201] * 3 * orders + [409] * orders, set(statuses)

    report = call(f"/reports/owed?{MARCH}")["items"]
    totals = {row["district"]: (row["collected_cents"], row["owed_cents"]) for row in report}
    assert (totals["FR"], totals["BUS"]) == ((375 * orders, 0), (22 * orders, 0)), totals


# Postgres compiles a statement at every call once its estimated cost is high enough, as that of
# a table's scan is after millions of sales. With these limits, that takes only hundreds.
AS_IF_LARGE = "%20".join(f"-c%20jit_{limit}_cost%3D400" for limit in ("above", "inline_above", "optimize_above"))


@two_copies(second_url=f"{DATABASE_URL}{'&' if '?' in DATABASE_URL else '?'}options={AS_IF_LARGE}")
def long_history():
    items = [{"category": "toys", "price_cents": 1999, "quantity": 1}]

    def sell_and_return(reference, postal_code, copy=0):
        return (
            timed(call, "/orders", order(reference, postal_code, items), copy)[1],
            timed(call, f"/orders/{reference}/returns", piece("R", [0], 1), copy)[1],
        )

    for n in range(50):
        add_district(f"OLD-{n}", 1, ["30003"])
    for n in range(600):
        sell_and_return(f"old-{n}", "30003")
    run_sql("analyze")

    # The copies take turns, so a busy machine slows both alike.
    add_district("NOW", 1, ["40004"])
    turns = [[sell_and_return(f"now-{n}-{copy}", "40004", copy) for copy in range(2)] for n in range(21)]
    for at, step in enumerate(("a sale", "a return")):
        usual, large = (statistics.median(turn[copy][at] for turn in turns) for copy in range(2))
        assert large < 4 * usual, f"{step} takes {large:.3f} s after a long history, up from {usual:.3f} s"


@two_copies()
def busy_month():
    store.add_busy_district("50005", 20_000, "2027-04-01", days=30)
    path = "/districts/BUSY/affected-sales?from=2027-04-01&through=2027-04-30"
    assert call(path) == {"items": []}

    # Now their terms have changed, but their tax hasn't.
    call("/districts/BUSY/rates", {"percent": 5.01, "period": {"starts_on": "2027-04-01"}})
    assert call(path) == {"items": []}

    # The last day's 666 fill their pages, though all the others come before them.
    call("/districts/BUSY/exemptions", {"category": "toys", "period": {"starts_on": "2027-04-30"}})
    pages = pages_of(path)
    assert [len(page) for page in pages] == [100] * 6 + [66]
    listed = [sale["reference"] for page in pages for sale in page]
    assert listed == [f"busy-{n}" for n in range(29, 20001, 30)]


for part in (largest_orders, racing_clients, long_history, busy_month):
    print(f"{part.__name__}: {timed(part)[1]:.1f} s")
