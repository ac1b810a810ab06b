#!/usr/bin/env python3
# Files a month of 20,000 sales that all missed a rate, on two copies of the built server, while
# checkout clients go on selling and returning. It does so twice, since the first filing is withdrawn.
# Then it files with a slow write, and files the largest orders.
import sys
import time
from concurrent.futures import ThreadPoolExecutor

import store
from api import add_district, checkout, file, order, pages_of, piece, preview, withdraw
from service import call, run_sql, table_locked, two_copies

SALES = int(sys.argv[1]) if len(sys.argv) > 1 else 20_000
SHOPS = 8
ACCOUNTANTS = 40  # which is more than both copies have connections
MARCH = ("2027-03-01", "2027-03-31")
TWO_TOYS = [{"category": "toys", "price_cents": 1000, "quantity": 2}]


def add_sales_that_missed_a_rate():
    # Postgres's statistics are left saying that the district has no sales.
    add_district("QUIET", 5, ["20002"])
    for n in range(30):
        call("/orders", order(f"quiet-{n}", "20002", TWO_TOYS))
        call(f"/orders/quiet-{n}/returns", piece("R", [0], 1))
    run_sql("analyze sale, sale_district, refund_district")
    store.add_busy_district("10001", SALES, "2027-03-01", days=31)
    call("/districts/BUSY/rates", {"percent": 7, "period": {"starts_on": "2027-03-01"}})


def lines_of(filing):
    lines = [line for page in pages_of(f"/filings/{filing['id']}/lines") for line in page]
    assert sum(line["tax_cents"] for line in lines) == filing["payable_cents"]
    return lines


def busy_month(clients):
    add_sales_that_missed_a_rate()
    with checkout(SHOPS, ["10001"], TWO_TOYS) as sold:
        previewed = preview("BUSY", *MARCH)
        mistake = file("BUSY", *MARCH)
        list(clients.map(lambda n: withdraw(mistake, n), range(ACCOUNTANTS)))
        began = time.monotonic()
        replies = list(clients.map(lambda n: file("BUSY", *MARCH, n), range(ACCOUNTANTS)))
        ended = time.monotonic()

    moments = [began, *sorted(sale.done_at for sale in sold if began < sale.done_at < ended), ended]
    pause = max(later - earlier for earlier, later in zip(moments, moments[1:]))
    print(f"filed in {ended - began:.1f} s, beside {len(moments) - 2} orders, at most {pause:.2f} s apart")
    assert pause < (ended - began) / 2, "checkout waited for the filing"

    march, april = replies[0], file("BUSY", "2027-04-01", "2027-04-30")
    assert replies == [march] * ACCOUNTANTS and march["id"] != mistake["id"]
    assert [one["adjustment_cents"] for one in (previewed, march, april)] == [20 * SALES, 20 * SALES, 0]

    missed = [f"busy-{n}" for n in range(1, SALES + 1)]
    expected = [(reference, *line) for reference in missed for line in (("sale", 50), ("adjustment", 20))]
    expected += [(sale.reference, *line) for sale in sold for line in (("sale", 140), ("return", -70))]
    lines = lines_of(march) + lines_of(april)
    assert sorted((line["order"], line["kind"], line["tax_cents"]) for line in lines) == sorted(expected)


# Millions of lines take seconds to write. This filing is kept from its last write for as long.
# The orders are many and large, so that checkout always has a transaction open.
def slow_write(clients):
    call("/orders", order("late", "10001", TWO_TOYS))
    with table_locked("filing"):
        may = clients.submit(file, "BUSY", "2027-05-01", "2027-05-31")
        with checkout(2 * SHOPS, ["10001"], TWO_TOYS * 40) as sold:
            time.sleep(8)
        assert not may.done()

    print(f"{len(sold)} orders beside a slow write")
    assert may.result()["late_sales"]["count"] >= 1


def largest_orders():
    add_district("BIG", 99.9999, ["30003"])
    items = [{"category": f"{n:064}", "price_cents": 200, "quantity": 10**6} for n in range(500)]
    for n in range(100):
        call("/orders", order(f"big-{n}", "30003", items))
    for units in (1, 333_333, 666_666):
        call("/orders/big-0/returns", piece(f"R{units}", range(500), units))
    call("/districts/BIG/rates", {"percent": 100, "period": {"starts_on": "2027-03-01"}})

    previewed = preview("BIG", "2027-01-01", "2028-01-01")
    filing = file("BIG", "2027-01-01", "2028-01-01")
    assert filing == {"id": filing["id"], "withdrawn": False, **previewed}
    assert (filing["sales"]["gross_cents"], filing["returns"]["gross_cents"]) == (100 * 10**11, 10**11)
    assert (filing["adjustment_cents"], filing["payable_cents"]) == (99 * 100_000, 99 * 10**11)
    withdraw(filing)
    assert len(lines_of(filing)) == 100 + 3 + 99


with two_copies(), ThreadPoolExecutor(ACCOUNTANTS) as threads:
    busy_month(threads)
    slow_write(threads)
    largest_orders()
