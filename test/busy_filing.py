#!/usr/bin/env python3
# Files a month of 20,000 sales that all missed a rate, on two copies of the built server, while
# checkout clients go on selling and returning. It does so twice, since the first filing is withdrawn.
# Then it files with a slow write, and files the largest orders.
import itertools
import sys
import threading
import time
from concurrent.futures import ThreadPoolExecutor

from service import DATABASE_URL, add_district, call, order, piece, run_sql, send, table_locked, two_copies

SALES = int(sys.argv[1]) if len(sys.argv) > 1 else 20_000
SHOPS = 8
ACCOUNTANTS = 40  # which is more than both copies have connections
TWO_TOYS = [{"category": "toys", "price_cents": 1000, "quantity": 2}]


def add_sales_that_missed_a_rate():
    # Postgres's statistics are left saying that the district has no sales.
    add_district("QUIET", "20002", 5)
    for n in range(30):
        call("/orders", order(f"quiet-{n}", "20002", TWO_TOYS))
        call(f"/orders/quiet-{n}/returns", piece("R", [0], 1))
    run_sql("analyze sale, sale_district, refund_district")
    add_district("BUSY", "10001", 5)

    # These are the rows of orders for a $10 toy, which would take too long to send.
    run_sql(f"""
        set enable_seqscan = off;
        with sold as (
            insert into sale (reference, postal_code, sold_on, tax_cents)
            select 'busy-' || n, '10001', date '2027-03-01' + n % 31, 50 from generate_series(1, {SALES}) n
            returning id, sold_on),
          items as (insert into sale_item select id, 0, 'toys', 1000, 1 from sold)
        insert into sale_district select id, sold_on, 'BUSY', 5, 1000, 50, array['taxed'], array[50] from sold
        """)
    call("/districts/BUSY/rates", {"percent": 7, "period": {"starts_on": "2027-03-01"}})


# Sells two toys and takes one back, until it's stopped. Returns when each order was done.
def keep_selling(shop, stop, items=TWO_TOYS):
    done = {}
    for n in itertools.count():
        reference = f"shop-{shop}-{n}"
        call("/orders", order(reference, "10001", items), shop)
        call(f"/orders/{reference}/returns", piece("R", [0], 1), shop)
        done[reference] = time.monotonic()
        if stop.is_set():
            return done


def file(first, last, copy=0):
    return call("/districts/BUSY/filings", {"from": f"2027-{first}", "through": f"2027-{last}"}, copy)


def withdraw(filing, copy=0):
    reply = send(f"/filings/{filing['id']}/withdrawal", {}, copy)
    assert reply == (200, {**filing, "withdrawn": True}), reply


def lines_of(filing):
    path = f"/filings/{filing['id']}/lines"
    pages = [call(path)]
    while "next" in pages[-1]:
        pages.append(call(f"{path}?after={pages[-1]['next']}"))
    lines = [line for page in pages for line in page["items"]]
    assert sum(line["tax_cents"] for line in lines) == filing["payable_cents"]
    return lines


def busy_month(clients):
    add_sales_that_missed_a_rate()
    stop = threading.Event()
    shops = [clients.submit(keep_selling, shop, stop) for shop in range(SHOPS)]
    try:
        preview = call("/districts/BUSY/filing-preview?from=2027-03-01&through=2027-03-31")
        mistake = file("03-01", "03-31")
        list(clients.map(lambda n: withdraw(mistake, n), range(ACCOUNTANTS)))
        began = time.monotonic()
        replies = list(clients.map(lambda n: file("03-01", "03-31", n), range(ACCOUNTANTS)))
        ended = time.monotonic()
    finally:
        stop.set()

    done = {reference: moment for shop in shops for reference, moment in shop.result().items()}
    moments = [began, *sorted(moment for moment in done.values() if began < moment < ended), ended]
    pause = max(later - earlier for earlier, later in zip(moments, moments[1:]))
    print(f"filed in {ended - began:.1f} s, beside {len(moments) - 2} orders, at most {pause:.2f} s apart")
    assert pause < (ended - began) / 2, "checkout waited for the filing"

    march, april = replies[0], file("04-01", "04-30")
    assert replies == [march] * ACCOUNTANTS and march["id"] != mistake["id"]
    assert [one["adjustment_cents"] for one in (preview, march, april)] == [20 * SALES, 20 * SALES, 0]

    missed = [f"busy-{n}" for n in range(1, SALES + 1)]
    expected = [(reference, *line) for reference in missed for line in (("sale", 50), ("adjustment", 20))]
    expected += [(reference, *line) for reference in done for line in (("sale", 140), ("return", -70))]
    lines = lines_of(march) + lines_of(april)
    assert sorted((line["order"], line["kind"], line["tax_cents"]) for line in lines) == sorted(expected)


# Millions of lines take seconds to write. This filing is kept from its last write for as long.
# The orders are many and large, so that checkout always has a transaction open.
def slow_write(clients):
    call("/orders", order("late", "10001", TWO_TOYS))
    stop = threading.Event()
    with table_locked("filing"):
        may = clients.submit(file, "05-01", "05-31")
        shops = [clients.submit(keep_selling, shop, stop, TWO_TOYS * 40) for shop in range(SHOPS, 3 * SHOPS)]
        time.sleep(8)
        stop.set()
        sold = sum(len(shop.result()) for shop in shops)
        assert not may.done()

    print(f"{sold} orders beside a slow write")
    assert may.result()["late_sales"]["count"] >= 1


def largest_orders():
    add_district("BIG", "30003", 99.9999)
    items = [{"category": f"{n:064}", "price_cents": 200, "quantity": 10**6} for n in range(500)]
    for n in range(100):
        call("/orders", order(f"big-{n}", "30003", items))
    for units in (1, 333_333, 666_666):
        call("/orders/big-0/returns", piece(f"R{units}", range(500), units))
    call("/districts/BIG/rates", {"percent": 100, "period": {"starts_on": "2027-03-01"}})

    preview = call("/districts/BIG/filing-preview?from=2027-01-01&through=2028-01-01")
    filing = call("/districts/BIG/filings", {"from": "2027-01-01", "through": "2028-01-01"})
    assert filing == {"id": filing["id"], "withdrawn": False, **preview}
    assert (filing["sales"]["gross_cents"], filing["returns"]["gross_cents"]) == (100 * 10**11, 10**11)
    assert (filing["adjustment_cents"], filing["payable_cents"]) == (99 * 100_000, 99 * 10**11)
    withdraw(filing)
    assert len(lines_of(filing)) == 100 + 3 + 99


with two_copies(DATABASE_URL), ThreadPoolExecutor(SHOPS + ACCOUNTANTS) as threads:
    busy_month(threads)
    slow_write(threads)
    largest_orders()
