# The requests that the scripts send. Those that need a 200 or a 201 fail without it.
import itertools
import threading
import time
from collections import namedtuple
from concurrent.futures import ThreadPoolExecutor
from contextlib import contextmanager

from service import call, send

SINCE_2016 = {"starts_on": "2016-01-01"}
ORDER_NUMBERS = itertools.count()


def timed(work, *arguments):
    began = time.monotonic()
    return work(*arguments), time.monotonic() - began


def add_district(code, percent, postal_codes):
    call("/districts", {"code": code, "name": code, "kind": "special"})
    call(f"/districts/{code}/rates", {"percent": percent, "period": SINCE_2016})
    for postal_code in postal_codes:
        call(f"/districts/{code}/memberships", {"postal_code": str(postal_code), "period": SINCE_2016})


def order(reference, postal_code, items, sold_on="2027-03-10"):
    return {"reference": reference, "postal_code": str(postal_code), "sold_on": sold_on, "items": items}


def piece(reference, items, quantity):
    pieces = [{"item": item, "quantity": quantity} for item in items]
    return {"reference": reference, "returned_on": "2027-03-11", "items": pieces}


def file(district, first, last, copy=0):
    return call(f"/districts/{district}/filings", {"from": first, "through": last}, copy)


def preview(district, first, last):
    return call(f"/districts/{district}/filing-preview?from={first}&through={last}")


def withdraw(filing, copy=0):
    reply = send(f"/filings/{filing['id']}/withdrawal", {}, copy)
    assert reply == (200, {**filing, "withdrawn": True}), reply


def affected(district, first, last):
    return call(f"/districts/{district}/affected-sales?from={first}&through={last}")["items"]


# Follows a list to its end, and returns each page's items.
def pages_of(path):
    pages = [call(path)]
    while "next" in pages[-1]:
        pages.append(call(f"{path}{'&' if '?' in path else '?'}after={pages[-1]['next']}"))
    return [page["items"] for page in pages]


# `waits` has the seconds that the order and its return each took.
Sold = namedtuple("Sold", "reference waits done_at")


# Meanwhile, each of these clients keeps selling the items and taking one unit back. They're spread
# over that many copies of the server. It yields a list of Sold, which is complete once it has ended.
@contextmanager
def checkout(clients, postal_codes, items, pause=0, copies=2):
    sold, stop = [], threading.Event()

    def keep_selling(copy):
        while True:
            n = next(ORDER_NUMBERS)
            reference, postal_code = f"shop-{n}", postal_codes[n % len(postal_codes)]
            _, to_sell = timed(call, "/orders", order(reference, postal_code, items), copy)
            _, to_return = timed(call, f"/orders/{reference}/returns", piece("R", [0], 1), copy)
            sold.append(Sold(reference, (to_sell, to_return), time.monotonic()))
            if stop.wait(pause):
                return

    with ThreadPoolExecutor(clients) as threads:
        shops = [threads.submit(keep_selling, shop % copies) for shop in range(clients)]
        try:
            yield sold
        finally:
            stop.set()
    for shop in shops:
        shop.result()  # This raises whatever stopped a client.
