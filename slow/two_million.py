# The accountants' heaviest work on a store of two million sales, beside checkout, all on one server.
import statistics
import time
from concurrent.futures import ThreadPoolExecutor
from contextlib import contextmanager

import service
import store
from api import affected, checkout, file, preview, timed, withdraw
from service import call, run_sql, send, two_copies

service.TIMEOUT = 30 * 60
YEAR_2025, YEAR_2026 = ("2025-01-01", "2025-12-31"), ("2026-01-01", "2026-12-31")
BOTH_YEARS = ("2025-01-01", "2026-12-31")
TWO_ITEMS = [{"category": f"c{n}", "price_cents": 1000, "quantity": 1} for n in range(2)]
CLIENTS = ThreadPoolExecutor(40)


def promptly(work, *arguments):
    result, seconds = timed(work, *arguments)
    assert seconds < 2, (work.__name__, arguments, seconds)
    return result


# Meanwhile, each of checkout's requests has to get 201 promptly.
@contextmanager
def prompt_checkout(clients, pause):
    with checkout(clients, store.POSTAL_CODES, TWO_ITEMS, pause, copies=1) as sold:
        yield
    waits = [wait for sale in sold for wait in sale.waits]
    print(f"  the slowest of checkout's {len(waits)} requests took {max(waits):.2f} s")
    assert max(waits) < 2


def small_town():
    store.add_town("SMALL", "20009")
    for period, payable in ((YEAR_2025, 0), (("2026-01-01", "2026-11-30"), 0), (("2026-12-01", "2026-12-31"), 400)):
        assert promptly(file, "SMALL", *period)["payable_cents"] == payable
    assert promptly(affected, "SMALL", *BOTH_YEARS) == []


def retried_filing():
    city = file("C0", "2024-01-01", "2024-01-01")
    assert city["payable_cents"] == 0
    tries = [CLIENTS.submit(file, "S0", *YEAR_2025) for _ in range(4)]
    time.sleep(1)
    promptly(withdraw, city)
    filings = [one.result() for one in tries]
    assert filings == [filings[0]] * 4 and filings[0]["payable_cents"] == 145_000_000
    withdraw(filings[0])


def many_lists():
    with prompt_checkout(clients=4, pause=0.2):
        assert list(CLIENTS.map(lambda city: affected(f"C{city}", *BOTH_YEARS), range(14))) == [[]] * 14
        path = "/districts/S0/affected-sales?from=2025-01-01&through=2026-12-31"
        replies = list(CLIENTS.map(send, [path] * 20))
    print(f"  the state's lists got {sorted(status for status, _ in replies)}")
    assert (200, {"items": []}) in replies
    assert all(reply == (200, {"items": []}) or reply[0] in (503, 504) for reply in replies)


# Anything else on the machine can double one timing, but a cost of the holidays' would be in every
# round. So this goes by the median of five rounds, which each time both without them and with them.
def old_holidays():
    def seconds():
        listed, to_list = timed(affected, "S0", *YEAR_2026)
        previewed, to_preview = timed(preview, "S0", *YEAR_2026)
        assert listed == [] and previewed["payable_cents"] == 145_000_000
        print(f"  the list took {to_list:.1f} s, and the preview {to_preview:.1f} s")
        return to_list, to_preview

    def slowdowns():
        run_sql("delete from holiday")
        run_sql("vacuum analyze holiday")
        usual = seconds()
        store.add_old_holidays("S0")
        return [now / before for before, now in zip(usual, seconds())]

    rounds = [slowdowns() for _ in range(5)]
    assert all(statistics.median(ratios) < 2 for ratios in zip(*rounds)), rounds


def very_large_filing():
    assert file("ALL", *YEAR_2025)["payable_cents"] == 0
    call("/districts/ALL/rates", {"percent": 1, "period": {"starts_on": "2025-01-01"}})
    with prompt_checkout(clients=8, pause=0):
        for _ in range(3):
            filing = file("ALL", *YEAR_2026)
            assert (filing["adjustment_cents"], filing["payable_cents"]) == (58_000_000, 58_000_000)
            withdraw(filing)


with two_copies():
    store.load(2_000_000)
    run_sql("analyze")
    for part in (small_town, retried_filing, many_lists, old_holidays, very_large_filing):
        print(part.__name__, flush=True)
        print(f"  done in {timed(part)[1]:.0f} s", flush=True)
