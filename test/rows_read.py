#!/usr/bin/env python3
# Checks that a district's filings, previews and lists only do work for what concerns them. It counts
# the rows that Postgres reads, which shows on a small store, and on a busy machine, as time wouldn't.
import time

import store
from api import add_district, affected, file, preview
from service import call, run_sql, two_copies

SALES = 20_000
BOTH_YEARS = ("2025-01-01", "2026-12-31")


# A connection's counts are only sure to be in once it has ended.
def rows_so_far():
    others = """
        select count(*) from pg_stat_activity
        where datname = current_database() and usename = current_user and pid <> pg_backend_pid()
        """
    while int(run_sql(others)) > 0:
        time.sleep(0.05)
    return int(run_sql("""
        select (select sum(seq_tup_read) from pg_stat_user_tables)
          + (select sum(idx_tup_read) from pg_stat_user_indexes)
        """))


def rows_read_by(work):
    before = rows_so_far()
    with two_copies():
        work()
    return rows_so_far() - before


# Each has 40 sales on one day. They concern it in different ways.
def add_towns(name, first_postal_code):
    charged, gained, lost = (str(first_postal_code + n) for n in range(3))
    store.add_town(f"{name}-CHARGED", charged)

    store.sell_in_town(gained)
    add_district(f"{name}-GAINED", 1, [gained, *(f"{gained}X{n}" for n in range(20))])

    store.add_town(f"{name}-LOST", lost)
    [area] = call(f"/districts/{name}-LOST/memberships")["items"]
    run_sql(f"update membership set postal_code = '10000', ends_on = '2024-12-31' where id = {area['id']}")
    return [(f"{name}-CHARGED", 400, 0), (f"{name}-GAINED", 400, 40), (f"{name}-LOST", 400, 40)]


def check_town(town, payable, listed):
    def work():
        assert file(town, "2025-01-01", "2025-12-31")["payable_cents"] == 0
        assert file(town, "2026-01-01", "2026-11-30")["payable_cents"] == 0
        assert preview(town, "2026-12-01", "2026-12-31")["payable_cents"] == payable
        assert file(town, "2026-12-01", "2026-12-31")["payable_cents"] == payable
        for period in (BOTH_YEARS, ("0001-01-01", "9999-12-31")):
            assert len(affected(town, *period)) == listed

    rows = rows_read_by(work)
    print(f"{town}: {rows} rows")
    assert rows < SALES / 4, f"{town} has 40 sales, but read {rows} rows"


def list_and_preview_state():
    assert affected("S0", "2026-01-01", "2026-12-31") == []
    assert preview("S0", "2026-01-01", "2026-12-31")["payable_cents"] == 145 * SALES // 2


# Each of these is 200 entries that bear on no sale, numbered by `n`.
LONG_AGO, FAR_OFF = (f"date '{year}-01-02' + 9 * n, date '{year}-01-04' + 9 * n" for year in (2016, 2030))
IDLE_ENTRIES = [
    (table, f"{terms}, {days}")
    for days in (LONG_AGO, FAR_OFF)
    for table, terms in (
        ("holiday", "'c' || n % 100, 10000"),
        ("holiday", "null, null"),
        ("exemption", "'c' || n % 100"),
        ("rate", "9"),
        ("membership", "'X' || n"),
    )
] + [
    ("holiday", "'unsold-' || n, 10000, date '2026-01-01' + n, date '2026-01-03' + n"),
    ("exemption", "'unsold-' || n, date '2016-01-01', null"),
]


def check_idle_entries():
    usual = rows_read_by(list_and_preview_state)
    too_many = []
    for table, columns in IDLE_ENTRIES:
        run_sql(f"insert into {table} select -n, 'S0', {columns} from generate_series(1, 200) n; analyze {table}")
        rows = rows_read_by(list_and_preview_state)
        run_sql(f"delete from {table} where id < 0")
        run_sql(f"vacuum analyze {table}")
        if rows > 1.2 * usual:
            too_many.append(f"{table} ({columns}): {rows}")
    assert not too_many, "\n".join([f"with no such entries, {usual} rows are read", *too_many])

    with two_copies():
        store.add_old_holidays("S0")
    rows = rows_read_by(list_and_preview_state)
    assert rows < 1.2 * usual, f"old holidays took the rows read from {usual} to {rows}"


# Postgres's statistics know of some of the towns, and not of the others.
with two_copies():
    store.load(SALES)
    towns = add_towns("OLD", 20001)
    run_sql("analyze")
    towns += add_towns("NEW", 30001)

for town in towns:
    check_town(*town)
check_idle_entries()
