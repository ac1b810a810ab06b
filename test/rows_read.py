#!/usr/bin/env python3
# Checks that a district's filings, previews and lists only do work for what concerns them. It counts
# the rows that Postgres reads, which shows on a small store, and on a busy machine, as time wouldn't.
import time

import store
from service import DATABASE_URL, run_sql, two_copies
from store import affected, file

SALES = 20_000
BOTH_YEARS = ("2025-01-01", "2026-12-31")


# A connection's counts are only sure to be in once it has ended.
def rows_so_far():
    others = """
        select count(*) from pg_stat_activity
        where datname = current_database() and usename = current_user and pid <> pg_backend_pid()
        """
    while int(run_sql(others)) > 0:
        time.sleep(0.05)
    return int(run_sql("""
        select (select sum(seq_tup_read) from pg_stat_user_tables)
          + (select sum(idx_tup_read) from pg_stat_user_indexes)
        """))


def rows_read_by(work):
    before = rows_so_far()
    with two_copies(DATABASE_URL):
        work()
    return rows_so_far() - before


def small_town():
    assert file("TOWN", "2025-01-01", "2025-12-31")["payable_cents"] == 0
    assert file("TOWN", "2026-01-01", "2026-11-30")["payable_cents"] == 0
    assert file("TOWN", "2026-12-01", "2026-12-31")["payable_cents"] == 400
    assert affected("TOWN", *BOTH_YEARS) == []


with two_copies(DATABASE_URL):
    store.load(SALES)
    run_sql("analyze")
    store.add_town("TOWN", "20001")

rows = rows_read_by(small_town)
assert rows < SALES / 4, f"a town with 40 sales read {rows} rows"
