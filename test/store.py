# Stores of many sales. Most would take too long to send, so their rows are loaded by SQL.
from api import add_district, order
from service import call, run_sql

CITIES = 40
POSTAL_CODES = range(10000, 10000 + CITIES)
TABLES = ("sale", "sale_item", "sale_district", "refund", "refund_item", "refund_district")


# The sales are spread evenly over 2025 and 2026. Each has three items at 1000, from 100 categories,
# and is in S0 at 5%, in ALL at 0%, and in one of the cities at 1%. One in ten has an item returned.
def load(sales):
    add_district("S0", 5, POSTAL_CODES)
    add_district("ALL", 0, POSTAL_CODES)
    for city in range(CITIES):
        add_district(f"C{city}", 1, [POSTAL_CODES[city]])

    triggers = lambda verb: "".join(f"alter table {table} {verb} trigger user;" for table in TABLES)
    run_sql(f"""
        {triggers("disable")}
        set enable_seqscan = off;
        with sold as (
            insert into sale (reference, postal_code, sold_on, tax_cents)
            select 'old-' || n, 10000 + n % {CITIES}, date '2025-01-01' + (n * 730::bigint / {sales})::int, 180
            from generate_series(0, {sales} - 1) n returning *),
          items as (
            insert into sale_item
            select id, item, 'c' || (3 * id + item) % 100, 1000, 1 from sold, generate_series(0, 2) item),
          charged as (
            insert into sale_district
            select id, sold_on, code, percent, 3000, 30 * percent, array_fill('taxed'::text, array[3]),
              array_fill(10 * percent, array[3])
            from sold, lateral (values ('ALL', 0), ('C' || postal_code::int - 10000, 1), ('S0', 5)) taxing (code, percent)
            returning *),
          returned as (
            insert into refund (sale_id, reference, returned_on, tax_cents)
            select id, 'R', sold_on, 60 from sold where id % 10 = 0 returning *),
          pieces as (insert into refund_item select id, sale_id, 0, 1 from returned)
        insert into refund_district
        select id, sale_id, returned_on, district, 1000, 10 * percent from returned join charged using (sale_id);
        {triggers("enable")}
        """)


# Adds the district BUSY, at 5%. Its sales are busy-1 and on, each of a $10 toy, and go round these days.
def add_busy_district(postal_code, sales, first_day, days):
    add_district("BUSY", 5, [postal_code])
    run_sql(f"""
        set enable_seqscan = off;
        with sold as (
            insert into sale (reference, postal_code, sold_on, tax_cents)
            select 'busy-' || n, '{postal_code}', date '{first_day}' + n % {days}, 50 from generate_series(1, {sales}) n
            returning id, sold_on),
          items as (insert into sale_item select id, 0, 'toys', 1000, 1 from sold)
        insert into sale_district select id, sold_on, 'BUSY', 5, 1000, 50, array['taxed'], array[50] from sold
        """)


def add_town(code, postal_code):
    add_district(code, 1, [postal_code])
    sell_in_town(postal_code)


def sell_in_town(postal_code):
    toy = [{"category": "toys", "price_cents": 1000, "quantity": 1}]
    for n in range(40):
        call("/orders", order(f"{postal_code}-{n}", postal_code, toy, sold_on="2026-12-10"))


# August 7 to 9 of each year from 2016 to 2025, for each of 60 categories.
def add_old_holidays(district):
    for year in range(2016, 2026):
        period = {"starts_on": f"{year}-08-07", "ends_on": f"{year}-08-09"}
        for n in range(60):
            call(f"/districts/{district}/holidays", {"category": f"c{n}", "max_price_cents": 10000, "period": period})
    run_sql("analyze holiday")
