# Reviews

## 2027-01-07, of 67bcbfb
One bug, which only showed at a very large size. No wrong amount or lost data was found.

### Bug: a very large filing gets checkout refused
- **Input.** Two million sales over 2025 and 2026, loaded by SQL, each of two items and in three districts. One in 17 has a return. District ALL is on every sale at 0%, and is then given 1% from 2025-01-01. Eight clients each send an order and then a return, with no pause, which is about 400 requests a second. Meanwhile, `POST /districts/ALL/filings` with 2025-01-01 through 2025-12-31, which takes a million sales and adjusts each. Postgres 15 had its default settings, on four cores.
- **Right answer.** Every order and return gets 201. They're valid, the database is up, and checkout is meant to carry on during a filing. NOTES.md plans for two million sales, and a period may have 366 days.
- **What it did.** The filing got 201, but orders and returns got 503, "it can't be done now" or "it may have been done, so check before you try again". Two tries of that filing refused 20 and 29 of them, and filing the next eleven months refused 8. The log has `postgres code="53200" in="CreatePredicateLock"`.
- **Where it didn't show.** Nothing was refused beside the year's preview, a filing of six months, or the year with no late rate. Nor was it in test/busy_filing.py with a million sales in one district, once its client's timeout was raised.

### For the owner to decide
README.md or NOTES.md allows each of these. Each was tried, and could hurt a user. The amounts are for one $100 sale in March, at 5%.
1. **A withdrawn first month can drop out unnoticed.** The sale comes back on April 2. File March (500), withdraw it, and file April. April's payable is -500, a credit for tax that no standing filing paid, and March then gets 409 until April is withdrawn. Should a filing warn of sales before its reach?
2. **A late retry undoes a withdrawal.** File March under a mistyped 70% (7000), withdraw it, and let the first request arrive again. It makes a new filing of 7000. Once the rate is deleted, filing March gets 201 with that 7000, until it too is withdrawn.
3. **A mistyped return date can't be corrected.** Return the sale on 2062-03-12, meaning 2026. The right return gets 409, and March's payable is 500 where 0 was meant. The refund isn't credited until 2062. README.md's way to correct a date only works for a sale.
4. **An old mistake means withdrawing every later filing.** Withdrawing March gets 409 while April stands, though the ticket names no such refusal. This is the open question in NOTES.md.
5. **An old build that's left running can skip a month.** After the new build withdrew March, the old one filed April at 0, with no late sale. March then got 409, and May's payable was 0. README.md says to stop old copies, but nothing enforces it.
6. **One district can hold up all the others.** With one district's turn held for 100 s, and four requests to file waiting for it, another district's withdrawal took 98 s. It usually takes 10 ms. Checkout wasn't held up.
7. **A small district files as slowly as a large one.** With two million sales within reach, a city's month of 42 sales took 14 s. At that pace, 2,000 cities take nearly eight hours a month, one after another.

### What else was tried
- 57 random histories against a new model, written from the notes, with 1,411 filings and 837 withdrawals. Every sale, refund, preview, figure, line, district's list and total owed agreed.
- Twenty clients selling, returning, moving a rate, filing and withdrawing on two servers, which were killed or lost their connections eight times. Nothing was lost or counted twice, and the filings came to what was owed plus the shortfalls.
- 64 clients returning one order's 1,000 units, a kill during a long filing, and previews whose clients hung up.
- Strangers and checkout clients on the filing routes, odd dates, percents, names, ids and cursors, and the years 1 and 9999.
- A filing of 400 orders of 500 items. Each report at two million sales, 2,040 districts and 40,000 postal codes, and a district that was entered after all of them.

## 2027-01-07, of bcec69e
Two more bugs, both in how long a district's list of affected sales can take. No wrong amount or lost data was found. The bug above wasn't tried again, and the code hasn't changed since.

Both use two million sales over 2025 and 2026, loaded by SQL, which is the size that NOTES.md plans for. Each has three $10 items, from 100 categories, and is in state S0 and one of its 40 cities. One in ten has a return. Every sale was taxed correctly, so each list is empty. One server and Postgres 15 had their default settings, on four cores.

### Bug: fourteen lists at once stop checkout
- **Input.** An accountant checks 14 cities at once, with `GET /districts/:code/affected-sales?from=2025-01-01&through=2026-12-31`. One alone takes 11 s. Meanwhile, four clients each send an order and a return, five times a second.
- **Right answer.** Every order and return gets 201 promptly. They're valid, the database is up, and a report shouldn't close the shop. Beside 16 previews of a year at once, no request of checkout's took over 0.03 s.
- **What it did.** Checkout stood still until the lists ended, after 48 s. Each client's request waited 30 s and got 503, "it can't be done now". Both tries went that way. The log says that all of the database connections were busy.
- **Where it didn't show.** Thirteen lists held nothing up. Sixteen lists of one year held orders for 22 s, but refused none.

### Bug: holidays that ended long ago make a district's list time out
- **Input.** Give S0 a holiday on August 7 to 9 of each year from 2016 to 2025, for each of 60 categories, with a limit of $100. That's 600 entries, since each names one category. Run `analyze holiday`. Then `GET /districts/S0/affected-sales?from=2026-01-01&through=2026-12-31`, which passes over a million sales.
- **Right answer.** 200 with no items, in about the 13 s that it takes with no holidays, since none of them is in 2026. README.md says that a million sales take about half a minute.
- **What it did.** It got 504 after 3 minutes, both times. With 200 holidays, it took 78 s. The year's preview took 142 s with the 600, and 31 s once they were deleted.
- **A smaller case.** With 100,000 such sales in 2026, and 1,000 such holidays, the list went from 1.2 s to 31 s.

### For the owner to decide
README.md or NOTES.md allows each of these. Each was tried, and could hurt a user. The amounts are for one $100 sale in March 2026, at 5%.
1. **A rate that has run out is charged as 0%, with no warning.** The district's only rate ended on 2025-12-31. The sale is taxed 0, and is on neither the district's list nor the no-district report. Only the taxable amount beside a tax of 0 gives it away. Should a report show the sales that had no rate?
2. **Ending a rate can bring back an old one.** Enter 4% from 2020 and 5% from 2025, and end the 5% in February. The sale is taxed 400, and no list shows it.
3. **A holiday with no `ends_on` never ends.** One that's entered with only a `starts_on` of 2025-08-07, meaning that day, spares the sale seven months later. Should a holiday need an end?
4. **A postal code that's missing from its state isn't reported, if a city has it.** The sale pays only the city's tax, and is on neither the state's list nor the no-district report.
5. **A misspelled category is taxed unnoticed.** With `groceries` exempt, `grocery` is charged 500. No report lists the categories that were sold.
6. **Tax that went to the wrong district is paid twice.** Move the postal code from one district to another after the sale. Each one's preview then has 500 payable, though 500 was collected in all. The first one's list shows the overcharge, but no filing takes it off.
7. **Two checkout clients share their references.** If both send an order `1001` with the same contents, both get 201 with a tax of 500, and only one sale is recorded.

### What else was tried
- Adding, moving and deleting entries, with clashes, periods that touch, misspelled fields, nulls and odd ids. Orders and returns with extreme numbers. Each role and a stranger, on 28 routes.
- 150 races of six overlapping memberships or exemptions on two servers, which each had one winner. Checkout beside a load of 10,000 memberships, and 64 clients on a new database, with nothing refused.
- 2,790 orders while a rate and a holiday came and went. The district's list then had exactly the 1,920 that they'd changed.
- `pg_dump` and `pg_restore`. The accounts, filing, lines and reports were the same, and selling, returning, withdrawing and filing still worked. Until Postgres had analyzed the restored tables, a preview of 13,000 sales and returns took 19 s instead of 3.
- Paging to the end of both lists at 200,000 sales, with a new district of 2,600 postal codes. A month that's newer than Postgres's statistics, and 15,000 exemptions. None slowed anything.
- Checkout beside one list that ran for 3 minutes, and beside 20 lists whose clients hung up. Nothing was refused.
