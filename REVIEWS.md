# Reviews

## 2027-01-07, of 67bcbfb
One bug, which only showed at a very large size. No wrong amount or lost data was found.

### Bug: a very large filing gets checkout refused
- **Input.** Two million sales over 2025 and 2026, loaded by SQL, each of two items and in three districts. One in 17 has a return. District ALL is on every sale at 0%, and is then given 1% from 2025-01-01. Eight clients each send an order and then a return, with no pause, which is about 400 requests a second. Meanwhile, `POST /districts/ALL/filings` with 2025-01-01 through 2025-12-31, which takes a million sales and adjusts each. Postgres 15 had its default settings, on four cores.
- **Right answer.** Every order and return gets 201. They're valid, the database is up, and checkout is meant to carry on during a filing. NOTES.md plans for two million sales, and a period may have 366 days.
- **What it did.** The filing got 201, but orders and returns got 503, "it can't be done now" or "it may have been done, so check before you try again". Two tries of that filing refused 20 and 29 of them, and filing the next eleven months refused 8. The log has `postgres code="53200" in="CreatePredicateLock"`.
- **Where it didn't show.** Nothing was refused beside the year's preview, a filing of six months, or the year with no late rate. Nor was it in test/busy_filing.py with a million sales in one district, once its client's timeout was raised.

### For the owner to decide
README.md or NOTES.md allows each of these. Each was tried, and could hurt a user. The amounts are for one $100 sale in March, at 5%.
1. **A withdrawn first month can drop out unnoticed.** The sale comes back on April 2. File March (500), withdraw it, and file April. April's payable is -500, a credit for tax that no standing filing paid, and March then gets 409 until April is withdrawn. Should a filing warn of sales before its reach?
2. **A late retry undoes a withdrawal.** File March under a mistyped 70% (7000), withdraw it, and let the first request arrive again. It makes a new filing of 7000. Once the rate is deleted, filing March gets 201 with that 7000, until it too is withdrawn.
3. **A mistyped return date can't be corrected.** Return the sale on 2062-03-12, meaning 2026. The right return gets 409, and March's payable is 500 where 0 was meant. The refund isn't credited until 2062. README.md's way to correct a date only works for a sale.
4. **An old mistake means withdrawing every later filing.** Withdrawing March gets 409 while April stands, though the ticket names no such refusal. This is the open question in NOTES.md.
5. **An old build that's left running can skip a month.** After the new build withdrew March, the old one filed April at 0, with no late sale. March then got 409, and May's payable was 0. README.md says to stop old copies, but nothing enforces it.
6. **One district can hold up all the others.** With one district's turn held for 100 s, and four requests to file waiting for it, another district's withdrawal took 98 s. It usually takes 10 ms. Checkout wasn't held up.
7. **A small district files as slowly as a large one.** With two million sales within reach, a city's month of 42 sales took 14 s. At that pace, 2,000 cities take nearly eight hours a month, one after another.

### What else was tried
- 57 random histories against a new model, written from the notes, with 1,411 filings and 837 withdrawals. Every sale, refund, preview, figure, line, district's list and total owed agreed.
- Twenty clients selling, returning, moving a rate, filing and withdrawing on two servers, which were killed or lost their connections eight times. Nothing was lost or counted twice, and the filings came to what was owed plus the shortfalls.
- 64 clients returning one order's 1,000 units, a kill during a long filing, and previews whose clients hung up.
- Strangers and checkout clients on the filing routes, odd dates, percents, names, ids and cursors, and the years 1 and 9999.
- A filing of 400 orders of 500 items. Each report at two million sales, 2,040 districts and 40,000 postal codes, and a district that was entered after all of them.
