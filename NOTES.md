# Notes

## Open questions for the owner
None.

## Rules that must always hold
A filing *stands* until it's withdrawn.

1. A sale is taxed by the districts that contained its address on the sale date, and by no others, each under its rate, exemptions and holidays of that date.
2. The district amounts add up to the tax charged, to the cent.
3. Returning an order piece by piece refunds exactly the tax originally collected, to each district, and never more along the way.
4. A recorded sale or return never changes, whatever happens to the tax tables.
5. No order or return is counted twice, and nothing is returned that wasn't bought, even if clients retry or act at once.
6. What a district is owed is what was collected for it, less what was refunded.
7. Every sale whose tax a late rate would have changed is on that rate's list.
8. Once a token has been ended, by a new one or with none in its place, no request begins to read or write with it, even one that had already arrived.
9. A sale is on a district's list exactly when its tax for that district differs from what the district's entries now give, at first or after returns.
10. Every sale that was recorded with no district is counted once in the no-district report for its day.
11. The periods of a district's filings that stand follow one another, with no gap and no overlap.
12. While a filing stands, each of the district's sales and returns within its reach is in exactly one of the district's filings that stand, or was recorded too late and goes in the next, even when clients act at once.
13. A filing's figures and lines never change, even once it's withdrawn, and its lines add up to what's payable.
14. No shortfall is paid twice. A withdrawn filing's adjustments count as never paid.
15. Withdrawing a filing changes no other filing, and no sale, return or total owed.
16. Nothing that accountants ask for gets a valid order or return refused.

## Other rules
- There's one seller and one currency. Any checkout client can see and return any order.
- An address is its postal code. Districts are independent: a city doesn't inherit its state's exemptions, and no tax is charged on another.
- Codes have 1 to 64 characters and one spelling, and any other gets 400. A postal code has capitals and digits, so ZIP+4 with its hyphen is refused. A district's code may have hyphens too, and a category has small letters, digits and hyphens. A reference has letters, digits, hyphens and underscores, and its case matters.
- A postal code that's in no district is accepted and taxed nothing, since some places have no sales tax. So is a mistyped one, such as ZIP+4 sent as `100011234`.
- The no-district report shows what was recorded, so neither a later entry nor a return changes it. A sale that a district taxed at 0% isn't in it.
- A date in the future is accepted. The client states the day of each sale and return, since only it knows the time zone. To correct a mistyped sale, return all of it on its own sale date, and send it again under a new reference.
- Categories aren't registered. One that no exemption or holiday names is taxed.
- A district with no rate on the sale date appears on the sale at 0%.
- A holiday's price limit is for one unit, and includes the limit. A dearer item is taxed in full. An item that's both exempt and on holiday shows as exempt.
- Tax is rounded once for each district, on the whole order, so that one district's rate never moves another's amount. The total can differ from the combined rate's by up to half a cent for each district.
- An item's tax is what it adds to the district's rounded running total, in the order's own order. So two like items can differ by a cent.
- Within a district, these get 409: two rates that start on one day, two holidays with the same start, category and limit, and overlapping periods for one postal code or one exempt category.
- When the newest rate ends, the older one applies again. To stop a tax, enter a rate of 0.
- To correct a rate's percent, delete it and enter it again. Sales that were taxed at a deleted or shortened rate are listed under the rate that now applies, if one does, and under their district.
- A late entry doesn't change the totals owed, which count what was collected and refunded. The lists of affected sales give the difference, and the district's next filing pays any shortfall within its reach. A sale stays on the lists once that's paid.
- A rate lists the sales that it now applies to, that weren't taxed at its percent, and whose tax differs, before or after returns. What's due is calculated from the district's entries as they are now. So an overcharge by a district that has lost the postal code, or a late exemption or holiday alone, is only on the district's list.
- A district lists the sales made on the days asked for, whichever entry was added, moved or deleted, and counts all their returns so far, whatever their dates. Nothing was charged if the district wasn't on the sale. Nothing is due if it now doesn't contain the postal code on the sale date, or has no rate then. A sale that isn't listed takes up no room on a page.
- On either list, a sale whose tax differed before any return stays listed after it's returned.
- A sale dated before a district's first filing that stands isn't filed or adjusted there, but a return of it that's dated within reach is filed.
- A filing takes a sale or a return that was recorded with the district even if its tax is 0, or the district has since lost the postal code. A sale that was recorded without the district only gets adjustments.
- A sale's adjustments in the filings that stand always come to its shortfall at the latest of them, or to 0 if it was overcharged. So a later return or entry takes back what was paid, and overcharged tax never offsets another sale.
- The preview of a filed period gives that filing's figures, while it stands. A period in the future can be filed.
- A withdrawal can't be undone. A request to file that's sent again after its filing was withdrawn makes a new filing.
- A refund counts in the period of its return, so a district's total can be negative.
- A return can't be dated before its sale, names each item once, and is accepted or refused whole. Its reference only has to be unique within its order. It gives the tax to refund, and the price is the client's to refund.
- After k of an item's n units have come back, each district has refunded k/n of that item's tax, to the nearest cent.
- A rate is 0 to 100 percent, with up to four places. An order has up to 500 items, of up to a million units at up to $100 million each, and comes to at most $1 billion. A request's body has up to 256 KiB.
- An account is never removed. Once its token is ended it has none until it's given another, and the accounts that it added keep theirs. Account 1 always has a token. No list shows a token or its hash.
- `/healthz` says only that the server is running. While the database is down it answers 200, and the other routes answer 503.
- The reports are fast enough at two million sales. An entry hardly slows a district's filing, preview or list unless it bears on the sales, so old ones can stay in the tables.
- A withdrawal waits for any filing that its district is making, and gets 409 if that one then stands after it.
