# Notes

## Open questions for the owner
None.

## Rules that must always hold
A filing *stands* until it's withdrawn.

1. A sale is taxed by the districts that contained its address on the sale date, and by no others, each under its rate, exemptions and holidays of that date.
2. The district amounts add up to the tax charged, to the cent.
3. Returning an order piece by piece refunds exactly the tax originally collected, to each district, and never more along the way.
4. A recorded sale or return never changes, whatever is entered, filed or withdrawn later.
5. No order or return is counted twice, and nothing is returned that wasn't bought, even if clients retry or act at once.
6. What a district is owed is what was collected for it, less what was refunded, so no late entry, filing or withdrawal changes it.
7. A sale is on a district's list exactly when its tax for that district differs from what the district's entries now give, at first or after returns. If a late rate would have changed its tax, it's on that rate's list.
8. Once a token has been ended, by a new one or with none in its place, no request begins to read or write with it, even one that had already arrived.
9. Every sale that was recorded with no district is counted once in the no-district report for its day, whatever is entered or returned later.
10. The periods of a district's filings that stand follow one another, with no gap and no overlap.
11. While a filing stands, each of the district's sales and returns within its reach is in exactly one of the district's filings that stand, or was recorded too late and goes in the next, even when clients act at once.
12. A filing's lines add up to what's payable. Its figures and lines never change, even once it's withdrawn, and withdrawing it changes no other filing.
13. No shortfall is paid twice. A withdrawn filing's adjustments count as never paid.
14. Nothing that accountants ask for gets a valid order or return refused.

## Other rules
These are the ones that neither SPEC.md nor README.md gives.

### Orders and returns
- There's one seller and one currency. Any checkout client can see and return any order.
- An address is its postal code. One that's in no district is accepted and taxed nothing, since some places have no sales tax. So is a mistyped one, such as ZIP+4 sent as `100011234`.
- Districts are independent: a city doesn't inherit its state's exemptions, and no tax is charged on another.
- A district with no rate on the sale date appears on the sale at 0%. A sale that any district taxed at 0% isn't in the no-district report.
- Categories aren't registered. One that no exemption or holiday names is taxed.
- A holiday's price limit is for one unit, and includes the limit. A dearer item is taxed in full. An item that's both exempt and on holiday shows as exempt.
- An item's tax is what it adds to the district's rounded running total, in the order's own order. So two like items can differ by a cent.
- A return names each item once, and is accepted or refused whole. Its reference only has to be unique within its order. It gives the tax to refund, and the price is the client's to refund.
- A refund counts in the period of its return, so a district's total can be negative.

### Entries and affected sales
- Within a district, these get 409: two rates that start on one day, two holidays with the same start, category and limit, and overlapping periods for one postal code or one exempt category.
- To correct a rate's percent, delete it and enter it again.
- A rate lists the sales that it now applies to, that weren't taxed at its percent, and whose tax differs. Those include the sales that were taxed at a deleted or shortened rate. An overcharge by a district that has lost the postal code, or a late exemption or holiday alone, is only on the district's list.
- On either list, what's due comes from the district's entries as they are now, and nothing was charged if the district wasn't on the sale. All of a sale's returns so far count, whatever their dates. A sale whose tax differed before any return stays listed after it's returned, and after a filing has paid its shortfall.

### Filings
- A sale dated before a district's first filing that stands isn't filed or adjusted there, but a return of it that's dated within reach is filed.
- A filing takes a sale or a return that was recorded with the district even if its tax is 0, or the district has since lost the postal code. A sale that was recorded without the district only gets adjustments.
- Each sale is adjusted by itself. So a later return or entry takes back what was paid for it, and overcharged tax never offsets another sale.
- A withdrawal can't be undone. A request to file that's sent again after its filing was withdrawn makes a new filing.

### Codes, limits and accounts
- Codes have 1 to 64 characters and one spelling, and any other gets 400. A postal code has capitals and digits, so ZIP+4 with its hyphen is refused. A district's code may have hyphens too, and a category has small letters, digits and hyphens. A reference has letters, digits, hyphens and underscores, and its case matters.
- A rate is 0 to 100 percent, with up to four places. An order has up to 500 items, of up to a million units at up to $100 million each, and comes to at most $1 billion. A request's body has up to 256 KiB.
- An account is never removed. When its token is ended, the accounts that it added keep theirs. No list shows a token or its hash.
