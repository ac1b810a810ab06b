# Notes

## Open questions for the owner
- **Should a postal code that's in no district be refused?** It's accepted and taxed nothing, since some places have no sales tax. So a mistyped code is untaxed too, as is ZIP+4 sent as `100011234`, and no report shows those sales. Only the reply's empty `districts` does.
- **Where is tax rounded?** Once for each district on the whole order, with half a cent going up, so that one district's rate never moves another's amount. The total can differ from the combined rate's by up to half a cent for each district.
- **Does a late rate change what's owed?** No. The totals count what was collected and refunded. The rate's list of affected sales gives the difference, for an accountant to settle.
- **Should a late exemption, holiday or boundary have such a list too?** The spec asks only for rates, so they have none, and a rate's list can tell half the story. If a postal code is moved late from a 5% district to an 8% one, the new district's rate lists the full 8% as short, and nothing lists the 5% that was overcharged. A sale on which a late exemption exactly cancels a late rate isn't listed either.
- **Should a date in the future be refused?** No date is. The client states the day of each sale and return, since only it knows the time zone. So a sale that's mistyped as 2207 is missing from this year's totals, and can't be corrected, or returned before 2207.
- **Should a new rate with no end replace the old one for good?** It doesn't. If 6% took over from 5%, and the 6% is then given an end, the 5% applies again. To stop a tax, enter a rate of 0.
- **Should accounts be listed and removed?** They can't be. To shut one out, give it a new token and throw that away. Any accounts that a departing admin added keep working, and can only be reached by trying each id.
- **Should `/healthz` fail while the database is down?** It answers 200, and the other routes answer 503.
- **How many sales will there be?** A page of a report has 30 seconds. With 2 million sales, the slowest took 4 to 7: two years' totals, and the empty list of a rate that covered them all. A page of 100 orders of 500 items, under 100,000 exemptions, took 15, and far less with `?limit=10`.

## Rules that must always hold
1. A sale is taxed by the districts that contained its address on the sale date, and by no others, each under its rate, exemptions and holidays of that date.
2. The district amounts add up to the tax charged, to the cent.
3. Returning an order piece by piece refunds exactly the tax originally collected, to each district, and never more along the way.
4. A recorded sale or return never changes, whatever happens to the tax tables.
5. No order or return is counted twice, and nothing is returned that wasn't bought, even if clients retry or act at once.
6. What a district is owed is what was collected for it, less what was refunded.
7. Every sale whose tax a late rate would have changed is on that rate's list.
8. Once a token has been ended, no request begins to read or write with it, even one that had already arrived.

## Other rules
- There's one seller and one currency. Any checkout client can see and return any order.
- An address is its postal code. Districts are independent: a city doesn't inherit its state's exemptions, and no tax is charged on another.
- Codes have 1 to 64 characters and one spelling, and any other gets 400. A postal code has capitals and digits, so ZIP+4 with its hyphen is refused. A district's code may have hyphens too, and a category has small letters, digits and hyphens. A reference has letters, digits, hyphens and underscores, and its case matters.
- Categories aren't registered. One that no exemption or holiday names is taxed.
- A district with no rate on the sale date appears on the sale at 0%.
- A holiday's price limit is for one unit, and includes the limit. A dearer item is taxed in full. An item that's both exempt and on holiday shows as exempt.
- An item's tax is what it adds to the district's rounded running total, in the order's own order. So two like items can differ by a cent.
- Within a district, these get 409: two rates that start on one day, two holidays with the same start, category and limit, and overlapping periods for one postal code or one exempt category.
- To correct a rate's percent, delete it and enter it again. Sales that were taxed at a deleted or shortened rate are listed under the rate that now applies. If none does, enter a rate of 0 to list them.
- A rate lists the sales that it now applies to, that weren't taxed at its percent, and whose tax differs, before or after returns. What's due is calculated from the district's entries as they are now. A sale whose tax differed before any return stays listed after it's returned.
- A refund counts in the period of its return, so a district's total can be negative.
- A return can't be dated before its sale, names each item once, and is accepted or refused whole. Its reference only has to be unique within its order. It gives the tax to refund, and the price is the client's to refund.
- After k of an item's n units have come back, each district has refunded k/n of that item's tax, to the nearest cent.
- A rate is 0 to 100 percent, with up to four places. An order has up to 500 items, of up to a million units at up to $100 million each, and comes to at most $1 billion. A request's body has up to 256 KiB.
