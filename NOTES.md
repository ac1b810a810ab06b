# Notes

## Open questions for the owner
- **Should a postal code that's in no district be refused?** It's accepted and taxed nothing, since some places have no sales tax. So a mistyped code is untaxed too. The reply's empty `districts` shows it.
- **Where is tax rounded?** Once for each district on the whole order, with half a cent going up, so that one district's rate never moves another's amount. The total can differ from the combined rate's by up to half a cent for each district.
- **Does a late rate change what's owed?** No. The totals count what was collected and refunded. The rate's list of affected sales gives the difference, for an accountant to settle.
- **Should a late exemption, holiday or boundary have such a list too?** The spec asks only for rates, so they have none.
- **Should a date in the future be refused?** No date is. The client states the day of each sale and return, since only it knows the time zone.

## Rules that must always hold
1. A sale is taxed by the districts that contained its address on the sale date, and by no others, each under its rate, exemptions and holidays of that date.
2. The district amounts add up to the tax charged, to the cent.
3. Returning an order piece by piece refunds exactly the tax originally collected, to each district, and never more along the way.
4. A recorded sale or return never changes, whatever happens to the tax tables.
5. No order or return is counted twice, and nothing is returned that wasn't bought, even if clients retry or act at once.
6. What a district is owed is what was collected for it, less what was refunded.
7. Every sale whose tax a late rate would have changed is on that rate's list.
