# Sales Tax by Date

An HTTP service on Postgres that calculates sales tax for overlapping districts whose boundaries, rates and exemptions change, and refunds returns under the terms of the original sale.
