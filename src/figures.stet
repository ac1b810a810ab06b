// Calculates a filing's figures from the totals of its lines.
import json { Json }
import sql { Row }

pub type Kind = sale | refund | adjustment
pub Kind is Json { refund as "return" }
pub Kind is Row

pub data Group is Json, Row {
  count: Int = 0,
  gross_cents: Int = 0,
  exempt_cents: Int = 0,
  holiday_cents: Int = 0,
  taxable_cents: Int = 0,
  tax_cents: Int = 0,
}

// The sums of some like lines. As in those, a refund's tax is negative.
pub data Total is Row { kind: Kind, is_late: Bool, sums: Group }

pub data Figures is Json {
  sales: Group,
  returns: Group,
  late_sales: Group,
  late_returns: Group,
  adjustment_cents: Int,
  payable_cents: Int,
}

pub fn Figures.new(totals: [Total]) -> Figures {
  claim result.payable_cents
    == result.sales.tax_cents
      + result.late_sales.tax_cents
      - result.returns.tax_cents
      - result.late_returns.tax_cents
      + result.adjustment_cents

  // No line's tax is lost, counted twice or given the wrong sign.
  claim result.payable_cents == totals.sum(total => total.sums.tax_cents)

  var sales = Group {}, returns = Group {}, late_sales = Group {}, late_returns = Group {}
  var adjustment_cents = 0
  for total in totals {
    match total.kind {
      :sale => if total.is_late { late_sales.add(total.sums) } else { sales.add(total.sums) }
      :refund => {
        refunded = Group { ..total.sums, tax_cents: -total.sums.tax_cents }
        if total.is_late { late_returns.add(refunded) } else { returns.add(refunded) }
      }
      :adjustment => adjustment_cents += total.sums.tax_cents
    }
  }

  collected_cents = sales.tax_cents + late_sales.tax_cents
  refunded_cents = returns.tax_cents + late_returns.tax_cents
  payable_cents = collected_cents - refunded_cents + adjustment_cents
  Figures { sales, returns, late_sales, late_returns, adjustment_cents, payable_cents }
}

fn Group.add(edit self, more: Group) {
  @count += more.count
  @gross_cents += more.gross_cents
  @exempt_cents += more.exempt_cents
  @holiday_cents += more.holiday_cents
  @taxable_cents += more.taxable_cents
  @tax_cents += more.tax_cents
}
