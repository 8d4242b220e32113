// The whole cents that a screen shows on the way from the full price to the total.
import ./money { Usd, whole_share }
import ./offer { Offer }
import ./pricing { divide_up, exact_sum, exact_value, figures_of, free_cents, total_before_credit }

// What each kind of concession takes off, in the order that they apply.
pub data Concessions { free_months: Usd, line_discounts: Usd, overall_discount: Usd, credit: Usd }

pub fn concessions_in(deal: Offer) -> Concessions {
  claim result.free_months.units
      + result.line_discounts.units
      + result.overall_discount.units
      + result.credit.units
    == figures_of(deal).full_price.units - figures_of(deal).total.units

  figures = figures_of(deal)
  free_months = Usd.units(deal.lines.sum(line => free_cents(line)))
  (subtotal, before_credit) =
    (to_cents(exact_sum(deal.lines, deal.term)), total_before_credit(deal))
  Concessions {
    free_months,
    line_discounts: figures.full_price - free_months - subtotal,
    overall_discount: subtotal - before_credit,
    credit: before_credit - figures.total,
  }
}

// This rounds the running total and not each line, so the amounts add up to the subtotal.
pub fn line_amounts(deal: Offer) -> List<Usd> {
  var amounts = List<Usd>(), so_far: i128 = 0
  for line in deal.lines {
    next = so_far + exact_value(line, deal.term)
    amounts.push(to_cents(next) - to_cents(so_far))
    so_far = next
  }

  amounts
}

fn to_cents(exact: i128) -> Usd { Usd.units(Int(divide_up(exact, whole_share))) }
