// Reduces an offer's concessions to one effective discount. The server and the editor both use
// this.
//
// No line is rounded by itself. Lines are added up exactly, in fractions of a cent, so the way that
// a deal is written down can't move its total.
import ./money { Amount, Percent, Points, Usd, whole_share }
import ./offer { Line, Offer, Term }

pub data Figures { full_price: Amount, total: Amount } where total <= full_price and full_price > 0

// The share of the full price that the customer doesn't pay, rounded up.
pub fn Figures.discount(self) -> Percent {
  spec given = (@full_price.units - @total.units) * 10_000
  claim (result.units - 1) * @full_price.units < given <= result.units * @full_price.units

  saved = i128(@full_price.units - @total.units)
  Points.units(Int(divide_up(saved * whole_share, @full_price.units)))
}

pub fn figures_of(deal: Offer) -> Figures {
  // So no offer overflows, or breaks the bounds that `Figures` puts on a total.
  claim never panics
  claim result.full_price.units == deal.lines.sum(line => full_cents(line, deal.term))

  // The customer pays what's left after every concession, to the next whole cent.
  spec left = deal.lines.sum(line => exact_value(line, deal.term)) * (10_000 - deal.discount.units)
    - deal.credit.units * 100_000_000
  claim if left <= 0 {
    result.total == 0
  } else {
    (result.total.units - 1) * 100_000_000 < left <= result.total.units * 100_000_000
  }

  before_credit = total_before_credit(deal)
  Figures {
    full_price: Usd.units(deal.lines.sum(line => full_cents(line, deal.term))),
    total: before_credit - min(deal.credit, before_credit),
  }
}

pub fn total_before_credit(deal: Offer) -> Usd {
  exact = exact_sum(deal.lines, deal.term) * (whole_share - deal.discount.units)
  Usd.units(Int(divide_up(exact, whole_share * whole_share)))
}

pub fn full_cents(line: Line, term: Term) -> Int {
  spec bills = if line.listing.billing is :once { 1 } else { term }
  claim result == line.listing.price.units * line.quantity * bills

  charge = line.listing.price.units * line.quantity
  if line.listing.billing is :monthly { charge * term } else { charge }
}

pub fn free_cents(line: Line) -> Int {
  charge = line.listing.price.units * line.quantity
  if line.listing.billing is :monthly { charge * line.free_months } else { 0 }
}

// What a line costs after its free months and its discount, in ten-thousandths of a cent.
pub fn exact_value(line: Line, term: Term) -> Int {
  spec paid_bills = if line.listing.billing is :once { 1 } else { term - line.free_months }
  claim result
    == line.listing.price.units * line.quantity * paid_bills * (10_000 - line.discount.units)

  (full_cents(line, term) - free_cents(line)) * (whole_share - line.discount.units)
}

pub fn exact_sum(lines: [Line], term: Term) -> i128 {
  claim result == lines.sum(line => exact_value(line, term))

  var sum: i128 = 0
  for line in lines { sum += exact_value(line, term) }
  sum
}

pub fn divide_up(amount: i128, divisor: Int) -> i128 {
  require amount >= 0 and divisor > 0

  (amount + divisor - 1) / divisor
}
