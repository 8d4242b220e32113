// The editor's shortcuts for putting a line another way. rewrite_laws.stet shows that what they
// claim is enough to keep the effective discount.
import ./money { Points, whole_share }
import ./offer { Line, Term }
import ./pricing { exact_value }
import ./proposal { ProposedLine }

pub spec fn is_split(whole: ProposedLine, first: ProposedLine, second: ProposedLine) -> Bool {
  first.quantity + second.quantity == whole.quantity
    and first == ProposedLine { ..whole, id: first.id, quantity: first.quantity }
    and second == ProposedLine { ..whole, id: second.id, quantity: second.quantity }
}

// Only the concessions change, and they leave the same share of the term to pay for.
pub spec fn is_equal_swap(was: ProposedLine, now: ProposedLine, term: Term) -> Bool {
  now == ProposedLine { ..was, discount: now.discount, free_months: now.free_months }
    and paid_share(now, term) == paid_share(was, term)
}

pub fn halves(line: ProposedLine, new_id: Int) -> (ProposedLine, ProposedLine)? {
  claim (result is none) == (line.quantity == 1)
  claim if result is some((first, second)) {
    is_split(line, first, second) and first.id == line.id and second.id == new_id
  }

  half = line.quantity / 2
  if half == 0 { return none }
  (
    ProposedLine { ..line, quantity: line.quantity - half },
    ProposedLine { ..line, id: new_id, quantity: half },
  )
}

// This is none unless the line's discount is worth a whole number of months.
pub fn as_free_months(line: ProposedLine, term: Term) -> ProposedLine? {
  claim if result is some(swapped) {
    swapped.discount is none and is_equal_swap(line, swapped, term)
  }

  paid = paid_share(line, term)
  if (line.discount else 0) == 0 or paid < 0 or paid % whole_share != 0 { return none }
  ProposedLine { ..line, discount: none, free_months: term - paid / whole_share }
}

// This is none unless the line's free months are worth a whole number of hundredths of a percent.
pub fn as_discount(line: ProposedLine, term: Term) -> ProposedLine? {
  claim if result is some(swapped) {
    swapped.free_months is none and is_equal_swap(line, swapped, term)
  }

  paid = paid_share(line, term)
  if (line.free_months else 0) == 0 or paid < 0 or paid % term != 0 { return none }
  ProposedLine { ..line, discount: Points.units(whole_share - paid / term), free_months: none }
}

// How much of the term is paid for, in ten-thousandths of a month.
pub fn paid_share(line: ProposedLine, term: Term) -> Int {
  // The swaps and their claims both call this, so it's tied to what the customer pays.
  claim every priced: Line {
    if line.describes(priced) and priced.listing.billing is :monthly {
      exact_value(priced, term) == priced.listing.price.units * priced.quantity * result
    }
  }

  (term - (line.free_months else 0)) * (whole_share - (line.discount else 0).units)
}
