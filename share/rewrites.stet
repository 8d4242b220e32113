// The editor's shortcuts for putting a line another way. pricing_laws.stet shows that what they
// claim is enough to keep the effective discount.
import ./money { Points, whole_share }
import ./offer { Term }
import ./proposal { ProposedLine }

pub fn halves(line: ProposedLine, new_id: Int) -> (ProposedLine, ProposedLine)? {
  claim (result is none) == (line.quantity == 1)
  claim if result is some((first, second)) {
    first.quantity + second.quantity == line.quantity
      and first == ProposedLine { ..line, quantity: first.quantity }
      and second == ProposedLine { ..line, id: new_id, quantity: second.quantity }
  }

  half = line.quantity / 2
  if half == 0 { return none }
  (
    ProposedLine { ..line, quantity: line.quantity - half },
    ProposedLine { ..line, id: new_id, quantity: half },
  )
}

// This is none unless the line's discount is worth a whole number of months.
pub fn as_free_months(line: ProposedLine, term: Term) -> ProposedLine? {
  claim if result is some(swapped) {
    swapped.discount is none and paid_share(swapped, term) == paid_share(line, term)
  }

  paid = paid_share(line, term)
  if (line.discount else 0) == 0 or paid < 0 or paid % whole_share != 0 { return none }
  ProposedLine { ..line, discount: none, free_months: term - paid / whole_share }
}

// This is none unless the line's free months are worth a whole number of hundredths of a percent.
pub fn as_discount(line: ProposedLine, term: Term) -> ProposedLine? {
  claim if result is some(swapped) {
    swapped.free_months is none and paid_share(swapped, term) == paid_share(line, term)
  }

  paid = paid_share(line, term)
  if (line.free_months else 0) == 0 or paid < 0 or paid % term != 0 { return none }
  ProposedLine { ..line, discount: Points.units(whole_share - paid / term), free_months: none }
}

// How much of the term is paid for, in ten-thousandths of a month.
fn paid_share(line: ProposedLine, term: Term) -> Int {
  (term - (line.free_months else 0)) * (whole_share - (line.discount else 0).units)
}
