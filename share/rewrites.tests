import ./pricing { Figures, figures_of, platform }
import ./proposal { Choice, Proposal }

const seats = ProposedLine { id: 1, product_id: "seats", quantity: 7 }

fn figures_for(line: ProposedLine, term: Term) -> Figures {
  typed = Proposal { customer: "Acme", term, lines: [line] }
  figures_of(typed.priced([Choice { id: "seats", listing: platform }]))
}

test "a swap is only offered if it's exact" {
  expect as_free_months(ProposedLine { ..seats, discount: 25 }, 12)
    == ProposedLine { ..seats, free_months: 3 }
  expect as_free_months(ProposedLine { ..seats, discount: 8.33 }, 12) is none
  expect as_discount(ProposedLine { ..seats, free_months: 3 }, 24)
    == ProposedLine { ..seats, discount: 12.5 }
  expect as_discount(ProposedLine { ..seats, free_months: 1 }, 12) is none
  expect as_free_months(seats, 12) is none and as_discount(seats, 12) is none
}

test "a line with both kinds of concession can be put either way" {
  line = ProposedLine { ..seats, discount: 10, free_months: 2 }
  for swapped in [as_free_months(line, 12), as_discount(line, 12)] {
    expect swapped.map(it => figures_for(it, 12)) == figures_for(line, 12)
  }
}
