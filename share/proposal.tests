import ./pricing { figures_of, onboarding, platform }

const choices = [
  Choice { id: "seats", listing: platform },
  Choice { id: "setup", listing: onboarding },
]

const seats = ProposedLine { id: 1, product_id: "seats", quantity: 20 }
const setup = ProposedLine { id: 2, product_id: "setup" }

fn refusal(lines: List<ProposedLine>, credit: Amount? = none) -> Text? {
  _ = Proposal { customer: "Acme", lines, credit }.priced(choices) catch error {
    return error.message
  }

  none
}

test "a proposal gets the list's prices, and reads back as it was typed" {
  typed = Proposal {
    customer: "Acme",
    lines: [ProposedLine { ..seats, discount: 10, free_months: 2 }, setup],
    discount: 5,
    credit: 400,
  }

  expect figures_of(typed.priced(choices)).total == 10_050
  expect proposal_for(typed.priced(choices)) == typed
}

test "a quote has from 1 to 50 lines, each for a product on the list" {
  expect refusal([]) == "Add at least one product."
  expect refusal(List.filled_by(50, id => ProposedLine { ..seats, id })) is none
  expect refusal(List.filled_by(51, id => ProposedLine { ..seats, id }))
    == "A quote can have up to 50 lines."
  expect refusal([seats, seats]) == "The same line was sent twice."
  expect refusal([seats, ProposedLine { ..setup, product_id: "gone" }])
    == "The product on line 2 is no longer on the price list."
}

test "no concession is larger than what it comes off" {
  expect refusal([ProposedLine { ..seats, free_months: 12 }]) is none
  expect refusal([ProposedLine { ..seats, free_months: 13 }])
    == "There can't be more free months than the term has."
  expect refusal([ProposedLine { ..setup, free_months: 1 }])
    == "Onboarding is billed once, so it has no months to give."
  expect refusal([setup], credit: 2_000) is none
  expect refusal([setup], credit: 2_000.01)
    == "The credit can't be over the $2,000.00 that's left to pay."
}
