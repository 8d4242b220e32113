import ./listing { Listing, Price }
import ./money { Percent }
import ./pricing { line_of, onboarding, platform, year_of }

test "three lines of half a cent come to two cents, and not three" {
  half = line_of(Listing { ..onboarding, price: 0.01 }, 1, discount: 50)
  expect line_amounts(year_of([half, half, half])) == [0.01, 0, 0.01]
}

test "the amounts that are shown add up to the total" (
  price: Price,
  off: Percent,
  overall: Percent,
) {
  odd = line_of(Listing { ..platform, price }, 7, discount: off, free_months: 1)
  deal = Offer {
    ..year_of([odd, line_of(onboarding, 1, discount: off), odd]),
    discount: overall,
    credit: 3,
  }

  given = concessions_in(deal)
  expect line_amounts(deal).sum(it => it) - given.overall_discount - given.credit
    == figures_of(deal).total
  expect given.line_discounts >= 0 and given.overall_discount >= 0 and given.credit >= 0
}
