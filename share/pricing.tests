import ./listing { Listing, Price }
import ./offer { Quantity }

pub const platform = Listing { name: "Platform", unit: "seat", price: 50 }
pub const onboarding = Listing { name: "Onboarding", unit: "project", billing: :once, price: 2_000 }

pub fn line_of(
  listing: Listing,
  quantity: Int,
  discount: Percent = 0,
  free_months: Int = 0,
) -> Line {
  Line { id: 0, product_id: listing.name, listing, quantity, discount, free_months }
}

pub fn year_of(lines: List<Line>) -> Offer { Offer { customer: "Acme", term: 12, lines } }

test "every kind of concession counts toward one discount" {
  // 20 seats for 10 paid months, less 10%, are $9,000. Onboarding at half price is $1,000.
  lines = [
    line_of(platform, 20, discount: 10, free_months: 2),
    line_of(onboarding, 1, discount: 50),
  ]
  figures = figures_of(Offer { ..year_of(lines), discount: 5, credit: 400 })
  expect figures == Figures { full_price: 14_000, total: 9_100 }
  expect figures.discount() == 35
}

test "three free months in twelve are 25% off" {
  expect figures_of(year_of([line_of(platform, 7, free_months: 3)])).discount() == 25
}

test "one cent off a large deal still shows as a discount" {
  expect figures_of(Offer { ..year_of([line_of(platform, 9_000)]), credit: 0.01 }).discount()
    == 0.01
}

test "rounding doesn't push a discount over what was typed" {
  figures =
    figures_of(year_of([line_of(Listing { ..onboarding, price: 1_234.57 }, 1, discount: 15)]))
  expect figures.total == 1_049.39 and figures.discount() == 15
}

test "a credit can't take the total below zero" {
  figures = figures_of(Offer { ..year_of([line_of(platform, 1)]), credit: 601 })
  expect figures.total == 0 and figures.discount() == 100
}

test "the largest quote is worked out exactly" {
  line = line_of(Listing { ..platform, price: 1_000_000 }, 100_000, discount: 0.01)
  figures = figures_of(Offer { customer: "Acme", term: 60, lines: List.filled(50, line) })
  expect figures == Figures { full_price: 300_000_000_000_000, total: 299_970_000_000_000 }
}

test "a line can be split at any price" (price: Price, quantity: Quantity, discount: Percent) {
  if quantity == 1 { return }
  line = line_of(Listing { ..platform, price }, quantity, discount: discount, free_months: 1)
  parts = [Line { ..line, quantity: 1 }, Line { ..line, quantity: quantity - 1 }]
  expect figures_of(year_of(parts)) == figures_of(year_of([line]))
}

test "free months, a line's discount and the quote's agree" (price: Price, quantity: Quantity) {
  line = line_of(Listing { ..platform, price }, quantity)
  with_free_months = figures_of(year_of([Line { ..line, free_months: 3 }]))
  expect figures_of(year_of([Line { ..line, discount: 25 }])) == with_free_months
  expect figures_of(Offer { ..year_of([line]), discount: 25 }) == with_free_months
}
