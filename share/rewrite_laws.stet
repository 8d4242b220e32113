// pricing_laws.stet is about offers that have their prices. These laws are about what's typed, and
// say that it can't move the figures either, as long as each product keeps its price.
import ./offer { Line, Offer, Term, prices_agree }
import ./pricing { exact_value, figures_of, full_cents }
import ./pricing_laws { sum_is_kept }
import ./proposal { Proposal, ProposedLine }
import ./rewrites { is_equal_swap, is_split }

// `typed` is `shown` with the line at `at` replaced by `parts`, and with its lines in any order.
pub spec fn replaces_line(
  shown: Proposal,
  typed: Proposal,
  at: Size,
  parts: [ProposedLine],
) -> Bool {
  at < shown.lines.size
    and is_permutation(typed.lines, shown.lines.without(at) + parts)
    and typed.term == shown.term
    and typed.discount == shown.discount
    and typed.credit == shown.credit
}

// The line is split in two, or it's a monthly one whose concessions are swapped for equal ones.
pub spec fn restates_line(before: Offer, shown: Proposal, at: Size, parts: [ProposedLine]) -> Bool {
  whole = shown.lines.get(at) else return false
  match parts {
    [first, second] => is_split(whole, first, second)
    [swapped] => before.lines.get(at)?.listing.billing == :monthly
      and is_equal_swap(whole, swapped, shown.term)
    else => false
  }
}

pub proof fn restating_a_line_changes_nothing(
  before: Offer,
  after: Offer,
  shown: Proposal,
  typed: Proposal,
  at: Size,
  parts: [ProposedLine],
) {
  require shown.describes(before) and typed.describes(after)
  require prices_agree(before.lines, before.lines) and prices_agree(before.lines, after.lines)
  require replaces_line(shown, typed, at, parts) and restates_line(before, shown, at, parts)
  claim figures_of(after) == figures_of(before)

  // No product is new, so every typed line has a price in `before`.
  prove every line in typed.lines { before.lines.any(it => it.product_id == line.product_id) }

  typed_lines_have_the_earlier_prices(before, shown, before)
  typed_lines_have_the_earlier_prices(before, typed, after)
  parts_add_up(before, shown, at, parts)
  sum_is_kept(shown.lines, typed.lines, at, parts, it => full_price_of(before, it))
  sum_is_kept(shown.lines, typed.lines, at, parts, it => value_of(before, it))
  equal_sums_give_equal_figures(before, after)
}

proof fn parts_add_up(before: Offer, shown: Proposal, at: Size, parts: [ProposedLine]) {
  require at < shown.lines.size and at < before.lines.size and shown.term == before.term
  require before.lines[at] == priced_like(before, shown.lines[at])
  require restates_line(before, shown, at, parts)
  claim parts.sum(it => full_price_of(before, it)) == full_price_of(before, shown.lines[at])
  claim parts.sum(it => value_of(before, it)) == value_of(before, shown.lines[at])

  whole = priced_like(before, shown.lines[at])
  match parts {
    [first, second] =>
      halves_add_up(whole, priced_like(before, first), priced_like(before, second), before.term)
    [swapped] => swap_adds_up(whole, priced_like(before, swapped), before.term)
    else => {}
  }
}

proof fn halves_add_up(whole: Line, first: Line, second: Line, term: Term) {
  require first == Line { ..whole, id: first.id, quantity: first.quantity }
  require second == Line { ..whole, id: second.id, quantity: second.quantity }
  require first.quantity + second.quantity == whole.quantity
  claim exact_value(first, term) + exact_value(second, term) == exact_value(whole, term)
}

proof fn swap_adds_up(was: Line, now: Line, term: Term) {
  require was.listing.billing is :monthly
    and now.listing == was.listing
    and now.quantity == was.quantity
  require (term - was.free_months) * (10_000 - was.discount.units)
    == (term - now.free_months) * (10_000 - now.discount.units)
  claim exact_value(now, term) == exact_value(was, term)
}

proof fn equal_sums_give_equal_figures(a: Offer, b: Offer) {
  require a.discount == b.discount and a.credit == b.credit
  require a.lines.sum(it => full_cents(it, a.term)) == b.lines.sum(it => full_cents(it, b.term))
  require a.lines.sum(it => exact_value(it, a.term)) == b.lines.sum(it => exact_value(it, b.term))
  claim figures_of(a) == figures_of(b)
}

proof fn typed_lines_have_the_earlier_prices(before: Offer, typed: Proposal, after: Offer) {
  require typed.describes(after) and prices_agree(before.lines, after.lines)
  require every line in typed.lines { before.lines.any(it => it.product_id == line.product_id) }
  claim after.lines == typed.lines.map(it => priced_like(before, it))
  claim after.lines.sum(it => full_cents(it, before.term))
    == typed.lines.sum(it => full_price_of(before, it))
  claim after.lines.sum(it => exact_value(it, before.term))
    == typed.lines.sum(it => value_of(before, it))
}

spec fn full_price_of(deal: Offer, typed: ProposedLine) -> Int {
  full_cents(priced_like(deal, typed), deal.term)
}

spec fn value_of(deal: Offer, typed: ProposedLine) -> Int {
  exact_value(priced_like(deal, typed), deal.term)
}

// A typed line at the price that its product has in `deal`, or at any price if it isn't there.
spec fn priced_like(deal: Offer, typed: ProposedLine) -> Line {
  Line {
    id: typed.id,
    product_id: typed.product_id,
    listing: (deal.lines.first_where(it => it.product_id == typed.product_id)
      else deal.lines[0]).listing,
    quantity: typed.quantity,
    discount: typed.discount else 0,
    free_months: typed.free_months else 0,
  }
}
