// The ways of rewriting a deal that can't change its full price or its total, and so can't change
// its effective discount. These are proved, and never run.
import ./offer { Line, Offer, Term }
import ./pricing { exact_value, figures_of, full_cents }

// The two parts may go anywhere among the lines.
pub proof fn splitting_a_line_changes_nothing(
  before: Offer,
  after: Offer,
  at: Size,
  first: Line,
  second: Line,
) {
  require have_same_terms(before, after) and at < before.lines.size
  require is_part_of(first, before.lines[at]) and is_part_of(second, before.lines[at])
  require first.quantity + second.quantity == before.lines[at].quantity
  require is_permutation(after.lines, before.lines.without(at) + [first, second])
  claim figures_of(after) == figures_of(before)
  claim figures_of(after).discount() == figures_of(before).discount()

  replacing_a_line(before, after, at, [first, second])
}

// The concessions are of equal value if they leave the same share of the term to pay for, as 25%
// off and three free months in twelve do.
pub proof fn swapping_a_lines_discount_changes_nothing(
  before: Offer,
  after: Offer,
  at: Size,
  was: Line,
  now: Line,
) {
  require have_same_terms(before, after) and at < before.lines.size and before.lines[at] == was
  require was.listing.billing is :monthly
    and now.listing == was.listing
    and now.quantity == was.quantity
  require (before.term - was.free_months) * (10_000 - was.discount.units)
    == (before.term - now.free_months) * (10_000 - now.discount.units)
  require is_permutation(after.lines, before.lines.without(at) + [now])
  claim figures_of(after) == figures_of(before)
  claim figures_of(after).discount() == figures_of(before).discount()

  replacing_a_line(before, after, at, [now])
}

// Here the discount on the whole quote is dropped, and the lines get concessions that are worth
// just as much, such as free months.
pub proof fn swapping_the_overall_discount_changes_nothing(before: Offer, after: Offer) {
  require after.credit == before.credit and after.discount == 0
  require figures_of(after).full_price == figures_of(before).full_price
  require (value_of_lines(before) - value_of_lines(after)) * 10_000
    == value_of_lines(before) * before.discount.units
  claim figures_of(after) == figures_of(before)
  claim figures_of(after).discount() == figures_of(before).discount()
}

// So a revision isn't refused as unchanged if it moves a figure, or splits or joins a line.
pub proof fn the_same_offer_costs_the_same(a: Offer, b: Offer) {
  require a.is_same_as(b)
  claim a.lines.size == b.lines.size and figures_of(a) == figures_of(b)

  (these, those) = (a.lines.map(it => it.terms()), b.lines.map(it => it.terms()))
  permutation_sum(these, those, line => full_cents(line, a.term))
  permutation_sum(these, those, line => exact_value(line, a.term))
  terms_cost_the_same(a.lines, a.term)
  terms_cost_the_same(b.lines, b.term)
}

proof fn terms_cost_the_same(lines: [Line], term: Term) {
  spec terms = lines.map(it => it.terms())
  claim terms.sum(line => full_cents(line, term)) == lines.sum(line => full_cents(line, term))
  claim terms.sum(line => exact_value(line, term)) == lines.sum(line => exact_value(line, term))
}

// Any lines can stand in for one, if their full price and their value add up to the same.
proof fn replacing_a_line(before: Offer, after: Offer, at: Size, parts: [Line]) {
  require have_same_terms(before, after) and at < before.lines.size
  require is_permutation(after.lines, before.lines.without(at) + parts)
  require parts.sum(part => full_cents(part, before.term))
    == full_cents(before.lines[at], before.term)
  require parts.sum(part => exact_value(part, before.term))
    == exact_value(before.lines[at], before.term)
  claim figures_of(after) == figures_of(before)

  sum_is_kept(before.lines, after.lines, at, parts, line => full_cents(line, before.term))
  sum_is_kept(before.lines, after.lines, at, parts, line => exact_value(line, before.term))
}

pub proof fn sum_is_kept<T: Exact>(
  before: [T],
  after: [T],
  at: Size,
  parts: [T],
  worth: fn(T) -> Int,
) {
  require at < before.size and is_permutation(after, before.without(at) + parts)
  require parts.sum(worth) == worth(before[at])
  claim after.sum(worth) == before.sum(worth)
}

spec fn have_same_terms(a: Offer, b: Offer) -> Bool {
  a.term == b.term and a.discount == b.discount and a.credit == b.credit
}

spec fn is_part_of(part: Line, line: Line) -> Bool {
  part.listing == line.listing
    and part.discount == line.discount
    and part.free_months == line.free_months
}

spec fn value_of_lines(deal: Offer) -> Int { deal.lines.sum(line => exact_value(line, deal.term)) }
