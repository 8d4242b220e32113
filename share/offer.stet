// What one revision of a quote offers the customer.
import ./listing { Listing }
import ./money { Amount, Percent }
import ./names { is_same_name }

pub const max_lines = 50
pub const max_term = 60

pub type Customer = Text
  where not it.is_blank() and it.char_count() <= 100, "Name the customer, in up to 100 characters."

pub type Term = Int where 1 <= it <= max_term, "Enter from 1 to 60 months."
pub type FreeMonths = Int where 0 <= it <= max_term, "Enter from 0 to 60 months."
pub type Quantity = Int where 1 <= it <= 100_000, "Enter from 1 to 100,000."

// `listing` is a copy of what the price list said when the product was put on the quote.
pub data Line {
  key id: Int,
  product_id: Text,
  listing: Listing,
  quantity: Quantity,
  discount: Percent = 0,
  free_months: FreeMonths = 0,
}

// What the line offers. Its id only tells the editor's rows apart.
pub fn Line.terms(self) -> Line { Line { ..self, id: 0, listing: @listing.trimmed() } }

// `discount` is for the whole quote, and comes off after those of the lines. `credit` comes off
// last.
pub data Offer {
  customer: Customer,
  term: Term,
  lines: List<Line>,
  discount: Percent = 0,
  credit: Amount = 0,
} where 1 <= lines.size <= max_lines and lines.all(line => line.free_months <= term)

pub fn Offer.has_customer_of(self, other: Offer) -> Bool { is_same_name(@customer, other.customer) }

// Whether one would change nothing, as a revision of the other.
pub fn Offer.is_same_as(self, other: Offer) -> Bool {
  claim result
    == (@has_customer_of(other)
      and @term == other.term
      and @discount == other.discount
      and @credit == other.credit
      and is_permutation(@lines.map(it => it.terms()), other.lines.map(it => it.terms())))

  @has_customer_of(other)
    and (@term, @discount, @credit) == (other.term, other.discount, other.credit)
    and are_reordered(@lines.map(it => it.terms()), other.lines.map(it => it.terms()))
}

fn are_reordered(these: [Line], those: [Line]) -> Bool {
  claim result == is_permutation(these, those)

  (these + those).all(line => copies_in(these, line) == copies_in(those, line))
}

fn copies_in(lines: [Line], line: Line) -> Int {
  claim result == lines.count_of(line)

  lines.count(it => it == line)
}

// Whether each product that's in both has the same price throughout.
pub fn prices_agree(some_lines: [Line], other_lines: [Line]) -> Bool {
  some_lines.all(a => other_lines.all(b => a.product_id != b.product_id or a.listing == b.listing))
}
