// What a salesperson types. It has no prices, so nobody can send the server one of their own.
import calls
import ./listing { Listing }
import ./money { Amount, Percent, dollars }
import ./offer { Customer, FreeMonths, Line, Offer, Quantity, Term, max_lines }
import ./pricing { total_before_credit }

// A concession that's none is a blank field.
pub data ProposedLine {
  key id: Int,
  product_id: Text,
  quantity: Quantity = 1,
  discount: Percent? = none,
  free_months: FreeMonths? = none,
}

pub data Proposal {
  customer: Customer,
  term: Term = 12,
  lines: List<ProposedLine> = [],
  discount: Percent? = none,
  credit: Amount? = none,
}

// A product that a quote may use, with the name and the price that it has on that quote. `new_name`
// is what the price list now calls it, if that's something else.
pub data Choice { key id: Text, listing: Listing, new_name: Text? = none }

pub spec fn price_in(choices: [Choice], product_id: Text) -> Listing? {
  choices.first_where(it => it.id == product_id)?.listing
}

// Whether the offer has just what was typed, with a blank field as zero.
pub spec fn Proposal.describes(self, deal: Offer) -> Bool {
  opaque

  deal.customer == @customer
    and deal.term == @term
    and deal.discount == (@discount else 0)
    and deal.credit == (@credit else 0)
    and deal.lines.size == @lines.size
    and every i in 0..@lines.size { @lines[i].describes(deal.lines[i]) }
}

pub spec fn ProposedLine.describes(self, line: Line) -> Bool {
  line.id == @id
    and line.product_id == @product_id
    and line.quantity == @quantity
    and line.discount == (@discount else 0)
    and line.free_months == (@free_months else 0)
}

// What an offer has to be, beyond what its type says.
pub spec fn is_well_formed(deal: Offer) -> Bool {
  opaque

  deal.lines.all_distinct(it => it.id)
    and deal.lines.all(it => it.free_months == 0 or it.listing.billing is :monthly)
    and deal.credit <= total_before_credit(deal)
}

// Puts prices on a proposal, or fails with what's wrong with it.
pub fn Proposal.priced(self, choices: [Choice]) -> Offer {
  claim if succeeds {
    every line in result.lines {
      any choice in choices {
        choice.id == line.product_id and choice.listing == line.listing
      }
    }
  }

  claim if succeeds {
    @describes(result)
      and every line in result.lines { price_in(choices, line.product_id) == line.listing }
  }

  claim if succeeds { is_well_formed(result) }

  // Nothing else is refused.
  claim every wanted: Offer {
    if @describes(wanted)
        and is_well_formed(wanted)
        and wanted.lines.all(it => price_in(choices, it.product_id) == it.listing) {
      succeeds and result == wanted
    }
  }

  if @lines.is_empty() { fail calls.invalid("Add at least one product.") }
  if @lines.size > max_lines {
    fail calls.invalid("A quote can have up to {max_lines} lines.")
  }

  if Set.of(@lines.map(line => line.id)).size < @lines.size {
    fail calls.invalid("The same line was sent twice.")
  }

  var lines = List<Line>()
  for position, line in @lines { lines.push(line.priced(choices, @term, position)) }

  deal = Offer {
    customer: @customer,
    term: @term,
    lines,
    discount: @discount else 0,
    credit: @credit else 0,
  }

  most = total_before_credit(deal)
  if deal.credit > most {
    fail calls.invalid(
      "The credit can't be over the {dollars(most)} that's left to pay.",
      field: "credit",
    )
  }

  deal
}

fn ProposedLine.priced(self, choices: [Choice], term: Term, position: Int) -> Line {
  choice = choices.first_where(it => it.id == @product_id)
    else fail calls.invalid("The product on line {position + 1} is no longer on the price list.")

  free_months = @free_months else 0
  field = "lines[{position}].free_months"
  if free_months > 0 and choice.listing.billing is :once {
    fail calls.invalid(
      "{choice.listing.name} is billed once, so it has no months to give.",
      field: field,
    )
  }

  if free_months > term {
    fail calls.invalid("There can't be more free months than the term has.", field: field)
  }

  Line {
    id: @id,
    product_id: @product_id,
    listing: choice.listing,
    quantity: @quantity,
    discount: @discount else 0,
    free_months,
  }
}

// What someone would type to make this offer.
pub fn proposal_for(deal: Offer) -> Proposal {
  claim result.describes(deal)

  Proposal {
    customer: deal.customer,
    term: deal.term,
    lines: deal.lines.map(line => ProposedLine {
      id: line.id,
      product_id: line.product_id,
      quantity: line.quantity,
      discount: if line.discount > 0 { line.discount } else { none },
      free_months: if line.free_months > 0 { line.free_months } else { none },
    }),
    discount: if deal.discount > 0 { deal.discount } else { none },
    credit: if deal.credit > 0 { deal.credit } else { none },
  }
}
