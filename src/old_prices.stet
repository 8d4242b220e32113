// Where the price list has moved on from the prices on a quote.
import time { Date }
import ../share/limits { Verdict }
import ../share/listing { Listing, PriceChange }
import ../share/offer { Offer }
import ./quote { Quote }
import ./state { State }

pub fn verdict_on(db: State, saved: Quote, today: Date) -> Verdict {
  saved.verdict(is_behind(db, saved.offer), today)
}

pub fn is_behind(db: State, deal: Offer) -> Bool {
  deal.lines.any(line => {
    db.products.get(line.product_id) is some(product) and line.listing.is_behind(product.listing)
  })
}

pub fn products_behind(db: State, deal: Offer) -> List<PriceChange> {
  // The page judges a quote by this list, and the server by `is_behind`.
  claim result.is_empty() != is_behind(db, deal)
  claim every line in deal.lines {
    if db.products.row(line.product_id)?.listing.trimmed() is some(current)
        and line.listing.is_behind(current) {
      result.has(PriceChange { product_id: line.product_id, quoted: line.listing, current })
    }
  }

  price_changes(db, deal).filter(it => it.quoted.is_behind(it.current))
}

// The listings are trimmed, so that tidying one doesn't put a manager's form out of date.
pub fn price_changes(db: State, deal: Offer) -> List<PriceChange> {
  changes_to(deal, id => db.products.get(id)?.listing.trimmed())
}

// `price_of` takes a product's id. A product is named once, however many lines it's on.
pub fn changes_to(deal: Offer, price_of: fn(Text) -> Listing?) -> List<PriceChange> {
  claim every line in deal.lines {
    if price_of(line.product_id) is some(current) and not line.listing.is_priced_like(current) {
      result.has(PriceChange { product_id: line.product_id, quoted: line.listing, current })
    }
  }

  claim every change in result {
    price_of(change.product_id) == change.current
      and not change.quoted.is_priced_like(change.current)
      and deal.lines.any(it => it.product_id == change.product_id and it.listing == change.quoted)
  }

  var found = List<PriceChange>()
  for line in deal.lines {
    current = price_of(line.product_id) else continue
    change = PriceChange { product_id: line.product_id, quoted: line.listing, current }
    if not line.listing.is_priced_like(current) and not found.has(change) { found.push(change) }
  }

  found
}
