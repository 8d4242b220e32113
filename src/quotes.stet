// One quote, as its screen shows it.
import server/backend { User }
import ../share/limits { Limits }
import ../share/listing { Listing }
import ../share/offer { Offer }
import ../share/status { Stage }
import ./access
import ./account
import ./approvals { Review, review_of }
import ./outcomes { Progress, progress_of }
import ./quote { Request }
import ./state { State }

pub data Signature { limits: Limits, manager: Text, at: Moment }

// A product whose price on the list is no longer the one on the quote.
pub data PriceChange { key product_id: Text, quoted: Listing, listed: Listing }

pub data QuoteDetails {
  id: Text,
  reference: Text,
  salesperson: Text,
  revision: Int,
  offer: Offer,
  stage: Stage,
  signature: Signature?,
  request: Request?,
  price_changes: List<PriceChange>,
  review: Review,
  progress: Progress,
  may_work: Bool,
  may_set_limits: Bool,
}

export query one(user: User, db: State, id: Text) -> QuoteDetails {
  opened = access.open(db, user, id, :read)
  saved = opened.quote
  QuoteDetails {
    id,
    reference: reference_for(id),
    salesperson: account.name_of(db, opened.owner_id),
    revision: saved.revision,
    offer: saved.offer,
    stage: saved.stage,
    signature: saved.grant.map(it => Signature {
      limits: it.limits,
      manager: account.name_of(db, it.manager_id),
      at: it.at,
    }),
    request: saved.request,
    price_changes: price_changes(db, saved.offer),
    review: review_of(opened),
    progress: progress_of(opened),
    may_work: access.may(user, :work, opened.owner_id),
    may_set_limits: access.may(user, :set_limits, opened.owner_id),
  }
}

// A name that's short enough to read out on the phone.
pub fn reference_for(id: Str) -> Text { "Q-{id.first_bytes(6).upper_ascii()}" }

fn price_changes(db: State, deal: Offer) -> List<PriceChange> {
  var found = Map<Text, PriceChange>()
  for line in deal.lines {
    listed = db.products.get(line.product_id)?.listing else continue
    if listed.price != line.listing.price or listed.basis() != line.listing.basis() {
      found[line.product_id] = PriceChange {
        product_id: line.product_id,
        quoted: line.listing,
        listed,
      }
    }
  }

  found.values()
}
