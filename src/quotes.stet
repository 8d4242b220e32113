// One quote, as its screen shows it.
import time { Date }
import server/backend { Now, User }
import ../share/days { day_at }
import ../share/deadlines { Window }
import ../share/limits { Limits }
import ../share/listing { PriceChange }
import ../share/offer { Offer }
import ../share/revision { Revision }
import ../share/status { Stage }
import ./access
import ./account
import ./approvals { Review, review_of }
import ./old_prices { price_changes, products_behind }
import ./outcomes { window_for }
import ./progress { Progress, progress_of }
import ./quote { Request }
import ./references { reference_for }
import ./state { State }

pub data Signature { limits: Limits, manager: Text, at: Moment, last_day: Date? }

pub data QuoteDetails {
  id: Text,
  reference: Text,
  salesperson: Text,
  revision: Int,
  offer: Offer,
  stage: Stage,
  won_earlier: Revision?,  // for `shown_revision`
  today: Date,
  valid_until: Date?,
  window: Window,
  signature: Signature?,
  limits: Limits?,  // those of the signature, unless they've ended
  request: Request?,
  price_changes: List<PriceChange>,  // for the revision that's shown
  behind: List<PriceChange>,
  review: Review,
  progress: Progress,
  may_work: Bool,
  may_set_limits: Bool,
}

export query one(user: User, db: State, now: Now, id: Text) -> QuoteDetails {
  opened = access.open(db, user, id, :read)
  (saved, today) = (opened.quote, day_at(now))
  QuoteDetails {
    id,
    reference: reference_for(opened),
    salesperson: account.name_of(db, opened.owner_id),
    revision: saved.revision,
    offer: saved.offer,
    stage: saved.stage,
    won_earlier: saved.won_earlier,
    today,
    valid_until: saved.valid_until,
    window: window_for(db, saved, today),
    signature: saved.grant.map(it => Signature {
      limits: it.limits,
      manager: account.name_of(db, it.manager_id),
      at: it.at,
      last_day: it.last_day,
    }),
    limits: saved.limits_on(today),
    request: saved.request,
    price_changes: price_changes(db, saved.shown().offer),
    behind: products_behind(db, saved.offer),
    review: review_of(db, opened),
    progress: progress_of(opened),
    may_work: access.may(user, :work, opened.owner_id),
    may_set_limits: access.may(user, :set_limits, opened.owner_id),
  }
}
