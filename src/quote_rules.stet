// How a quote may change. `State.rules` holds every change to each of these.
import time { Date }
import ../share/days { days_from, has_passed }
import ../share/deadlines { longest_stand }
import ../share/offer { Line, prices_agree }
import ../share/revision { Revision }
import ./quote { Entry, Event, Grant, Quote, Request }
import ./roles { Role }

pub data Change {
  owner_id: Text,
  was: Quote?,  // This is none for a new quote.
  now: Quote,
  was_closed_after_sending: Bool = false,
}

// Whether the latest revision had been sent.
fn Change.was_sent(self) -> Bool {
  was = @was else return false
  was.stage is :sent or (was.stage is :won and was.won_earlier is none) or @was_closed_after_sending
}

// `State.wins_what_stands` judges such a change, since that takes the history.
pub fn Change.wins_earlier(self) -> Bool { @now.stage is :won and @now.won_earlier is not none }

// Sending an offer again with another day is a new promise, so that doesn't count.
pub fn Change.offer_was_sent(self) -> Bool {
  @was_sent() and @was?.offer == @now.offer and @was?.valid_until == @now.valid_until
}

pub fn Change.limits_are_signed(self, user_id: Str, role: Int) -> Bool {
  @now.grant == @was?.grant
    or (role >= Role.manager.rank() and user_id != @owner_id and @now.grant?.manager_id == user_id)
}

pub fn Change.is_owners_work(self, user_id: Str) -> Bool {
  if user_id == @owner_id { return true }
  was = @was else return false
  @now.offer == was.offer and @now.revision == was.revision and @now.stage == was.stage
}

// A manager's answer takes a request away, but they can't put words in the salesperson's mouth.
pub fn Change.request_is_owners(self, user_id: Str, role: Int) -> Bool {
  user_id == @owner_id
    or @now.request == @was?.request
    or (@now.request is none and role >= Role.manager.rank())
}

// A number stands for one offer, both on a customer's copy and in each check for a stale screen.
pub fn Change.numbers_its_offer(self) -> Bool {
  was = @was else return @now.revision == 1
  i128(@now.revision) - was.revision == if @now.offer == was.offer { 0 } else { 1 }
}

pub fn Change.revises_something(self) -> Bool {
  was = @was else return true
  @now.revision == was.revision or not @now.offer.is_same_as(was.offer)
}

pub fn Change.keeps_its_reference(self) -> Bool {
  was = @was else return true
  @now.reference == was.reference
}

pub fn Change.revision_keeps_limits(self) -> Bool {
  was = @was else return true
  @now.offer == was.offer or @now.grant == was.grant
}

pub fn Change.limits_keep_customer(self) -> Bool {
  was = @was else return true
  was.grant is none or @now.offer.has_customer_of(was.offer)
}

pub fn Change.goes_out_within_limits(self, is_behind: Bool, today: Date) -> Bool {
  match @now.stage {
    :sent => @offer_was_sent() or @now.verdict(is_behind, today) is :ready
    :won => @offer_was_sent() or @wins_earlier()
    :draft | :lost => true
  }
}

pub fn Change.leaves_closed_offer(self) -> Bool {
  was = @was else return true
  was.stage is :draft | :sent or @now.offer == was.offer
}

// `State.invariants` rules out a quote that has two prices for a product, but this proof isn't
// told.
pub fn Change.keeps_its_prices(self) -> Bool {
  lines = @was?.offer.lines else return true
  prices_agree(lines, @now.offer.lines) or not prices_agree(lines, lines)
}

// An old price only counts for the customer that it was quoted to.
pub fn Change.had_price_of(self, line: Line) -> Bool {
  @was is some(was) and @now.offer.has_customer_of(was.offer) and @had_listing_of(line)
}

pub fn Change.had_listing_of(self, line: Line) -> Bool {
  was = @was else return false
  was.offer.lines.any(it => it.product_id == line.product_id and it.listing == line.listing)
}

// `was_until` is the deadline that the quote's latest revision had before this entry.
pub fn has_allowed_day(entry: Entry, was_until: Date?, today: Date) -> Bool {
  match entry.event {
    :granted(_) => not has_passed(entry.last_day, today)
    :sent(_) => entry.last_day is some(day)
      and 0 <= days_from(today, day) <= longest_stand
      and (was_until is none or has_passed(was_until, day))
    else => entry.last_day is none
  }
}

// The entry has to account for the whole change, so a quote is just what its history adds up to.
pub fn Change.is_told_by(self, entry: Entry) -> Bool {
  is_answer = entry.event is :granted(_) | :declined
  if is_answer == (entry.author_id == @owner_id) { return false }
  if @was is some(was) {
    return can_happen(entry.event, was, @now.won_earlier)
      and @now == replayed(entry, was, @was_sent(), @now.won_earlier)
  }

  entry.event is :revised(first)
    and @now == Quote {
      reference: @now.reference,
      offer: first.offer,
      revision: first.number,
      changed_at: entry.at,
    }
}

fn can_happen(event: Event, was: Quote, won_earlier: Revision?) -> Bool {
  match event {
    :revised(revision) => revision.number > was.revision
    :asked(_) | :granted(_) | :lost => was.stage is :draft | :sent
    :declined => was.request is not none
    :sent(number) => not was.is_closed() and number == was.revision
    :won(number) => not was.is_closed() and number == (won_earlier?.number else was.revision)
    :reopened => was.stage is :won | :lost
  }
}

// The mutations mustn't call this, since it's what they're checked against.
fn replayed(entry: Entry, was: Quote, was_sent: Bool, won_earlier: Revision?) -> Quote {
  Entry { author_id, at, event, note, last_day } = entry
  next = Quote { ..was, changed_at: at }
  match event {
    :revised(it) => Quote {
      ..next,
      offer: it.offer,
      revision: it.number,
      stage: :draft,
      valid_until: none,
    }
    :asked(limits) => Quote { ..next, request: Request { limits, note, at } }
    :granted(limits) => Quote {
      ..next,
      grant: Grant { limits, manager_id: author_id, at, last_day },
      request: none,
    }
    :declined => Quote { ..next, request: none }
    :sent(_) => Quote { ..next, stage: :sent, valid_until: last_day }
    :won(_) => Quote { ..next, stage: :won, won_earlier, request: none }
    :lost => Quote { ..next, stage: :lost, request: none }
    :reopened => Quote {
      ..next,
      stage: if was_sent { :sent } else { :draft },
      won_earlier: none,
      reopenings: was.reopenings + 1,
    }
  }
}
