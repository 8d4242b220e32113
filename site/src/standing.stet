// Where a revision stands today. Every screen gets its verdict from here, and none calls `judge`.
import time { Date }
import ../../share/days { has_passed }
import ../../share/limits { Limits, Verdict, judge }
import ../../share/listing { PriceChange }
import ../../share/offer { Offer }
import ../../share/pricing { Figures, figures_of }
import ../../share/revision { ShownRevision, shown_revision }
import ../../share/status { Stage, Status, status_of }
import ../../src/history { Comparison, PastRevision }
import ../../src/quotes { QuoteDetails }

pub data Standing {
  figures: Figures,
  limits: Limits?,
  is_behind: Bool,
  behind: List<PriceChange>,  // A row in the list of revisions isn't told which products those are.
  stage: Stage = :draft,
  valid_until: Date? = none,
  is_overdue: Bool = false,
}

// ## What it says

// The price list has no say over what has been sent, until that has expired.
fn Standing.old_prices_count(self) -> Bool { @stage is :draft or (@stage is :sent and @is_overdue) }

pub fn Standing.verdict(self) -> Verdict {
  judge(@figures, @limits, @is_behind and @old_prices_count())
}

pub fn Standing.is_ready(self) -> Bool { @verdict() is :ready }

// Sending a revision again is a new promise, so it's judged as a draft. Its old prices then count,
// though they don't against the offer that's already out.
pub fn Standing.as_draft(self) -> Standing { Standing { ..self, stage: :draft } }

pub fn Standing.status(self) -> Status { status_of(@stage, @verdict(), is_overdue: @is_overdue) }

pub fn Standing.reasons(self) -> List<Text> { limits.reasons(@figures, @limits, @blamed_prices()) }

// The old prices that `reasons` names. With limits there are none, since those let any out.
pub fn Standing.blamed_prices(self) -> List<PriceChange> {
  if @limits is none and @old_prices_count() { @behind } else { [] }
}

// ## Whose it is

// An offer that hasn't been saved, or one under limits that haven't been signed.
pub fn of_draft(deal: Offer, in_force: Limits?, behind: List<PriceChange>) -> Standing {
  Standing { figures: figures_of(deal), limits: in_force, is_behind: not behind.is_empty(), behind }
}

pub fn of_latest(quote: QuoteDetails) -> Standing {
  of_draft(quote.offer, quote.limits, quote.behind).at(quote.stage, quote.valid_until, quote.today)
}

// The revision that the quote's own screen shows.
pub fn of_shown(quote: QuoteDetails, revisions: [PastRevision]) -> Standing {
  number = shown_in(quote).number
  won_earlier = revisions.first_where(it => it.number == number and number < quote.revision)
  if won_earlier is some(won) { of_row(quote, won) } else { of_latest(quote) }
}

// A row in the list of revisions.
pub fn of_row(quote: QuoteDetails, revision: PastRevision) -> Standing {
  PastRevision { number, figures, is_behind, was_sent, valid_until, .. } = revision
  Standing { figures, limits: quote.limits, is_behind, behind: [] }.at(
    stage_of_revision(quote, number, was_sent),
    valid_until,
    quote.today,
  )
}

// The revision on its own page.
pub fn of_comparison(quote: QuoteDetails, number: Int, shown: Comparison) -> Standing {
  of_draft(shown.offer, quote.limits, shown.behind)
    .at(stage_of_revision(quote, number, shown.was_sent), shown.valid_until, quote.today)
}

pub fn shown_in(quote: QuoteDetails) -> ShownRevision {
  shown_revision(quote.won_earlier, quote.revision, quote.offer)
}

// It's the quote that's lost, so its revisions are still just drafts, or sent.
fn stage_of_revision(quote: QuoteDetails, number: Int, was_sent: Bool) -> Stage {
  if quote.stage is :won and number == shown_in(quote).number { return :won }
  if was_sent { :sent } else { :draft }
}

fn Standing.at(self, stage: Stage, valid_until: Date?, today: Date) -> Standing {
  Standing { ..self, stage, valid_until, is_overdue: has_passed(valid_until, today) }
}
