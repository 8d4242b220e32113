// A quote and its history, as they're saved.
import time { Date }
import ../share/days { has_passed }
import ../share/limits { Limits, Verdict, judge }
import ../share/offer { Offer }
import ../share/pricing { figures_of }
import ../share/revision { Revision, ShownRevision, shown_revision }
import ../share/status { Stage }

pub type Note = Text where it.char_count() <= 500, "Keep the note to 500 characters."

// Limits with no last day hold until they're replaced.
pub data Grant { limits: Limits, manager_id: Text, at: Moment, last_day: Date? = none }

// Limits that a salesperson has asked for. They allow nothing until a manager grants them.
pub data Request { limits: Limits, note: Note, at: Moment }

// With a number of up to five digits, seven here make a reference of 14 characters.
pub type Series = Int where 1_000 <= it <= 9_999_999

pub data Reference { series: Series, number: Int } where number >= 1

pub data Quote {
  reference: Reference? = none,  // A quote from before there were running numbers has none.
  offer: Offer,                  // the latest revision
  revision: Int = 1,
  stage: Stage = :draft,
  valid_until: Date? = none,  // A revision that was sent before there were deadlines has none.
  won_earlier: Revision? = none,  // the revision that was won, unless that's the latest
  reopenings: Int = 0,  // This tells a stage that has come back from one that never changed.
  grant: Grant? = none,
  request: Request? = none,
  changed_at: Moment,
}

pub fn Quote.is_closed(self) -> Bool { @stage is :won | :lost }

pub fn Quote.shown(self) -> ShownRevision { shown_revision(@won_earlier, @revision, @offer) }

// The limits that the quote is judged by, which are none once they've ended.
pub fn Quote.limits_on(self, today: Date) -> Limits? {
  if has_passed(@grant?.last_day, today) { none } else { @grant?.limits }
}

pub fn Quote.verdict(self, is_behind: Bool, today: Date) -> Verdict {
  // The rules and the mutations both call this, so only this claim would notice a mistake in it.
  spec figures = figures_of(@offer)
  claim (result is :ready)
    == if @grant is some(signed) and today <= (signed.last_day else today) {
      figures.discount() <= signed.limits.ceiling and figures.total >= signed.limits.minimum
    } else {
      figures.total == figures.full_price and not is_behind
    }

  judge(figures_of(@offer), @limits_on(today), is_behind)
}

pub type Event =
  | revised(Revision)
  | asked(Limits)
  | granted(Limits)
  | declined
  | sent(revision: Int)
  | won(revision: Int)
  | lost
  | reopened

// `last_day` is that of the limits that were granted, or of the revision that was sent.
pub data Entry { author_id: Text, at: Moment, event: Event, note: Note, last_day: Date? = none }
