// The bargaining room that a manager grants, and whether a revision stays inside it.
import ./listing { PriceChange }
import ./money { Amount, Percent, Usd, dollars, percent, whole_share }
import ./pricing { Figures, divide_up }

pub data Limits { ceiling: Percent, minimum: Amount }

pub type Verdict = ready | needs_limits | over_ceiling | under_minimum | past_both

// `is_behind` says whether any of the revision's lines is behind the price list.
pub fn judge(figures: Figures, limits: Limits?, is_behind: Bool) -> Verdict {
  // The ceiling is held against the exact discount, and not just the rounded one that people see.
  spec given = (figures.full_price.units - figures.total.units) * 10_000
  claim if limits is some(granted) {
    (result is :over_ceiling | :past_both)
        == (given > granted.ceiling.units * figures.full_price.units)
      and (result is :under_minimum | :past_both) == (figures.total < granted.minimum)
      and result is not :needs_limits
  }

  // Not one cent is given away before a manager has signed.
  claim if limits is none {
    result
      == if figures.total == figures.full_price and not is_behind {
        Verdict.ready
      } else {
        :needs_limits
      }
  }

  discount = figures.discount()
  room = limits else return if discount == 0 and not is_behind { :ready } else { :needs_limits }
  verdict_for(discount > room.ceiling, figures.total < room.minimum)
}

table verdict_for(is_over_ceiling: Bool, is_under_minimum: Bool) -> Verdict {
  false | false => :ready
  true  | false => :over_ceiling
  false | true  => :under_minimum
  true  | true  => :past_both
}

// How much more can come off the total. It's negative if that much has to go back on.
pub fn room_left(figures: Figures, limits: Limits) -> Usd {
  // A salesperson who trusts this figure is never refused, and never leaves a cent unused.
  claim every other: Figures {
    every is_behind: Bool {
      if other.full_price == figures.full_price {
        (judge(other, limits, is_behind) is :ready)
          == (other.total.units >= figures.total.units - result.units)
      }
    }
  }

  figures.total - max(total_at_ceiling(figures.full_price, limits.ceiling), limits.minimum)
}

pub fn total_at_ceiling(full_price: Amount, ceiling: Percent) -> Amount {
  Usd.units(Int(divide_up(i128(full_price.units) * (whole_share - ceiling.units), whole_share)))
}

// Gives the reasons for a verdict, with a sentence for each limit that's crossed.
pub fn reasons(figures: Figures, limits: Limits?, behind: [PriceChange]) -> List<Text> {
  granted = limits else return reasons_without_limits(figures, behind)
  match judge(figures, granted, not behind.is_empty()) {
    :over_ceiling => [ceiling_crossed(figures, granted)]
    :under_minimum => [minimum_crossed(figures, granted)]
    :past_both => [ceiling_crossed(figures, granted), minimum_crossed(figures, granted)]
    else => [room_described(room_left(figures, granted))]
  }
}

fn reasons_without_limits(figures: Figures, behind: [PriceChange]) -> List<Text> {
  [unsigned_summary(figures.discount() > 0, not behind.is_empty())]
    + behind.map(it => it.against_the_list())
}

table unsigned_summary(has_discount: Bool, is_behind: Bool) -> Text {
  false | false => "At full price, it needs no signature."
  true  | false => "A discount can't go out until a manager grants limits."
  false | true  => "An old price can't go out until a manager grants limits."
  true  | true  => "A discount or an old price can't go out until a manager grants limits."
}

fn ceiling_crossed(figures: Figures, limits: Limits) -> Text {
  excess = dollars(total_at_ceiling(figures.full_price, limits.ceiling) - figures.total)
  "The {percent(figures.discount())} discount is over the {percent(limits.ceiling)} ceiling by {excess}."
}

fn minimum_crossed(figures: Figures, limits: Limits) -> Text {
  shortfall = dollars(limits.minimum - figures.total)
  "The total is under the {dollars(limits.minimum)} minimum by {shortfall}."
}

fn room_described(room: Usd) -> Text {
  if room == 0 { return "It's right at its limit, with nothing more to give." }
  "Up to {dollars(room)} more can come off with no new signature."
}

pub fn Limits.summary(self) -> Text {
  "a ceiling of {percent(@ceiling)} and a minimum of {dollars(@minimum)}"
}
