// The "valid until" days that an offer may be sent with.
import time { Date }
import ./days { days_from }

pub const longest_stand = 90
const usual_stand = 30

// The code of the refusal that the page shows as Reopen's warning.
pub const won_offer_expired = "won_offer_expired"

// It's empty if `first` is after `last`. `is_cut_short` says that `last` is the last day of the
// limits that the offer needs.
pub data Window { first: Date, last: Date, is_cut_short: Bool }

// `sent_until` is the day that the revision already has, which can only be put off.
pub fn window_on(today: Date, sent_until: Date?, limits_end: Date?) -> Window {
  claim every day: Date {
    result.has(day)
      == (0 <= days_from(today, day) <= 90
        and (if sent_until is some(earlier) { earlier < day })
        and (if limits_end is some(last) { day <= last }))
  }

  first = if sent_until is some(day) and day >= today { days_after(day, 1) } else { today }
  furthest = days_after(today, longest_stand)
  if limits_end is some(last) and last < furthest {
    return Window { first, last, is_cut_short: true }
  }

  Window { first, last: furthest, is_cut_short: false }
}

pub fn Window.is_empty(self) -> Bool { @first > @last }

pub fn Window.has(self, day: Date) -> Bool { @first <= day <= @last }

// The day that the form opens with.
pub fn Window.suggestion(self, today: Date) -> Date {
  min(max(days_after(today, usual_stand), @first), @last)
}

fn days_after(day: Date, count: Int) -> Date {
  claim days_from(day, result) == count

  day.plus_days(count) else panic("the calendar ends with the year 9999")
}
