// The desk's calendar. Days are counted at UTC−8 all year, wherever people are.
import time { Date }

pub fn day_at(moment: Moment) -> Date { time.date(moment - 8h) }

// Every claim about a deadline rests on this.
pub proof fn a_day_begins_at_eight_utc(moment: Moment) {
  require 0 <= moment.ms() <= time.max_millis

  spec begins = day_at(moment).day_number() * 86_400_000 + 8 * 3_600_000
  claim begins <= moment.ms() < begins + 86_400_000
}

expect time.parse("2027-07-01T07:59:59.999Z").map(day_at) == Date.of(2027, 6, 30)
expect time.parse("2027-07-01T08:00:00Z").map(day_at) == Date.of(2027, 7, 1)

pub fn days_from(start: Date, end: Date) -> Int { end.day_number() - start.day_number() }

// A last day counts in full, and without one there's no end.
pub fn has_passed(last_day: Date?, today: Date) -> Bool { last_day is some(day) and day < today }

// Writes a day as Mar 15, 2027, for the server's messages. The page has `locale.date`.
pub fn day_text(day: Date) -> Text {
  "{time.month_names[day.month - 1].first_bytes(3)} {day.day}, {day.year}"
}

expect Date.of(2027, 3, 5).map(day_text) == "Mar 5, 2027"
