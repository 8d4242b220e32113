// Amounts of money and percentages, and how they're written.

pub type Usd = Decimal(2)
pub type Amount = Usd where it >= 0, "Enter an amount of $0 or more."

pub type Points = Decimal(2)
pub type Percent = Points where 0 <= it <= 100, "Enter a percentage from 0 to 100."

// A Percent's `units` are hundredths of a percent, so this many of them make a whole.
pub const whole_share = 10_000

// Writes an amount as $1,234.50. The server's refusals name amounts too, so this can't use
// `locale`.
pub fn dollars(amount: Usd) -> Text {
  (whole, cents) = (amount.units / 100, amount.units % 100)
  sign = if amount < 0 { "−" } else { "" }
  "{sign}${whole.abs().with_commas()}.{cents.abs().zero_pad(2)}"
}

expect dollars(1_234_567.5) == "$1,234,567.50"
expect dollars(0) == "$0.00"
expect dollars(-0.07) == "−$0.07"

// Writes a percentage with no needless zeros, as in 20% or 12.5%.
pub fn percent(share: Percent) -> Text {
  (whole, hundredths) = (share.units / 100, share.units % 100)
  if hundredths == 0 { return "{whole}%" }
  if hundredths % 10 == 0 { return "{whole}.{hundredths / 10}%" }
  "{whole}.{hundredths.zero_pad(2)}%"
}

expect percent(20) == "20%"
expect percent(12.5) == "12.5%"
expect percent(8.05) == "8.05%"
