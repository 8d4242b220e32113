// Amounts of money, and how they're written.

pub type Usd = Decimal(2)

// Writes an amount as $1,234.50. The server's refusals name amounts too, so this can't use
// `locale`.
pub fn dollars(amount: Usd) -> Text {
  (whole, cents) = (amount.units / 100, amount.units % 100)
  sign = if amount < 0 { "−" } else { "" }
  "{sign}${whole.abs().with_commas()}.{cents.abs().zero_pad(2)}"
}

expect dollars(1_234_567.5) == "$1,234,567.50"
expect dollars(0) == "$0.00"
expect dollars(-0.07) == "−$0.07"
