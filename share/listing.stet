// What the price list says about a product. A form shows the message that follows each `where`.
import fields { Fields }
import unicode
import ./money { Usd, dollars }
import ./names { is_same_name }

pub type ProductName = Text
  where not it.is_blank() and it.char_count() <= 80, "Enter a name of up to 80 characters."

pub type Unit = Text
  where not it.is_blank() and it.char_count() <= 20, "Enter a short word, such as seat."

pub type Price = Usd where 0.01 <= it <= 1_000_000, "Enter a price from $0.01 to $1,000,000."

pub table Billing | label: Str {
  monthly         | "Monthly"
  once            | "One time"
}

pub Billing is Fields

pub data Listing { name: ProductName, unit: Unit, billing: Billing = :monthly, price: Price }

pub Listing is Fields

// Two listings that differ only in their outer spaces are equal once they've been trimmed.
pub fn Listing.trimmed(self) -> Listing {
  Listing { ..self, name: unicode.trim(@name), unit: unicode.trim(@unit) }
}

// Says what the price buys, as in "per seat a month".
pub fn Listing.basis(self) -> Text {
  unit = unicode.trim(@unit)
  if @billing is :monthly { "per {unit} a month" } else { "per {unit}, once" }
}

pub fn Listing.rate(self) -> Text { "{dollars(@price)} {@basis()}" }

pub fn Listing.is_priced_like(self, other: Listing) -> Bool {
  @price == other.price and is_same_name(@unit, other.unit) and @billing == other.billing
}

// Prices for another unit or billing can't be compared, so even a lower one counts.
pub fn Listing.is_behind(self, listed: Listing) -> Bool {
  listed.price > @price or not is_same_name(listed.unit, @unit) or listed.billing != @billing
}

// A product that now has another price, unit or billing than it has on a revision.
pub data PriceChange { key product_id: Text, quoted: Listing, current: Listing }

pub fn PriceChange.against_the_list(self) -> Text {
  "{@quoted.name} is quoted at {@quoted.rate()}, but now lists at {@current.rate()}."
}
