// How a customer's name, a product's name or a unit is compared. Each is saved as it was typed.
import unicode

// Nobody can see a space at either end, so it's no difference. Capitals and inner spaces are.
pub fn is_same_name(a: Str, b: Str) -> Bool { unicode.trim(a) == unicode.trim(b) }

expect is_same_name("Acme Inc", each("Acme Inc ", " \tAcme Inc", "Acme Inc\u{a0}\u{3000}"))
expect not is_same_name("Acme Inc", each("ACME Inc", "Acme  Inc", "AcmeInc", "Acme"))
