// Amounts in dirhams, exact to the fils, and amounts as a clerk gives them in any currency.
import json { Json }
import messages

pub type Aed = Decimal(2)

// With this limit a consignment's totals can't overflow, whatever its lines hold.
pub type Amount = Aed where 0 <= it <= 100_000_000_000

pub spec fn is_too_large(fils: Int) -> Bool { fils > 100 * 100_000_000_000 }

pub const dirham = "AED"

pub type Currency = Text
  where it.size == 3 and it.bytes.all(byte => byte is 'A'..='Z'), "must be three capital letters"

pub type ThreePlaces = Decimal(3)  // as the dinars and the Omani rial need
pub type Figure = ThreePlaces where it >= 0

pub data Money is Json { amount: Figure, currency: Currency }
  where is_payable(@amount, @currency), "has more decimal places than its currency"

// A fraction of the smallest unit couldn't be shared out exactly. It may also be a thousands
// separator that was typed as a point.
fn is_payable(amount: Figure, currency: Str) -> Bool {
  amount.round(messages.decimal_places(currency), :down) == amount
}
