// Amounts in dirhams, exact to the fils.

pub type Aed = Decimal(2)

// With this limit a consignment's totals can't overflow, whatever its lines hold.
pub type Amount = Aed where 0 <= it <= 100_000_000_000
