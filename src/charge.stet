// The ways in which a tariff entry can charge for goods.
import json { Json }
import ./money { Aed, Amount }
import ./problem { MissingQuantity, Reason }
import ./request { Kilograms, Label, Quantity }

pub type FourPlaces = Decimal(4)
pub type Factor = FourPlaces where it >= 0

pub data UnitPrice is Json { unit: Label, dirhams: Factor }

pub type Charge =
  | percent(Factor)  // of the customs value
  | per_kg(Factor)
  | per_unit(UnitPrice)
  | per_line(Amount)

pub Charge is Json

// All that a charge can depend on.
pub data Measures { customs_value: Amount, kg: Kilograms, quantity: Quantity? }

// A Factor times a measure with three places has seven, of which dirhams keep two.
const parts_per_fils = 100_000

// The charge before any rounding, in millionths of a fils. It's none without a count in its unit.
spec fn exact(charge: Charge, measures: Measures) -> Int? {
  match charge {
    :percent(percent) => measures.customs_value.units * percent.units
    :per_kg(dirhams) => measures.kg.units * dirhams.units * 10
    :per_unit(price) => if measures.quantity is some(quantity) and quantity.unit == price.unit {
      quantity.count.units * price.dirhams.units * 10
    } else {
      none
    }
    :per_line(amount) => amount.units * 1_000_000
  }
}

// Whether the charge has the count that it needs, and isn't too large.
pub spec fn can_be_worked_out(charge: Charge, measures: Measures) -> Bool {
  exact(charge, measures) is not none and not money.is_too_large(in_fils(charge, measures))
}

// What a charge that can be worked out comes to, to the nearest fils, with a half going up.
pub spec fn in_fils(charge: Charge, measures: Measures) -> Int {
  claim result >= 0
  claim if exact(charge, measures) is some(owed) { -500_000 < result * 1_000_000 - owed <= 500_000 }

  ((exact(charge, measures) else 0) + 500_000) / 1_000_000
}

// Whether it's true that the charge can't be worked out, for this reason.
pub spec fn justifies(reason: Reason, charge: Charge, measures: Measures) -> Bool {
  if exact(charge, measures) is not none {
    reason is :too_large and money.is_too_large(in_fils(charge, measures))
  } else {
    reason is :needs_quantity(missing) and charge is :per_unit(price) and missing.unit == price.unit
  }
}

pub fn Charge.on(self, measures: Measures) -> Amount fails Reason {
  claim if succeeds { result.units == in_fils(self, measures) }
  claim succeeds == can_be_worked_out(self, measures)
  claim if fails reason { justifies(reason, self, measures) }

  fils = match self {
    :percent(percent) => measures.customs_value.units.mul_div(percent.units, 1_000_000, :half_up)
    :per_kg(dirhams) => measures.kg.units.mul_div(dirhams.units, parts_per_fils, :half_up)
    :per_unit(price) => {
      quantity = measures.quantity_in(price.unit)
        else fail :needs_quantity(MissingQuantity { unit: price.unit })
      quantity.count.units.mul_div(price.dirhams.units, parts_per_fils, :half_up)
    }
    :per_line(amount) => amount.units
  }

  Amount.of(Aed.units(fils else fail :too_large)) else fail :too_large
}

// A count of cartons is never taken for a count of cigarettes.
fn Measures.quantity_in(self, unit: Str) -> Quantity? {
  quantity = try @quantity
  if quantity.unit == unit { quantity } else { none }
}
