// The ways in which a tariff entry can charge for goods.
import json { Json }
import ./money { Aed, Amount }

pub type FourPlaces = Decimal(4)
pub type Percent = FourPlaces where 0 <= it <= 10_000

pub type Charge = percent(Percent)
pub Charge is Json

// Returns the charge to the nearest fils, or none if it's too large to be an Amount.
pub fn Charge.on(self, customs_value: Amount) -> Amount? {
  match self {
    :percent(percent) => Amount.of(try customs_value.mul_div(percent.units, 1_000_000, :half_up))
  }
}
