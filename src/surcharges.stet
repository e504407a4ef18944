// Surcharges, such as anti-dumping duties, which are added to a line's duty even if it's exempt.
import json { Json }
import time { Date }
import ./charge { Charge, Measures }
import ./code { Code }
import ./exemptions { Codes, Countries }
import ./money { Amount }
import ./period { Period }
import ./problem { Reason }
import ./request { Label, Line }

pub data Surcharge {
  name: Label,
  from: Date,
  through: Date?,
  codes: Codes,
  origins: Countries,
  rate: Charge,
} where period.is_in_order(@from, @through), "must not end before it begins"

pub Surcharge is Json { null_is_none = false }

pub fn Surcharge.period(self) -> Period { Period { from: @from, through: @through } }

// What a quote says about a surcharge that a line pays.
pub data PaidSurcharge is Json { name: Label, rate: Charge, amount: Amount }

// Whether every condition but the one on codes is met.
fn Surcharge.is_open_to(self, line: Line, date: Date) -> Bool {
  @period().has(date) and @origins.has(line.origin)
}

fn Surcharge.covers(self, goods: Code) -> Bool { @codes.any(code => code.covers(goods)) }

// Works out each surcharge that applies to the line, in the tariff's order.
pub fn paid_on(
  surcharges: [Surcharge],
  line: Line,
  date: Date,
  measures: Measures,
) -> List<PaidSurcharge> fails Reason {
  var paid = List<PaidSurcharge>()
  for surcharge in surcharges {
    if not (surcharge.is_open_to(line, date) and surcharge.covers(line.code)) { continue }
    amount = surcharge.rate.on(measures)
    paid.push(PaidSurcharge { name: surcharge.name, rate: surcharge.rate, amount })
  }

  paid
}

// Returns a line's whole duty.
pub fn added_to(base: Amount, paid: [PaidSurcharge]) -> Amount fails Reason {
  var duty = base
  for surcharge in paid {
    duty = Amount.of(duty + surcharge.amount) else fail :too_large
  }

  duty
}

// Returns the longer codes that would bring the line under a surcharge which it doesn't pay yet.
pub fn longer_codes(surcharges: [Surcharge], line: Line, date: Date) -> List<Code> {
  surcharges.flat_map(surcharge => {
    if surcharge.is_open_to(line, date) and not surcharge.covers(line.code) {
      surcharge.codes.filter(code => line.code.is_broader_than(code))
    } else {
      []
    }
  })
}
