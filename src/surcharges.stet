// Surcharges, such as anti-dumping duties, which are added to a line's duty even if it's exempt.
part proofs/surcharges

import json { Json }
import time { Date }
import ./charge { Charge, Measures }
import ./code { Code }
import ./conditions { Codes, Conditional, Consignment, Countries, is_settled }
import ./money { Amount }
import ./period { Period, Term }
import ./problem { Reason }
import ./request { Label, Line }

pub data Surcharge {
  name: Label,
  from: Date,
  through: Date?,
  codes: Codes,
  origins: Countries,
  rate: Charge,
} where period.is_in_order(@from, @through), "must not end before it begins"

pub Surcharge is Json { null_is_none = false }

pub Surcharge is Conditional {
  fn name(self) -> Str { @name }
  fn period(self) -> Period { Period { from: @from, through: @through } }
  fn codes(self) -> read Codes? { @codes }

  fn is_open_to(self, line: Line, consignment: Consignment) -> Bool {
    @period().has(consignment.date) and @origins.has(line.origin)
  }

  spec fn is_met(self, code: Code, line: Line, consignment: Consignment) -> Bool {
    applies(self, code, line, consignment.date)
  }
}

pub fn Surcharge.term(self) -> Term { Term { name: @name, from: @from, through: @through } }

// What a quote says about a surcharge that a line pays.
pub data PaidSurcharge is Json { name: Label, rate: Charge, amount: Amount }

spec fn is_in_force(surcharge: Surcharge, date: Date) -> Bool {
  period.is_within(date, surcharge.from, surcharge.through)
}

// Whether no name has two surcharges on any day.
pub spec fn has_one_a_day(surcharges: [Surcharge]) -> Bool {
  every j in 0..surcharges.size {
    every i in 0..j {
      if surcharges[i].name == surcharges[j].name {
        every date: Date {
          not (is_in_force(surcharges[i], date) and is_in_force(surcharges[j], date))
        }
      }
    }
  }
}

// Whether the surcharge is on goods with this code, from the line's origin.
pub spec fn applies(surcharge: Surcharge, code: Code, line: Line, date: Date) -> Bool {
  is_in_force(surcharge, date)
    and surcharge.origins.has(line.origin)
    and any listed in surcharge.codes { code.digits.starts_with(listed.digits) }
}

pub spec fn due_on(surcharges: [Surcharge], line: Line, date: Date) -> [Surcharge] {
  surcharges.filter(surcharge => applies(surcharge, line.code, line, date))
}

pub spec fn total_in_fils(due: [Surcharge], measures: Measures) -> Int {
  due.sum(surcharge => charge.in_fils(surcharge.rate, measures))
}

// Whether just these surcharges are paid, in their order, each to the nearest fils.
pub spec fn are_paid(paid: [PaidSurcharge], due: [Surcharge], measures: Measures) -> Bool {
  paid.size == due.size
    and paid.sum(one => one.amount.units) == total_in_fils(due, measures)
    and every i, surcharge in due {
      paid[i].name == surcharge.name
        and paid[i].rate == surcharge.rate
        and charge.can_be_worked_out(surcharge.rate, measures)
        and paid[i].amount.units == charge.in_fils(surcharge.rate, measures)
    }
}

// Whether it's true that one of the surcharges can't be worked out, for this reason.
pub spec fn justifies(reason: Reason, due: [Surcharge], measures: Measures) -> Bool {
  any surcharge in due { charge.justifies(reason, surcharge.rate, measures) }
}

// Works out each surcharge that applies to the line, in the tariff's order.
pub fn paid_on(
  surcharges: [Surcharge],
  line: Line,
  consignment: Consignment,
  measures: Measures,
) -> List<PaidSurcharge> fails Reason {
  claim if succeeds {
    are_paid(result, due_on(surcharges, line, consignment.date), measures)
  }

  claim if fails reason {
    justifies(reason, due_on(surcharges, line, consignment.date), measures)
  }

  var paid = List<PaidSurcharge>()
  for at, surcharge in surcharges {
    invariant are_paid(paid, due_on(surcharges[..at], line, consignment.date), measures)

    if not surcharge.applies_to(line, consignment) { continue }
    amount = surcharge.rate.on(measures)
    paid.push(PaidSurcharge { name: surcharge.name, rate: surcharge.rate, amount })
  }

  paid
}

// Returns a line's whole duty.
pub fn added_to(base: Amount, paid: [PaidSurcharge]) -> Amount fails Reason {
  claim if succeeds {
    result.units == base.units + paid.sum(one => one.amount.units)
  }

  claim if fails reason {
    reason is :too_large and money.is_too_large(base.units + paid.sum(one => one.amount.units))
  }

  var duty = base
  for surcharge in paid {
    duty = Amount.of(duty + surcharge.amount) else fail :too_large
  }

  duty
}
