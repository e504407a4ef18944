// The tariff's entries, and how one is chosen for a code.
part proofs/entries

import json { Json }
import time { Date }
import ./charge { Charge, Measures }
import ./code { Code }
import ./money { Amount }
import ./period { Period, Term }
import ./problem { LongerCodes, Reason }

pub data Entry is Json {
  code: Code,
  description: Text?,
  from: Date,
  through: Date?,
  rate: Charge,
  minimum: Charge?,
} where period.is_in_order(@from, @through), "must not end before it begins"

pub fn Entry.period(self) -> Period { Period { from: @from, through: @through } }

pub fn Entry.term(self) -> Term { Term { name: @code.digits, from: @from, through: @through } }

fn Entry.charges_like(self, other: Entry) -> Bool {
  @rate == other.rate and @minimum == other.minimum
}

// What settled a line's duty, before any surcharge.
pub type Basis = rate | minimum | exemption | preference
pub Basis is Json

pub data Duty { amount: Amount, basis: Basis }

pub spec fn can_be_worked_out(entry: Entry, measures: Measures) -> Bool {
  charge.can_be_worked_out(entry.rate, measures)
    and if entry.minimum is some(minimum) { charge.can_be_worked_out(minimum, measures) }
}

spec fn minimum_in_fils(entry: Entry, measures: Measures) -> Int {
  if entry.minimum is some(minimum) { charge.in_fils(minimum, measures) } else { 0 }
}

// The duty in fils if this rate is charged, with the entry's minimum.
pub spec fn duty_at(rate: Charge, entry: Entry, measures: Measures) -> Int {
  max(charge.in_fils(rate, measures), minimum_in_fils(entry, measures))
}

// The basis of that duty is the rate's own, unless the minimum is more.
pub spec fn basis_at(rate: Charge, own: Basis, entry: Entry, measures: Measures) -> Basis {
  if minimum_in_fils(entry, measures) > charge.in_fils(rate, measures) { :minimum } else { own }
}

// Whether it's true that the entry's rate or its minimum can't be worked out, for this reason.
pub spec fn justifies_no_duty(reason: Reason, entry: Entry, measures: Measures) -> Bool {
  charge.justifies(reason, entry.rate, measures)
    or (entry.minimum is some(minimum) and charge.justifies(reason, minimum, measures))
}

pub fn Entry.duty_on(self, measures: Measures) -> Duty fails Reason {
  claim if succeeds { result.amount.units == duty_at(@rate, self, measures) }
  claim if succeeds { result.basis == basis_at(@rate, :rate, self, measures) }
  claim succeeds == can_be_worked_out(self, measures)
  claim if fails reason { justifies_no_duty(reason, self, measures) }

  @raise_to_minimum(Duty { amount: @rate.on(measures), basis: :rate }, measures)
}

pub fn Entry.raise_to_minimum(self, duty: Duty, measures: Measures) -> Duty fails Reason {
  minimum = @minimum else return duty
  least = minimum.on(measures)
  if least > duty.amount { Duty { amount: least, basis: :minimum } } else { duty }
}

spec fn is_in_force(entry: Entry, date: Date) -> Bool {
  period.is_within(date, entry.from, entry.through)
}

// Whether no code has two entries on any day.
pub spec fn has_one_a_day(entries: [Entry]) -> Bool {
  every j in 0..entries.size {
    every i in 0..j {
      if entries[i].code == entries[j].code {
        every date: Date {
          not (is_in_force(entries[i], date) and is_in_force(entries[j], date))
        }
      }
    }
  }
}

spec fn applies(entry: Entry, code: Code, date: Date) -> Bool {
  is_in_force(entry, date) and code.digits.starts_with(entry.code.digits)
}

// Whether this is the entry for these goods: it applies, and none that applies has a longer code.
pub spec fn is_most_specific(chosen: Entry, entries: [Entry], code: Code, date: Date) -> Bool {
  entries.has(chosen) and applies(chosen, code, date) and every entry in entries {
    if applies(entry, code, date) { entry.code.digits.size <= chosen.code.digits.size }
  }
}

// Whether some of this code's goods have an entry of their own, which charges differently.
pub spec fn hides_other_rates(chosen: Entry, entries: [Entry], code: Code, date: Date) -> Bool {
  any entry in entries {
    is_in_force(entry, date)
      and code.is_broader_than(entry.code)
      and (entry.rate != chosen.rate or entry.minimum != chosen.minimum)
  }
}

// Whether `longer` has an entry in force for some of this code's goods, and the code's own entry,
// if it has one, charges differently.
spec fn could_change_the_rate(longer: Code, entries: [Entry], code: Code, date: Date) -> Bool {
  code.is_broader_than(longer) and any entry in entries {
    entry.code == longer and is_in_force(entry, date) and every own in entries {
      if is_most_specific(own, entries, code, date) {
        entry.rate != own.rate or entry.minimum != own.minimum
      }
    }
  }
}

// Whether it's true that no entry can be chosen for the code, for this reason.
pub spec fn justifies(reason: Reason, entries: [Entry], code: Code, date: Date) -> Bool {
  match reason {
    :no_entry => every entry in entries {
      if is_in_force(entry, date) {
        not code.digits.starts_with(entry.code.digits) and not code.is_broader_than(entry.code)
      }
    }
    :code_too_short(asked) => asked.longer_codes.size > 0
      and every longer in asked.longer_codes { could_change_the_rate(longer, entries, code, date) }
    else => false
  }
}

// Returns the entry with the longest code, of those in force that cover `code`.
fn most_specific(entries: [Entry], code: Code, date: Date) -> Entry? {
  claim (result is not none) == any entry in entries { applies(entry, code, date) }
  claim if result is some(chosen) { is_most_specific(chosen, entries, code, date) }

  entries
    .filter(entry => entry.code.covers(code) and entry.period().has(date))
    .max_by(entry => entry.code.digits.size)
}

// Returns the most specific entry for a code, unless more digits could lead to a different rate.
pub fn find(entries: [Entry], code: Code, date: Date) -> Entry fails Reason {
  claim if succeeds { is_most_specific(result, entries, code, date) }
  claim if succeeds { not hides_other_rates(result, entries, code, date) }
  claim succeeds
    == (most_specific(entries, code, date) is some(chosen)
      and not hides_other_rates(chosen, entries, code, date))
  claim if has_one_a_day(entries) and fails reason { justifies(reason, entries, code, date) }

  narrower = entries.filter(entry => code.is_broader_than(entry.code) and entry.period().has(date))

  // Narrower entries alone settle nothing, even if they agree, as they may list only some goods.
  chosen = most_specific(entries, code, date) else {
    fail if narrower.is_empty() { Reason.no_entry } else { ask_for_one_of(narrower) }
  }

  different = narrower.filter(entry => not entry.charges_like(chosen))
  if not different.is_empty() { fail ask_for_one_of(different) }
  chosen
}

fn ask_for_one_of(entries: [Entry]) -> Reason {
  :code_too_short(LongerCodes.of(entries.map(entry => entry.code)))
}
