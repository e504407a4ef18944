// Preferences, such as a trade agreement's, whose rate replaces an entry's if that lowers the duty.
part proofs/preferences

import format
import json { Json }
import ./charge { Charge, Measures }
import ./code { Code }
import ./conditions { Codes, Conditional, Conditions, Consignment, is_settled }
import ./entries { Basis, Duty, Entry }
import ./period { Period }
import ./problem { Reason }
import ./request { Label, Line }

// In the tariff, its rate is written beside the fields of its conditions.
pub data Preference is Json { inline_conditions: format.Flat<Conditions>, rate: Charge }

pub fn Preference.conditions(self) -> read Conditions { @inline_conditions.value }

pub Preference is Conditional {
  fn name(self) -> Str { @conditions().name }
  fn period(self) -> Period { @conditions().period() }
  fn codes(self) -> read Codes? { @conditions().codes }

  fn is_open_to(self, line: Line, consignment: Consignment) -> Bool {
    @conditions().is_open_to(line, consignment)
  }

  spec fn is_met(self, code: Code, line: Line, consignment: Consignment) -> Bool {
    @conditions().is_met(code, line, consignment)
  }
}

// What a quote says about the preference that a line was charged under.
pub data UsedPreference is Json { name: Label, rate: Charge }

// A line's duty before any surcharge.
pub data BaseDuty { duty: Duty, preference: UsedPreference? }

// Whether no way to charge the line, the ordinary one or under a preference, is less than `fils`.
pub spec fn costs_at_least(
  fils: Int,
  preferences: [Preference],
  entry: Entry,
  line: Line,
  consignment: Consignment,
  measures: Measures,
) -> Bool {
  entries.can_be_worked_out(entry, measures)
    and fils <= entries.duty_at(entry.rate, entry, measures)
    and every preference in preferences {
      if preference.is_met(line.code, line, consignment) {
        charge.can_be_worked_out(preference.rate, measures)
          and fils <= entries.duty_at(preference.rate, entry, measures)
      }
    }
}

// Whether this is the lowest duty, with the basis and the preference of the first way to reach it.
pub spec fn is_lowest(
  fils: Int,
  basis: Basis,
  used: UsedPreference?,
  preferences: [Preference],
  entry: Entry,
  line: Line,
  consignment: Consignment,
  measures: Measures,
) -> Bool {
  claim if result {
    not costs_at_least(fils + 1, preferences, entry, line, consignment, measures)
  }

  costs_at_least(fils, preferences, entry, line, consignment, measures)
    and if used is some(named) {
      fils == entries.duty_at(named.rate, entry, measures)
        and fils < entries.duty_at(entry.rate, entry, measures)
        and basis == entries.basis_at(named.rate, :preference, entry, measures)
        and any i, preference in preferences {
          preference.conditions().name == named.name
            and preference.rate == named.rate
            and preference.is_met(line.code, line, consignment)
            and every earlier in 0..i {
              if preferences[earlier].is_met(line.code, line, consignment) {
                fils < entries.duty_at(preferences[earlier].rate, entry, measures)
              }
            }
        }
    } else {
      fils == entries.duty_at(entry.rate, entry, measures)
        and basis == entries.basis_at(entry.rate, :rate, entry, measures)
    }
}

// Whether it's true that a preference which the line meets can't be worked out, for this reason.
pub spec fn justifies(
  reason: Reason,
  preferences: [Preference],
  line: Line,
  consignment: Consignment,
  measures: Measures,
) -> Bool {
  any preference in preferences {
    preference.is_met(line.code, line, consignment)
      and charge.justifies(reason, preference.rate, measures)
  }
}

fn Preference.duty_on(self, entry: Entry, measures: Measures) -> Duty fails Reason {
  entry.raise_to_minimum(Duty { amount: @rate.on(measures), basis: :preference }, measures)
}

// In a tie the ordinary duty wins, and then the earliest preference.
pub fn lowest_duty(
  preferences: [Preference],
  entry: Entry,
  line: Line,
  consignment: Consignment,
  measures: Measures,
) -> BaseDuty fails Reason {
  claim if succeeds {
    is_lowest(
      result.duty.amount.units, result.duty.basis, result.preference, preferences, entry, line,
      consignment, measures,
    )
  }

  claim succeeds == costs_at_least(0, preferences, entry, line, consignment, measures)
  claim if fails reason {
    entries.justifies_no_duty(reason, entry, measures)
      or justifies(reason, preferences, line, consignment, measures)
  }

  var lowest = BaseDuty { duty: entry.duty_on(measures), preference: none }
  for at, preference in preferences {
    invariant is_lowest(
      lowest.duty.amount.units,
      lowest.duty.basis,
      lowest.preference,
      preferences[..at],
      entry,
      line,
      consignment,
      measures,
    )

    if not preference.applies_to(line, consignment) { continue }
    duty = preference.duty_on(entry, measures)
    if duty.amount < lowest.duty.amount {
      used = UsedPreference { name: preference.conditions().name, rate: preference.rate }
      lowest = BaseDuty { duty, preference: used }
    }
  }

  lowest
}
