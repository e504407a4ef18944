// Preferences, such as a trade agreement's, whose rate replaces an entry's if that lowers the duty.
import format
import json { Json }
import ./charge { Charge, Measures }
import ./code { Code }
import ./entries { Duty, Entry }
import ./exemptions { Consignment, Exemption }
import ./problem { Reason }
import ./request { Label, Line }

// It's written like an exemption, with a rate beside the name, the dates and the conditions.
pub data Preference is Json { like_exemption: format.Flat<Exemption>, rate: Charge }

pub fn Preference.terms(self) -> read Exemption { @like_exemption.value }

// What a quote says about the preference that a line was charged under.
pub data UsedPreference is Json { name: Label, rate: Charge }

// A line's duty before any surcharge.
pub data BaseDuty { duty: Duty, preference: UsedPreference? }

// The entry's minimum still applies.
fn Preference.duty_on(self, entry: Entry, measures: Measures) -> Duty fails Reason {
  duty = Entry { ..entry, rate: @rate }.duty_on(measures)
  Duty { amount: duty.amount, basis: if duty.basis == :minimum { :minimum } else { :preference } }
}

// In a tie the ordinary duty wins, and then the earliest preference.
pub fn lowest_duty(
  preferences: [Preference],
  entry: Entry,
  line: Line,
  consignment: Consignment,
  measures: Measures,
) -> BaseDuty fails Reason {
  var lowest = BaseDuty { duty: entry.duty_on(measures), preference: none }
  for preference in preferences {
    terms = preference.terms()
    if not (terms.is_open_to(line, consignment) and terms.covers(line.code)) { continue }
    duty = preference.duty_on(entry, measures)
    if duty.amount < lowest.duty.amount {
      used = UsedPreference { name: terms.name, rate: preference.rate }
      lowest = BaseDuty { duty, preference: used }
    }
  }

  lowest
}

// Returns the longer codes that would bring the line under a preference which it doesn't meet yet.
pub fn longer_codes(preferences: [Preference], line: Line, consignment: Consignment) -> List<Code> {
  preferences.flat_map(preference => {
    terms = preference.terms()
    if terms.is_open_to(line, consignment) and not terms.covers(line.code) {
      terms.codes_narrower_than(line.code)
    } else {
      []
    }
  })
}
