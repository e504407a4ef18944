// Takes the padding off a line's code. Invoice systems fill a short code out with zeros, which say
// nothing about the goods.
part proofs/zeros

import time { Date }
import ./code { Code }
import ./conditions { Conditional, Conditions }
import ./padded_codes
import ./period
import ./tariff { Tariff }

// Whether `long` is `short` followed by any number of 00 pairs.
spec fn is_filled_out(long: Code, short: Code) -> Bool {
  long.digits.starts_with(short.digits)
    and every at in short.digits.size..long.digits.size { long.digits[at] == '0' }
}

spec fn lists(conditions: Conditions, code: Code, date: Date) -> Bool {
  conditions.codes is some(codes)
    and codes.has(code)
    and period.is_within(date, conditions.from, conditions.through)
}

// Whether anything in the tariff that's in force has exactly this code.
spec fn is_listed(code: Code, tariff: Tariff, date: Date) -> Bool {
  (any entry in tariff.entries {
    entry.code == code and period.is_within(date, entry.from, entry.through)
  })
    or (any exemption in tariff.exemptions { lists(exemption, code, date) })
    or (any preference in tariff.preferences { lists(preference.conditions(), code, date) })
    or any surcharge in tariff.surcharges {
      surcharge.codes.has(code) and period.is_within(date, surcharge.from, surcharge.through)
    }
}

// Whether `long` is `short` filled out, and the tariff doesn't list it with any of those zeros.
pub spec fn is_only_padding(long: Code, short: Code, tariff: Tariff, date: Date) -> Bool {
  is_filled_out(long, short) and every code: Code {
    if short.is_broader_than(code) and code.covers(long) { not is_listed(code, tariff, date) }
  }
}

fn codes_covering<T: Conditional>(code: Code, items: [T], date: Date) -> List<Code> {
  items.flat_map(item => {
    if item.period().has(date) and item.codes() is some(codes) {
      codes.filter(listed => listed.covers(code))
    } else {
      []
    }
  })
}

// Returns the codes that are in force and cover this one, whatever other conditions go with them.
fn listed_codes_covering(code: Code, tariff: Tariff, date: Date) -> List<Code> {
  claim every other: Code {
    result.has(other) == (other.covers(code) and is_listed(other, tariff, date))
  }

  of_entries = tariff.entries
    .filter(entry => entry.code.covers(code) and entry.period().has(date))
    .map(entry => entry.code)
  of_entries
    + codes_covering(code, tariff.exemptions, date)
    + codes_covering(code, tariff.preferences, date)
    + codes_covering(code, tariff.surcharges, date)
}

// Takes 00 pairs off the end of a line's code, but stops at a code that the tariff lists.
pub fn trim(sent: Code, tariff: Tariff, date: Date) -> Code {
  claim is_only_padding(sent, result, tariff, date)
  claim result.digits.size < 4
    or not result.digits.ends_with("00")
    or is_listed(result, tariff, date)

  // Zeros count as real digits only if some entry has that code.
  claim padded_codes.has_no_padding(result, tariff.entries)

  if sent.without_last_zeros() is none { return sent }  // This saves a search of the tariff.
  listed = listed_codes_covering(sent, tariff, date)
  var code = sent
  while not listed.has(code) { code = code.without_last_zeros() else break }

  code
}
