// Invoice systems fill a short code out with zeros, which say nothing about the goods.
import time { Date }
import ./code { Code }
import ./period
import ./tariff { Tariff }

// Whether `long` is `short` followed by any number of 00 pairs.
spec fn is_filled_out(long: Code, short: Code) -> Bool {
  long.digits.starts_with(short.digits)
    and (long.digits.size - short.digits.size) % 2 == 0
    and every at in short.digits.size..long.digits.size { long.digits[at] == '0' }
}

// Whether an entry or an exemption that's in force has exactly this code.
spec fn is_listed(code: Code, tariff: Tariff, date: Date) -> Bool {
  (any entry in tariff.entries {
    entry.code == code and period.is_within(date, entry.from, entry.through)
  })
    or any exemption in tariff.exemptions {
      exemption.codes is some(codes)
        and codes.has(code)
        and period.is_within(date, exemption.from, exemption.through)
    }
}

// Whether `long` is `short` filled out, and the tariff doesn't list it with any of those zeros.
pub spec fn is_only_padding(long: Code, short: Code, tariff: Tariff, date: Date) -> Bool {
  is_filled_out(long, short) and every code: Code {
    if short.is_broader_than(code) and code.covers(long) { not is_listed(code, tariff, date) }
  }
}
