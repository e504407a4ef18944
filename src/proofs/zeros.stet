// Lemmas about taking the zeros off a code.
part of zeros

// Padding brings goods under nothing in the tariff that they weren't under already.
pub proof fn padding_meets_no_listing(long: Code, short: Code, tariff: Tariff, date: Date) {
  require is_only_padding(long, short, tariff, date)
  claim every entry in tariff.entries {
    if period.is_within(date, entry.from, entry.through) {
      entry.code.covers(long) == entry.code.covers(short)
    }
  }

  claim every exemption in tariff.exemptions {
    if period.is_within(date, exemption.from, exemption.through)
        and exemption.codes is some(codes) {
      every code in codes { code.covers(long) == code.covers(short) }
    }
  }

  claim every preference in tariff.preferences {
    conditions = preference.conditions()
    if period.is_within(date, conditions.from, conditions.through)
        and conditions.codes is some(codes) {
      every code in codes { code.covers(long) == code.covers(short) }
    }
  }

  claim every surcharge in tariff.surcharges {
    if period.is_within(date, surcharge.from, surcharge.through) {
      every code in surcharge.codes { code.covers(long) == code.covers(short) }
    }
  }
}

// The same is left of a code, however much padding it came with.
pub proof fn padding_is_all_trimmed(long: Code, short: Code, tariff: Tariff, date: Date) {
  require is_only_padding(long, short, tariff, date)
  claim trim(long, tariff, date) == trim(short, tariff, date)
}
