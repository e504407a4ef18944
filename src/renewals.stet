// A desk that renews an exemption or a preference may forget to end the old one.
import time { Date }
import ./exemptions { Consignment, Exemption }
import ./period
import ./request { Line }

spec fn is_for_goods(terms: Exemption, digits: Str) -> Bool {
  if terms.codes is some(codes) {
    any code in codes { digits.starts_with(code.digits) }
  }
}

spec fn is_for_origin(terms: Exemption, origin: Str) -> Bool {
  if terms.origins is some(origins) {
    any listed in origins { listed == origin }
  }
}

spec fn share_goods(a: Exemption, b: Exemption) -> Bool {
  any digits: Text { is_for_goods(a, digits) and is_for_goods(b, digits) }
}

spec fn share_name_and_origin(a: Exemption, b: Exemption) -> Bool {
  a.name == b.name and any origin: Text { is_for_origin(a, origin) and is_for_origin(b, origin) }
}

spec fn share_day(a: Exemption, b: Exemption, date: Date) -> Bool {
  period.is_within(date, a.from, a.through) and period.is_within(date, b.from, b.through)
}

spec fn overlap_on(a: Exemption, b: Exemption, date: Date) -> Bool {
  share_name_and_origin(a, b) and share_goods(a, b) and share_day(a, b, date)
}

// Whether no name covers the same goods from the same origin twice on any day.
pub spec fn has_one_a_day(listed: [Exemption]) -> Bool {
  every j in 0..listed.size {
    every i in 0..j {
      every date: Date { not overlap_on(listed[i], listed[j], date) }
    }
  }
}

// The harm of a renewal: a line still meets the old terms, beside the new ones.
pub proof fn no_name_is_met_twice(
  listed: [Exemption],
  i: Size,
  j: Size,
  line: Line,
  consignment: Consignment,
) {
  require has_one_a_day(listed), i < j < listed.size
  require exemptions.qualifies(listed[i], line.code.digits, line, consignment)
  require exemptions.qualifies(listed[j], line.code.digits, line, consignment)
  claim listed[i].name != listed[j].name

  prove is_for_goods(listed[i], line.code.digits) and is_for_goods(listed[j], line.code.digits)
  prove is_for_origin(listed[i], line.origin) and is_for_origin(listed[j], line.origin)
  prove not overlap_on(listed[i], listed[j], consignment.date)
}
