// An exemption, a preference or a surcharge may list a code that ends in 00 only if an entry has
// it. Otherwise the zeros may be padding, and the item would miss most of the goods that it's for.
import ./code { Code }
import ./conditions { Conditional, ItemKind }
import ./entries { Entry }
import ./exemptions { Exemption }
import ./preferences { Preference }
import ./surcharges { Surcharge }

// A code whose zeros no entry has, and the item that lists it.
pub data PaddedCode { kind: ItemKind, name: Text, code: Code }

// Whether any zeros at the end of the code are an entry's, of whatever dates.
pub spec fn has_no_padding(code: Code, entries: [Entry]) -> Bool {
  if code.digits.size >= 4 and code.digits.ends_with("00") {
    any entry in entries { entry.code == code }
  }
}

pub spec fn lists_no_padding<T: Conditional>(items: [T], entries: [Entry]) -> Bool {
  every item in items {
    if item.codes() is some(codes) {
      every code in codes { has_no_padding(code, entries) }
    }
  }
}

pub fn find(
  entries: [Entry],
  exemptions: [Exemption],
  preferences: [Preference],
  surcharges: [Surcharge],
) -> PaddedCode? {
  claim (result is none)
    == (lists_no_padding(exemptions, entries)
      and lists_no_padding(preferences, entries)
      and lists_no_padding(surcharges, entries))

  entry_codes = Set.of(entries.map(entry => copy entry.code.digits))
  prove every code: Code {
    is_padded(code, entry_codes) != has_no_padding(code, entries)
  }

  first_in(:exemption, exemptions, entry_codes)
    else first_in(:preference, preferences, entry_codes)
    else first_in(:surcharge, surcharges, entry_codes)
}

fn first_in<T: Conditional>(kind: ItemKind, items: [T], entry_codes: Set<Text>) -> PaddedCode? {
  claim (result is none) == every item in items {
    if item.codes() is some(codes) {
      every code in codes { not is_padded(code, entry_codes) }
    }
  }

  for item in items {
    codes = item.codes() else continue
    if codes.first_where(code => is_padded(code, entry_codes)) is some(code) {
      return PaddedCode { kind, name: item.name(), code }
    }
  }

  none
}

fn is_padded(code: Code, entry_codes: Set<Text>) -> Bool {
  code.without_last_zeros() is not none and not entry_codes.has(code.digits)
}
