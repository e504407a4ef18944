// Exemptions, which waive a line's duty when all of their conditions are met.
import ./code { Code }
import ./conditions { Conditional, Conditions, Consignment }
import ./problem { LongerCodes, Reason }
import ./request { Line }

// It has no rate, so its conditions are all that there is to it.
pub type Exemption = Conditions

// Whether this is the name of the first exemption whose conditions the line meets.
pub spec fn is_first_met(
  name: Str,
  exemptions: [Exemption],
  line: Line,
  consignment: Consignment,
) -> Bool {
  any i, exemption in exemptions {
    exemption.name == name
      and exemption.is_met(line.code, line, consignment)
      and every earlier in 0..i { not exemptions[earlier].is_met(line.code, line, consignment) }
  }
}

// Whether the line isn't exempt, and wouldn't be whatever digits were added to its code.
pub spec fn is_dutiable(exemptions: [Exemption], line: Line, consignment: Consignment) -> Bool {
  every exemption in exemptions {
    every full: Code {
      if full.digits.starts_with(line.code.digits) { not exemption.is_met(full, line, consignment) }
    }
  }
}

// Whether it's true that the line meets no exemption, but would with each of the codes asked about.
pub spec fn justifies(
  reason: Reason,
  exemptions: [Exemption],
  line: Line,
  consignment: Consignment,
) -> Bool {
  reason is :code_too_short(asked)
    and asked.longer_codes.size > 0
    and (every exemption in exemptions { not exemption.is_met(line.code, line, consignment) })
    and every longer in asked.longer_codes {
      line.code.is_broader_than(longer)
        and any exemption in exemptions { exemption.is_met(longer, line, consignment) }
    }
}

// Returns the first exemption whose conditions the line meets. If there's none, but more digits
// could lead to one, it asks for them.
pub fn find(exemptions: [Exemption], line: Line, consignment: Consignment) -> Exemption?
    fails Reason {
  claim if succeeds {
    if result is some(granted) {
      exemptions.has(granted)
        and granted.is_met(line.code, line, consignment)
        and is_first_met(granted.name, exemptions, line, consignment)
    } else {
      is_dutiable(exemptions, line, consignment)
    }
  }

  claim if exemptions.any(exemption => exemption.is_met(line.code, line, consignment)) {
    succeeds and result is not none
  }

  claim if fails reason { justifies(reason, exemptions, line, consignment) }
  claim if fails { not is_dutiable(exemptions, line, consignment) }

  open = exemptions.filter(exemption => exemption.is_open_to(line, consignment))
  if open.first_where(exemption => exemption.covers(line.code)) is some(granted) { return granted }
  narrower = open.flat_map(exemption => exemption.codes_narrower_than(line.code))
  prove every longer in narrower {
    any exemption in open { exemption.codes is some(codes) and codes.has(longer) }
  }

  prove every longer in narrower {
    any exemption in exemptions { exemption.is_met(longer, line, consignment) }
  }

  if not narrower.is_empty() { fail :code_too_short(LongerCodes.of(narrower)) }
  none
}
