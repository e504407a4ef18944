// Exemptions, which waive a line's duty when all of their conditions are met.
import json { Json }
import time { Date }
import ./code { Code }
import ./country { Country }
import ./money { Amount }
import ./period { Period }
import ./problem { LongerCodes, Reason }
import ./request { Label, Line }

// An empty list could be meant as "none" or as "any", so it's refused.
pub type Codes = List<Code> where it.size >= 1
pub type Countries = List<Country> where it.size >= 1
pub type DocumentKinds = List<Label> where it.size >= 1

// A condition that's left out isn't asked for.
pub data Exemption {
  name: Label,
  from: Date,
  through: Date?,
  codes: Codes?,                   // The goods come under one of these.
  origins: Countries?,             // They come from one of these.
  documents: DocumentKinds?,       // The line has all of these, and each is valid on the date.
  max_consignment_value: Amount?,  // The whole request's customs value is no more than this.
} where period.is_in_order(@from, @through), "must not end before it begins"

// A null is as unclear as an empty list, and may be a cell that the desk forgot to fill in.
pub Exemption is Json { null_is_none = false }

pub fn Exemption.period(self) -> Period { Period { from: @from, through: @through } }

pub fn Exemption.has_conditions(self) -> Bool {
  @codes is not none
    or @origins is not none
    or @documents is not none
    or @max_consignment_value is not none
}

// What an exemption's conditions ask about, beyond the line itself.
pub data Consignment { date: Date, customs_value: Amount }

// Whether goods that are otherwise like the line's would meet every condition if they had this
// code.
pub spec fn qualifies(
  exemption: Exemption,
  digits: Str,
  line: Line,
  consignment: Consignment,
) -> Bool {
  period.is_within(consignment.date, exemption.from, exemption.through)
    and (if exemption.codes is some(codes) {
      any code in codes { digits.starts_with(code.digits) }
    })
    and (if exemption.origins is some(origins) { origins.has(line.origin) })
    and (if exemption.max_consignment_value is some(most) { consignment.customs_value <= most })
    and (if exemption.documents is some(kinds) {
      every kind in kinds {
        any held in line.documents {
          held.kind == kind and period.is_within(consignment.date, held.from, held.through)
        }
      }
    })
}

// Whether this is the name of the first exemption whose conditions the line meets.
pub spec fn is_first_met(
  name: Str,
  exemptions: [Exemption],
  line: Line,
  consignment: Consignment,
) -> Bool {
  any i, exemption in exemptions {
    exemption.name == name
      and qualifies(exemption, line.code.digits, line, consignment)
      and every earlier in 0..i {
        not qualifies(exemptions[earlier], line.code.digits, line, consignment)
      }
  }
}

fn has_valid_document(line: Line, kind: Str, date: Date) -> Bool {
  line.documents.any(held => {
    held.kind == kind and Period { from: held.from, through: held.through }.has(date)
  })
}

// Whether every condition but the one on codes is met.
pub fn Exemption.is_open_to(self, line: Line, consignment: Consignment) -> Bool {
  date = consignment.date
  if not @period().has(date) { return false }
  if @origins is some(origins) and not origins.has(line.origin) { return false }
  if @max_consignment_value is some(most) and consignment.customs_value > most { return false }
  kinds = @documents else return true
  kinds.all(kind => has_valid_document(line, kind, date))
}

pub fn Exemption.covers(self, goods: Code) -> Bool {
  codes = @codes else return true
  codes.any(code => code.covers(goods))
}

pub fn Exemption.codes_narrower_than(self, goods: Code) -> List<Code> {
  codes = @codes else return []
  codes.filter(code => goods.is_broader_than(code))
}

// Whether the line isn't exempt, and wouldn't be whatever digits were added to its code.
pub spec fn is_dutiable(exemptions: [Exemption], line: Line, consignment: Consignment) -> Bool {
  every exemption in exemptions {
    every full: Code {
      if full.digits.starts_with(line.code.digits) {
        not qualifies(exemption, full.digits, line, consignment)
      }
    }
  }
}

// Whether it's true that the line meets no exemption, but would with each of the codes asked about.
pub spec fn justifies(
  reason: Reason,
  exemptions: [Exemption],
  line: Line,
  consignment: Consignment,
) -> Bool {
  reason is :code_too_short(asked)
    and asked.longer_codes.size > 0
    and (every exemption in exemptions {
      not qualifies(exemption, line.code.digits, line, consignment)
    })
    and every longer in asked.longer_codes {
      line.code.is_broader_than(longer)
        and any exemption in exemptions { qualifies(exemption, longer.digits, line, consignment) }
    }
}

// Returns the first exemption whose conditions the line meets. If there's none, but more digits
// could lead to one, it asks for them.
pub fn find(exemptions: [Exemption], line: Line, consignment: Consignment) -> Exemption?
    fails Reason {
  claim if succeeds {
    if result is some(granted) {
      exemptions.has(granted)
        and qualifies(granted, line.code.digits, line, consignment)
        and is_first_met(granted.name, exemptions, line, consignment)
    } else {
      is_dutiable(exemptions, line, consignment)
    }
  }

  claim if exemptions.any(exemption => qualifies(exemption, line.code.digits, line, consignment)) {
    succeeds and result is not none
  }

  claim if fails reason { justifies(reason, exemptions, line, consignment) }
  claim if fails { not is_dutiable(exemptions, line, consignment) }

  open = exemptions.filter(exemption => exemption.is_open_to(line, consignment))
  if open.first_where(exemption => exemption.covers(line.code)) is some(granted) { return granted }
  narrower = open.flat_map(exemption => exemption.codes_narrower_than(line.code))
  prove every longer in narrower {
    any exemption in open { exemption.codes is some(codes) and codes.has(longer) }
  }

  prove every longer in narrower {
    any exemption in exemptions { qualifies(exemption, longer.digits, line, consignment) }
  }

  if not narrower.is_empty() { fail :code_too_short(LongerCodes.of(narrower)) }
  none
}
