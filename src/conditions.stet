// The conditions on goods that bring them under an exemption, a preference or a surcharge.
import json { Json }
import time { Date }
import ./code { Code }
import ./country { Country }
import ./money { Amount }
import ./period { Period }
import ./request { Label, Line }

// An empty list could be meant as "none" or as "any", so it's refused.
pub type Codes = List<Code> where it.size >= 1
pub type Countries = List<Country> where it.size >= 1
pub type DocumentKinds = List<Label> where it.size >= 1

// When the item with this name applies. A condition that's left out isn't asked for.
pub data Conditions {
  name: Label,
  from: Date,
  through: Date?,
  codes: Codes?,                   // The goods come under one of these.
  origins: Countries?,             // They come from one of these.
  documents: DocumentKinds?,       // The line has all of these, and each is valid on the date.
  max_consignment_value: Amount?,  // The whole request's customs value is no more than this.
} where period.is_in_order(@from, @through), "must not end before it begins"

// A null is as unclear as an empty list, and may be a cell that the desk forgot to fill in.
pub Conditions is Json { null_is_none = false }

// Dates alone would leave an item open to all goods.
pub fn Conditions.are_given(self) -> Bool {
  @codes is not none
    or @origins is not none
    or @documents is not none
    or @max_consignment_value is not none
}

// What conditions ask about, beyond the line itself.
pub data Consignment { date: Date, customs_value: Amount }

pub type ItemKind = exemption | preference | surcharge

// An item of any of those kinds, as the rules that they share see it.
pub trait Conditional {
  name(self) -> Str
  period(self) -> Period

  // It's none if the item is for all goods.
  codes(self) -> read Codes?

  // Whether every condition but the one on codes is met.
  is_open_to(self, line: Line, consignment: Consignment) -> Bool

  // Whether goods that are otherwise like the line's would come under the item with this code.
  spec is_met(self, code: Code, line: Line, consignment: Consignment) -> Bool
}

pub Conditions is Conditional {
  fn name(self) -> Str { @name }
  fn period(self) -> Period { Period { from: @from, through: @through } }
  fn codes(self) -> read Codes? { @codes }

  fn is_open_to(self, line: Line, consignment: Consignment) -> Bool {
    date = consignment.date
    if not @period().has(date) { return false }
    if @origins is some(origins) and not origins.has(line.origin) { return false }
    if @max_consignment_value is some(most) and consignment.customs_value > most { return false }
    kinds = @documents else return true
    kinds.all(kind => has_valid_document(line, kind, date))
  }

  spec fn is_met(self, code: Code, line: Line, consignment: Consignment) -> Bool {
    period.is_within(consignment.date, @from, @through)
      and (if @codes is some(codes) {
        any listed in codes { code.digits.starts_with(listed.digits) }
      })
      and (if @origins is some(origins) { origins.has(line.origin) })
      and (if @max_consignment_value is some(most) { consignment.customs_value <= most })
      and (if @documents is some(kinds) {
        every kind in kinds {
          any held in line.documents {
            held.kind == kind and period.is_within(consignment.date, held.from, held.through)
          }
        }
      })
  }
}

fn has_valid_document(line: Line, kind: Str, date: Date) -> Bool {
  line.documents.any(held => {
    held.kind == kind and Period { from: held.from, through: held.through }.has(date)
  })
}

pub fn Conditional.covers(self, goods: Code) -> Bool {
  codes = @codes() else return true
  codes.any(code => code.covers(goods))
}

pub fn Conditional.applies_to(self, line: Line, consignment: Consignment) -> Bool {
  @is_open_to(line, consignment) and @covers(line.code)
}

pub fn Conditional.codes_narrower_than(self, goods: Code) -> List<Code> {
  codes = @codes() else return []
  codes.filter(code => goods.is_broader_than(code))
}

// Whether the line would come under the same items, whatever digits were added to its code.
pub spec fn is_settled<T: Conditional>(items: [T], line: Line, consignment: Consignment) -> Bool {
  every item in items {
    every full: Code {
      if full.digits.starts_with(line.code.digits) {
        item.is_met(full, line, consignment) == item.is_met(line.code, line, consignment)
      }
    }
  }
}

// Whether the line would come under an item with this longer code that it doesn't with its own.
pub spec fn would_gain_one<T: Conditional>(
  longer: Code,
  items: [T],
  line: Line,
  consignment: Consignment,
) -> Bool {
  line.code.is_broader_than(longer) and any item in items {
    item.is_met(longer, line, consignment) and not item.is_met(line.code, line, consignment)
  }
}

// Returns the longer codes that would bring the line under an item which it isn't under yet.
pub fn longer_codes<T: Conditional>(
  items: [T],
  line: Line,
  consignment: Consignment,
) -> List<Code> {
  claim result.is_empty() == is_settled(items, line, consignment)
  claim every longer in result { would_gain_one(longer, items, line, consignment) }

  items.flat_map(item => {
    if item.is_open_to(line, consignment) and not item.covers(line.code) {
      item.codes_narrower_than(line.code)
    } else {
      []
    }
  })
}
