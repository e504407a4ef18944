// What a clerk sends.
import json { Json }
import time { Date }
import ./code { Code }
import ./country { Country }
import ./money { Money, ThreePlaces }
import ./period

pub const max_lines = 100  // The reply has to fit in one datagram.

pub type Kilograms = ThreePlaces where 0 < it <= 1_000_000_000

// A name that a request and the tariff have to spell alike, so it has just one spelling.
pub type Label = Text
  where 1 <= it.size <= 32 and it.bytes.all(is_label_byte),
    "must be 1 to 32 small letters, digits, hyphens or underscores"

fn is_label_byte(byte: u8) -> Bool { byte is 'a'..='z' | '0'..='9' | '-' | '_' }

pub type Count = ThreePlaces where it > 0
pub data Quantity is Json { count: Count, unit: Label }

// A certificate or a permit that the clerk holds for a line.
pub data Document is Json { kind: Label, from: Date?, through: Date? }
  where period.is_in_order(@from, @through), "must not end before it begins"

pub data Line is Json {
  code: Code,
  value: Money,
  kg: Kilograms,
  origin: Country,
  quantity: Quantity?,
  documents: List<Document> = [],
  freight_included: Bool = false,  // in the value, as it is in a delivered price
}

pub type Lines = List<Line> where 1 <= it.size <= max_lines

// A client may name its request, to tell which one a late reply belongs to.
pub type Id = Text where it.size <= 64

pub type FreightBasis = weight | value

// Freight has no default, since a clerk who forgot it would get too low an estimate.
pub data Request is Json {
  id: Id?,
  date: Date,
  freight: Money,
  freight_by: FreightBasis = :weight,
  insurance: Money = Money { amount: 0, currency: "AED" },
  lines: Lines,
}
