// What a clerk sends.
import json { Json }
import time { Date }
import ./code { Code }
import ./money { Money, ThreePlaces }

pub const max_lines = 100  // The reply has to fit in one datagram.

pub type Kilograms = ThreePlaces where 0 < it <= 1_000_000_000

pub data Line is Json { code: Code, value: Money, kg: Kilograms }

pub type Lines = List<Line> where 1 <= it.size <= max_lines

pub type FreightBasis = weight | value

// Freight has no default, since a clerk who forgot it would get too low an estimate.
pub data Request is Json {
  date: Date,
  freight: Money,
  freight_by: FreightBasis = :weight,
  insurance: Money = Money { amount: 0, currency: "AED" },
  lines: Lines,
}
