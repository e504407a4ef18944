// The reasons why a well-formed request gets no quote.
import format
import json { Json }
import ./code { Code }
import ./money { Currency }
import ./request { Label }

const max_listed_codes = 20  // The reply has to fit in one datagram.

pub type Reason =
  | no_entry
  | code_too_short(LongerCodes)
  | needs_quantity(MissingQuantity)
  | no_exchange_rate(MissingRate)
  | no_value
  | no_line_for_freight  // There's freight to share, but every line's price includes its own.
  | too_large
  | too_long  // The quote wouldn't fit in a datagram.

pub Reason is Json { tag = :member("problem") }

pub data MissingQuantity is Json { unit: Label }
pub data MissingRate is Json { currency: Currency }

// The first few of the longer codes that made a short one uncertain, and how many more there are.
pub data LongerCodes is Json { longer_codes: List<Code>, more: Int }
  where @longer_codes.size <= max_listed_codes

pub fn LongerCodes.of(codes: [Code]) -> LongerCodes {
  claim result.longer_codes.is_empty() == codes.is_empty()
  claim every listed in result.longer_codes { codes.has(listed) }

  var sorted = codes.sorted_by(code => code.digits[..])
  sorted.dedup()
  listed = copy sorted.first_items(max_listed_codes)
  LongerCodes { more: sorted.size - listed.size, longer_codes: listed }
}

// Lines are numbered from 1. A problem with freight, insurance or a total has no line.
pub data Problem is Json { line: Int?, reason: format.Flat<Reason> }

pub fn Problem.on_line(index: Size, take reason: Reason) -> Problem {
  Problem { line: index + 1, reason: format.Flat(reason) }
}

pub fn Problem.on_request(take reason: Reason) -> Problem {
  Problem { line: none, reason: format.Flat(reason) }
}

pub data NotQuoted is Json { problems: List<Problem> }
