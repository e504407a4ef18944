// Works out the duty on a request. `quote_line` charges one line, and `quote` puts them together.
part specs/quote, proofs/quote

import json { Json }
import time { Date }
import ./charge { Measures }
import ./code { Code }
import ./conditions { Consignment }
import ./entries { Basis, Duty, Entry }
import ./exchange
import ./exemptions
import ./money { Aed, Amount }
import ./preferences { BaseDuty, UsedPreference }
import ./problem { LongerCodes, NotQuoted, Problem, Reason }
import ./request { Label, Line, Lines, Request }
import ./shares
import ./surcharges { PaidSurcharge }
import ./tariff { Tariff }
import ./valuation { Valuation, Valuations }
import ./zeros

pub data QuotedLine {
  code: Code,
  duty: Amount,
  basis: Basis,
  exemption: Label?,
  preference: UsedPreference?,
  surcharges: List<PaidSurcharge> = [],
  customs_value: Valuation,
  entry: Entry,
}

pub QuotedLine is Json { omits_defaults = true }

pub data Quote is Json { duty: Aed, customs_value: Valuation, lines: List<QuotedLine> }

// Charges one line, whose share of freight and insurance has been worked out. Its first problem
// ends the work, so the order of these steps decides which one is reported.
fn quote_line(
  tariff: Tariff,
  consignment: Consignment,
  line: Line,
  customs_value: Valuation,
) -> QuotedLine fails Reason {
  claim if succeeds { result.customs_value == customs_value }
  claim if succeeds { is_by_tariff(result, line, consignment, tariff) }
  claim if fails reason { justifies(reason, line, customs_value, consignment, tariff) }
  claim succeeds == can_be_quoted(line, customs_value, consignment, tariff)

  // Find what the tariff has for the goods, and ask for more digits if they could change that.
  meant = Line { ..line, code: zeros.trim(line.code, tariff, consignment.date) }
  entry = entries.find(tariff.entries, meant.code, consignment.date)
  exemption = exemptions.find(tariff.exemptions, meant, consignment)?.name
  var longer = conditions.longer_codes(tariff.surcharges, meant, consignment)
  if exemption is none {
    longer += conditions.longer_codes(tariff.preferences, meant, consignment)
  }

  if not longer.is_empty() { fail :code_too_short(LongerCodes.of(longer)) }

  // Charge the lowest duty unless the line is exempt, and then add its surcharges.
  measures = Measures { customs_value: customs_value.total, kg: line.kg, quantity: line.quantity }
  base = if exemption is none {
    preferences.lowest_duty(tariff.preferences, entry, meant, consignment, measures)
  } else {
    BaseDuty { duty: Duty { amount: 0, basis: :exemption }, preference: none }
  }

  paid = surcharges.paid_on(tariff.surcharges, meant, consignment, measures)
  proof surcharges.more_digits_keep_what_is_due(tariff.surcharges, meant, line, consignment)
  proof zeros.padding_meets_no_listing(line.code, meant.code, tariff, consignment.date)
  QuotedLine {
    code: line.code,
    duty: surcharges.added_to(base.duty.amount, paid),
    basis: base.duty.basis,
    exemption,
    preference: base.preference,
    surcharges: paid,
    customs_value,
    entry,
  }
}

// Quotes every line or none, since a total that left out a line would mislead.
pub fn quote(tariff: Tariff, request: Request) -> Quote fails NotQuoted {
  claim if succeeds { result.lines.size == request.lines.size }
  claim if succeeds {
    result.duty.units == result.lines.sum(line => line.duty.units)
  }

  claim if succeeds {
    valuation.adds_up(valuations_in(result), result.customs_value)
  }

  claim if succeeds {
    valuation.is_shared_fairly(valuations_in(result), result.customs_value, request)
  }

  claim if succeeds {
    valuation.is_as_billed(
      valuations_in(result),
      result.customs_value,
      request,
      tariff.exchange_rates,
    )
  }

  claim if succeeds {
    every i, line in request.lines {
      is_by_tariff(
        result.lines[i],
        line,
        Consignment { date: request.date, customs_value: result.customs_value.total },
        tariff,
      )
    }
  }

  // The harm of a delivered price: duty is paid on its freight twice.
  claim if succeeds {
    every i, line in request.lines {
      if line.freight_included { result.lines[i].customs_value.freight == 0 }
    }
  }

  claim if fails refused { 1 <= refused.problems.size <= request.lines.size }
  claim if fails refused {
    if valuation.value(request, tariff.exchange_rates) returns valued {
      are_the_problems(refused.problems, request.lines, valued, request.date, tariff)
    } else {
      refused.problems is [only] and valuation.justifies(only, request, tariff.exchange_rates)
    }
  }

  valued = valuation.value(request, tariff.exchange_rates)
  consignment = Consignment { date: request.date, customs_value: valued.whole.total }
  var lines = List<QuotedLine>(), problems = List<Problem>()
  for index, line in request.lines {
    invariant if problems.is_empty() {
      lines.map(quoted => quoted.customs_value) == valued.lines[..index] and every i in 0..index {
        is_by_tariff(lines[i], request.lines[i], consignment, tariff)
      }
    }

    invariant are_the_problems(problems, request.lines[..index], valued, request.date, tariff)

    quoted = quote_line(tariff, consignment, line, valued.lines[index]) catch reason {
      problems.push(Problem.on_line(index, reason))
      continue
    }

    lines.push(quoted)
  }

  if not problems.is_empty() { fail NotQuoted { problems } }
  Quote { duty: lines.sum(line => line.duty), customs_value: valued.whole, lines }
}
