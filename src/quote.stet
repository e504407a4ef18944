// Works out the duty on a request.
import json { Json }
import time { Date }
import ./charge { Measures }
import ./entries { Basis, Entry }
import ./money { Aed, Amount }
import ./problem { NotQuoted, Problem, Reason }
import ./request { Line, Request }
import ./tariff { Tariff }
import ./valuation { Valuation }

pub data QuotedLine is Json { duty: Amount, basis: Basis, customs_value: Valuation, entry: Entry }

pub data Quote is Json { duty: Aed, customs_value: Valuation, lines: List<QuotedLine> }

fn measures_of(line: Line, customs_value: Valuation) -> Measures {
  Measures { customs_value: customs_value.total, kg: line.kg, quantity: line.quantity }
}

fn quote_line(tariff: Tariff, date: Date, line: Line, customs_value: Valuation) -> QuotedLine
    fails Reason {
  claim if succeeds { result.customs_value == customs_value }

  entry = entries.find(tariff.entries, line.code, date)
  duty = entry.duty_on(measures_of(line, customs_value))
  QuotedLine { duty: duty.amount, basis: duty.basis, customs_value, entry }
}

spec fn valuations_in(quoted: Quote) -> [Valuation] { quoted.lines.map(line => line.customs_value) }

// Quotes every line or none, since a total that left out a line would mislead.
pub fn quote(tariff: Tariff, request: Request) -> Quote fails NotQuoted {
  claim if succeeds { result.lines.size == request.lines.size }
  claim if succeeds {
    result.duty.units == result.lines.sum(line => line.duty.units)
  }

  claim if succeeds {
    valuation.adds_up(valuations_in(result), result.customs_value)
  }

  claim if succeeds {
    valuation.is_as_billed(
      valuations_in(result),
      result.customs_value,
      request,
      tariff.exchange_rates,
    )
  }

  valued = valuation.value(request, tariff.exchange_rates)
  var lines = List<QuotedLine>(), problems = List<Problem>()
  for index, line in request.lines {
    invariant if problems.is_empty() {
      lines.map(quoted => quoted.customs_value) == valued.lines[..index]
    }

    quoted = quote_line(tariff, request.date, line, valued.lines[index]) catch reason {
      problems.push(Problem.on_line(index, reason))
      continue
    }

    lines.push(quoted)
  }

  if not problems.is_empty() { fail NotQuoted { problems } }
  Quote { duty: lines.sum(line => line.duty), customs_value: valued.whole, lines }
}
