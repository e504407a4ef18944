// Works out the duty on a request.
import json { Json }
import time { Date }
import ./entries { Entry }
import ./exchange
import ./money { Aed, Amount }
import ./problem { NotQuoted, Problem, Reason }
import ./request { Line, Request }
import ./tariff { Tariff }

pub data QuotedLine is Json { value: Amount, duty: Amount, entry: Entry }

pub data Quote is Json { duty: Aed, lines: List<QuotedLine> }

fn quote_line(tariff: Tariff, date: Date, line: Line) -> QuotedLine fails Reason {
  entry = entries.find(tariff.entries, line.code, date)
  value = exchange.to_dirhams(line.value, tariff.exchange_rates, date)
  duty = entry.rate.on(value) else fail :too_large
  QuotedLine { value, duty, entry }
}

// Quotes every line or none, since a total that left out a line would mislead.
pub fn quote(tariff: Tariff, request: Request) -> Quote fails NotQuoted {
  var lines = List<QuotedLine>(), problems = List<Problem>()
  for index, line in request.lines {
    quoted = quote_line(tariff, request.date, line) catch reason {
      problems.push(Problem.on_line(index, reason))
      continue
    }

    lines.push(quoted)
  }

  if not problems.is_empty() { fail NotQuoted { problems } }
  Quote { duty: lines.sum(line => line.duty), lines }
}
