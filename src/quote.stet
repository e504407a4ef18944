// Works out the duty on a request.
import json { Json }
import time { Date }
import ./charge { Measures }
import ./code { Code }
import ./conditions { Consignment }
import ./entries { Basis, Duty, Entry }
import ./exchange
import ./exemptions
import ./money { Aed, Amount }
import ./preferences { BaseDuty, UsedPreference }
import ./problem { LongerCodes, NotQuoted, Problem, Reason }
import ./request { Label, Line, Lines, Request }
import ./shares
import ./surcharges { PaidSurcharge }
import ./tariff { Tariff }
import ./valuation { Valuation, Valuations }
import ./zeros

pub data QuotedLine {
  code: Code,
  duty: Amount,
  basis: Basis,
  exemption: Label?,
  preference: UsedPreference?,
  surcharges: List<PaidSurcharge> = [],
  customs_value: Valuation,
  entry: Entry,
}

pub QuotedLine is Json { omits_defaults = true }

pub data Quote is Json { duty: Aed, customs_value: Valuation, lines: List<QuotedLine> }

// A line is answered as if it had been sent without the zeros that only pad its code.
spec fn as_meant(line: Line, tariff: Tariff, date: Date) -> Line {
  Line { ..line, code: zeros.trim(line.code, tariff, date) }
}

// All that the tariff says about one line of a quote, if its code is taken as written.
spec fn keeps_the_rules(
  quoted: QuotedLine,
  line: Line,
  consignment: Consignment,
  tariff: Tariff,
) -> Bool {
  measures = Measures {
    customs_value: quoted.customs_value.total,
    kg: line.kg,
    quantity: line.quantity,
  }

  due = surcharges.due_on(tariff.surcharges, line, consignment.date)
  base_fils = quoted.duty.units - surcharges.total_in_fils(due, measures)
  entries.is_most_specific(quoted.entry, tariff.entries, line.code, consignment.date)
    and not entries.hides_other_rates(quoted.entry, tariff.entries, line.code, consignment.date)
    and conditions.is_settled(tariff.surcharges, line, consignment)
    and surcharges.are_paid(quoted.surcharges, due, measures)
    and if quoted.exemption is some(name) {
      base_fils == 0
        and quoted.basis == :exemption
        and quoted.preference is none
        and exemptions.is_first_met(name, tariff.exemptions, line, consignment)
    } else {
      exemptions.is_dutiable(tariff.exemptions, line, consignment)
        and conditions.is_settled(tariff.preferences, line, consignment)
        and preferences.is_lowest(
          base_fils, quoted.basis, quoted.preference, tariff.preferences, quoted.entry, line,
          consignment, measures,
        )
    }
}

// A quote is right both for the code that was sent, and for what's left without its padding.
spec fn is_by_tariff(
  quoted: QuotedLine,
  line: Line,
  consignment: Consignment,
  tariff: Tariff,
) -> Bool {
  quoted.code == line.code
    and keeps_the_rules(quoted, line, consignment, tariff)
    and keeps_the_rules(quoted, as_meant(line, tariff, consignment.date), consignment, tariff)
}

// Whether each code that's asked about would bring a surcharge, or a preference that could be used.
spec fn justifies_asking(
  reason: Reason,
  line: Line,
  consignment: Consignment,
  tariff: Tariff,
) -> Bool {
  reason is :code_too_short(asked)
    and asked.longer_codes.size > 0
    and every longer in asked.longer_codes {
      conditions.would_gain_one(longer, tariff.surcharges, line, consignment)
        or (exemptions.is_dutiable(tariff.exemptions, line, consignment)
          and conditions.would_gain_one(longer, tariff.preferences, line, consignment))
    }
}

// Whether it's true that one of the line's charges, or their sum, can't be worked out.
spec fn justifies_no_duty(
  reason: Reason,
  line: Line,
  measures: Measures,
  consignment: Consignment,
  tariff: Tariff,
) -> Bool {
  due = surcharges.due_on(tariff.surcharges, line, consignment.date)
  fils_to_spare = 100 * 100_000_000_000 - surcharges.total_in_fils(due, measures)
  surcharges.justifies(reason, due, measures)
    or (reason is :too_large and fils_to_spare < 0)
    or (exemptions.is_dutiable(tariff.exemptions, line, consignment)
      and any entry in tariff.entries {
        entries.is_most_specific(entry, tariff.entries, line.code, consignment.date)
          and (entries.justifies_no_duty(reason, entry, measures)
            or preferences.justifies(reason, tariff.preferences, line, consignment, measures)
            or (reason is :too_large
              and preferences.costs_at_least(
                fils_to_spare + 1,
                tariff.preferences,
                entry,
                line,
                consignment,
                measures,
              )))
      })
}

// Whether it's true that the line can't be quoted, for this reason.
spec fn justifies(
  reason: Reason,
  sent: Line,
  customs_value: Valuation,
  consignment: Consignment,
  tariff: Tariff,
) -> Bool {
  line = as_meant(sent, tariff, consignment.date)
  measures = Measures { customs_value: customs_value.total, kg: line.kg, quantity: line.quantity }
  entries.justifies(reason, tariff.entries, line.code, consignment.date)
    or exemptions.justifies(reason, tariff.exemptions, line, consignment)
    or justifies_asking(reason, line, consignment, tariff)
    or justifies_no_duty(reason, line, measures, consignment, tariff)
}

// Whether there's a quote for the line that would keep all of the rules.
spec fn can_be_quoted(
  line: Line,
  customs_value: Valuation,
  consignment: Consignment,
  tariff: Tariff,
) -> Bool {
  any quoted: QuotedLine {
    quoted.customs_value == customs_value and is_by_tariff(quoted, line, consignment, tariff)
  }
}

fn quote_line(
  tariff: Tariff,
  consignment: Consignment,
  line: Line,
  customs_value: Valuation,
) -> QuotedLine fails Reason {
  claim if succeeds { result.customs_value == customs_value }
  claim if succeeds { is_by_tariff(result, line, consignment, tariff) }
  claim if fails reason { justifies(reason, line, customs_value, consignment, tariff) }
  claim succeeds == can_be_quoted(line, customs_value, consignment, tariff)

  meant = Line { ..line, code: zeros.trim(line.code, tariff, consignment.date) }
  entry = entries.find(tariff.entries, meant.code, consignment.date)
  exemption = exemptions.find(tariff.exemptions, meant, consignment)?.name
  var longer = conditions.longer_codes(tariff.surcharges, meant, consignment)
  if exemption is none {
    longer += conditions.longer_codes(tariff.preferences, meant, consignment)
  }

  if not longer.is_empty() { fail :code_too_short(LongerCodes.of(longer)) }

  measures = Measures { customs_value: customs_value.total, kg: line.kg, quantity: line.quantity }
  base = if exemption is none {
    preferences.lowest_duty(tariff.preferences, entry, meant, consignment, measures)
  } else {
    BaseDuty { duty: Duty { amount: 0, basis: :exemption }, preference: none }
  }

  paid = surcharges.paid_on(tariff.surcharges, meant, consignment, measures)
  proof surcharges.more_digits_keep_what_is_due(tariff.surcharges, meant, line, consignment)
  proof zeros.padding_meets_no_listing(line.code, meant.code, tariff, consignment.date)
  QuotedLine {
    code: line.code,
    duty: surcharges.added_to(base.duty.amount, paid),
    basis: base.duty.basis,
    exemption,
    preference: base.preference,
    surcharges: paid,
    customs_value,
    entry,
  }
}

// The harm of padding: a line that would be refused gets a quote, just by having zeros added.
pub proof fn zeros_gain_no_quote(
  tariff: Tariff,
  consignment: Consignment,
  line: Line,
  customs_value: Valuation,
  padded: Code,
) {
  require zeros.is_only_padding(padded, line.code, tariff, consignment.date)
  claim if quote_line(tariff, consignment, Line { ..line, code: padded }, customs_value) returns _ {
    not (quote_line(tariff, consignment, line, customs_value) fails _)
  }

  zeros.padding_is_all_trimmed(padded, line.code, tariff, consignment.date)
}

// The harm of a preference: the clerk would have paid less if the desk had never entered any.
pub proof fn preferences_raise_no_duty(
  tariff: Tariff,
  plain: Tariff,
  consignment: Consignment,
  line: Line,
  customs_value: Valuation,
) {
  require plain.entries == tariff.entries, plain.exemptions == tariff.exemptions
  require plain.surcharges == tariff.surcharges, plain.preferences.is_empty()
  claim if quote_line(tariff, consignment, line, customs_value) returns preferred
      and quote_line(plain, consignment, line, customs_value) returns ordinary {
    preferred.duty <= ordinary.duty
  }

  if quote_line(tariff, consignment, line, customs_value) returns preferred
      and quote_line(plain, consignment, line, customs_value) returns ordinary {
    entries.the_entry_is_unique(
      tariff.entries, line.code, consignment.date, preferred.entry, ordinary.entry,
    )
    prove (preferred.exemption is none) == (ordinary.exemption is none)
  }
}

// The harm of a surcharge: it's dodged by an exemption or a preference, or it's charged twice.
pub proof fn each_surcharge_is_paid_once(
  tariff: Tariff,
  consignment: Consignment,
  line: Line,
  customs_value: Valuation,
) {
  claim if quote_line(tariff, consignment, line, customs_value) returns quoted {
    (every surcharge in tariff.surcharges {
      if surcharges.applies(surcharge, line.code, line, consignment.date) {
        any paid in quoted.surcharges {
          paid.name == surcharge.name and paid.rate == surcharge.rate
        }
      }
    })
      and (every j, paid in quoted.surcharges {
        every i in 0..j { quoted.surcharges[i].name != paid.name }
      })
      and quoted.duty.units >= quoted.surcharges.sum(paid => paid.amount.units)
  }

  surcharges.no_name_is_due_twice(tariff.surcharges, line, consignment.date)
}

// The harm of a guess: the clerk learns the full code, and is quoted another duty for it.
pub proof fn more_digits_keep_the_duty(
  tariff: Tariff,
  consignment: Consignment,
  line: Line,
  customs_value: Valuation,
  full: Code,
) {
  require full.digits.starts_with(line.code.digits)
  claim if quote_line(tariff, consignment, line, customs_value) returns short
      and quote_line(tariff, consignment, Line { ..line, code: full }, customs_value) returns long {
    long.duty == short.duty
  }

  detailed = Line { ..line, code: full }
  if quote_line(tariff, consignment, line, customs_value) returns short
      and quote_line(tariff, consignment, detailed, customs_value) returns long {
    surcharges.more_digits_keep_what_is_due(tariff.surcharges, line, detailed, consignment)
    prove long.entry.rate == short.entry.rate and long.entry.minimum == short.entry.minimum by {
      if entries.is_most_specific(long.entry, tariff.entries, line.code, consignment.date) {
        entries.the_entry_is_unique(
          tariff.entries, line.code, consignment.date, long.entry, short.entry,
        )
      }
    }

    prove (long.exemption is none) == (short.exemption is none)
    if short.exemption is none {
      measures = Measures {
        customs_value: customs_value.total,
        kg: line.kg,
        quantity: line.quantity,
      }

      preferences.more_digits_keep_the_lowest(
        tariff.preferences, short.entry, line, full, consignment, measures,
      )
      added = surcharges.total_in_fils(
        surcharges.due_on(tariff.surcharges, line, consignment.date),
        measures,
      )
      prove preferences.costs_at_least(
        long.duty.units - added,
        tariff.preferences,
        long.entry,
        detailed,
        consignment,
        measures,
      )
      prove preferences.costs_at_least(
        long.duty.units - added,
        tariff.preferences,
        short.entry,
        line,
        consignment,
        measures,
      )
      prove long.duty <= short.duty
      prove preferences.costs_at_least(
        short.duty.units - added,
        tariff.preferences,
        long.entry,
        detailed,
        consignment,
        measures,
      )
      prove long.duty >= short.duty
    }
  }
}

spec fn valuations_in(quoted: Quote) -> [Valuation] { quoted.lines.map(line => line.customs_value) }

// Whether the problems name just the lines that can't be quoted, each for a true reason.
spec fn are_the_problems(
  problems: [Problem],
  lines: [Line],
  valued: Valuations,
  date: Date,
  tariff: Tariff,
) -> Bool {
  consignment = Consignment { date, customs_value: valued.whole.total }
  lines.size <= valued.lines.size
    and (every problem in problems {
      any i, line in lines {
        problem.line == i + 1
          and justifies(problem.reason.value, line, valued.lines[i], consignment, tariff)
      }
    })
    and every i, line in lines {
      can_be_quoted(line, valued.lines[i], consignment, tariff)
        == every problem in problems { problem.line != i + 1 }
    }
}

// Quotes every line or none, since a total that left out a line would mislead.
pub fn quote(tariff: Tariff, request: Request) -> Quote fails NotQuoted {
  claim if succeeds { result.lines.size == request.lines.size }
  claim if succeeds {
    result.duty.units == result.lines.sum(line => line.duty.units)
  }

  claim if succeeds {
    valuation.adds_up(valuations_in(result), result.customs_value)
  }

  claim if succeeds {
    valuation.is_shared_fairly(valuations_in(result), result.customs_value, request)
  }

  claim if succeeds {
    valuation.is_as_billed(
      valuations_in(result),
      result.customs_value,
      request,
      tariff.exchange_rates,
    )
  }

  claim if succeeds {
    every i, line in request.lines {
      is_by_tariff(
        result.lines[i],
        line,
        Consignment { date: request.date, customs_value: result.customs_value.total },
        tariff,
      )
    }
  }

  // The harm of a delivered price: duty is paid on its freight twice.
  claim if succeeds {
    every i, line in request.lines {
      if line.freight_included { result.lines[i].customs_value.freight == 0 }
    }
  }

  claim if fails refused { 1 <= refused.problems.size <= request.lines.size }
  claim if fails refused {
    if valuation.value(request, tariff.exchange_rates) returns valued {
      are_the_problems(refused.problems, request.lines, valued, request.date, tariff)
    } else {
      refused.problems is [only] and valuation.justifies(only, request, tariff.exchange_rates)
    }
  }

  valued = valuation.value(request, tariff.exchange_rates)
  consignment = Consignment { date: request.date, customs_value: valued.whole.total }
  var lines = List<QuotedLine>(), problems = List<Problem>()
  for index, line in request.lines {
    invariant if problems.is_empty() {
      lines.map(quoted => quoted.customs_value) == valued.lines[..index] and every i in 0..index {
        is_by_tariff(lines[i], request.lines[i], consignment, tariff)
      }
    }

    invariant are_the_problems(problems, request.lines[..index], valued, request.date, tariff)

    quoted = quote_line(tariff, consignment, line, valued.lines[index]) catch reason {
      problems.push(Problem.on_line(index, reason))
      continue
    }

    lines.push(quoted)
  }

  if not problems.is_empty() { fail NotQuoted { problems } }
  Quote { duty: lines.sum(line => line.duty), customs_value: valued.whole, lines }
}

// The harm of a mark: it moves insurance from one line to another, along with the freight.
pub proof fn marks_move_no_insurance(tariff: Tariff, request: Request, marked: Lines) {
  require marked.size == request.lines.size
  require every i, line in request.lines {
    marked[i] == Line { ..line, freight_included: marked[i].freight_included }
  }

  claim if quote(tariff, request) returns before
      and quote(tariff, Request { ..request, lines: marked }) returns after {
    every i, line in before.lines {
      after.lines[i].customs_value.insurance == line.customs_value.insurance
    }
  }

  if quote(tariff, request) returns before
      and quote(tariff, Request { ..request, lines: marked }) returns after {
    rates = tariff.exchange_rates
    was = valuations_in(before)
    now = valuations_in(after)
    insurance = before.customs_value.insurance
    exchange.the_worth_is_unique(
      request.insurance, rates, request.date, insurance, after.customs_value.insurance,
    )
    prove every i, line in request.lines { was[i].goods == now[i].goods } by {
      exchange.the_worth_is_unique(line.value, rates, request.date, was[i].goods, now[i].goods)
    }

    values = was.map(line => line.goods.units)
    prove values == now.map(line => line.goods.units)
    shares.fair_shares_are_unique(
      was.map(line => Aed(line.insurance)),
      now.map(line => Aed(line.insurance)),
      insurance,
      values,
    )
  }
}
