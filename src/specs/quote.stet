// What a right quote and a right refusal are. The claims in quote.stet are written in these terms.
part of quote

// A line is answered as if it had been sent without the zeros that only pad its code.
spec fn as_meant(line: Line, tariff: Tariff, date: Date) -> Line {
  Line { ..line, code: zeros.trim(line.code, tariff, date) }
}

// All that the tariff says about one line of a quote, if its code is taken as written.
spec fn keeps_the_rules(
  quoted: QuotedLine,
  line: Line,
  consignment: Consignment,
  tariff: Tariff,
) -> Bool {
  measures = Measures {
    customs_value: quoted.customs_value.total,
    kg: line.kg,
    quantity: line.quantity,
  }

  due = surcharges.due_on(tariff.surcharges, line, consignment.date)
  base_fils = quoted.duty.units - surcharges.total_in_fils(due, measures)
  entries.is_most_specific(quoted.entry, tariff.entries, line.code, consignment.date)
    and not entries.hides_other_rates(quoted.entry, tariff.entries, line.code, consignment.date)
    and conditions.is_settled(tariff.surcharges, line, consignment)
    and surcharges.are_paid(quoted.surcharges, due, measures)
    and if quoted.exemption is some(name) {
      base_fils == 0
        and quoted.basis == :exemption
        and quoted.preference is none
        and exemptions.is_first_met(name, tariff.exemptions, line, consignment)
    } else {
      exemptions.is_dutiable(tariff.exemptions, line, consignment)
        and conditions.is_settled(tariff.preferences, line, consignment)
        and preferences.is_lowest(
          base_fils, quoted.basis, quoted.preference, tariff.preferences, quoted.entry, line,
          consignment, measures,
        )
    }
}

// A quote is right both for the code that was sent, and for what's left without its padding.
spec fn is_by_tariff(
  quoted: QuotedLine,
  line: Line,
  consignment: Consignment,
  tariff: Tariff,
) -> Bool {
  quoted.code == line.code
    and keeps_the_rules(quoted, line, consignment, tariff)
    and keeps_the_rules(quoted, as_meant(line, tariff, consignment.date), consignment, tariff)
}

// Whether each code that's asked about would bring a surcharge, or a preference that could be used.
spec fn justifies_asking(
  reason: Reason,
  line: Line,
  consignment: Consignment,
  tariff: Tariff,
) -> Bool {
  reason is :code_too_short(asked)
    and asked.longer_codes.size > 0
    and every longer in asked.longer_codes {
      conditions.would_gain_one(longer, tariff.surcharges, line, consignment)
        or (exemptions.is_dutiable(tariff.exemptions, line, consignment)
          and conditions.would_gain_one(longer, tariff.preferences, line, consignment))
    }
}

// Whether it's true that one of the line's charges, or their sum, can't be worked out.
spec fn justifies_no_duty(
  reason: Reason,
  line: Line,
  measures: Measures,
  consignment: Consignment,
  tariff: Tariff,
) -> Bool {
  due = surcharges.due_on(tariff.surcharges, line, consignment.date)
  fils_to_spare = 100 * 100_000_000_000 - surcharges.total_in_fils(due, measures)
  surcharges.justifies(reason, due, measures)
    or (reason is :too_large and fils_to_spare < 0)
    or (exemptions.is_dutiable(tariff.exemptions, line, consignment)
      and any entry in tariff.entries {
        entries.is_most_specific(entry, tariff.entries, line.code, consignment.date)
          and (entries.justifies_no_duty(reason, entry, measures)
            or preferences.justifies(reason, tariff.preferences, line, consignment, measures)
            or (reason is :too_large
              and preferences.costs_at_least(
                fils_to_spare + 1,
                tariff.preferences,
                entry,
                line,
                consignment,
                measures,
              )))
      })
}

// Whether it's true that the line can't be quoted, for this reason.
spec fn justifies(
  reason: Reason,
  sent: Line,
  customs_value: Valuation,
  consignment: Consignment,
  tariff: Tariff,
) -> Bool {
  line = as_meant(sent, tariff, consignment.date)
  measures = Measures { customs_value: customs_value.total, kg: line.kg, quantity: line.quantity }
  entries.justifies(reason, tariff.entries, line.code, consignment.date)
    or exemptions.justifies(reason, tariff.exemptions, line, consignment)
    or justifies_asking(reason, line, consignment, tariff)
    or justifies_no_duty(reason, line, measures, consignment, tariff)
}

// Whether there's a quote for the line that would keep all of the rules.
spec fn can_be_quoted(
  line: Line,
  customs_value: Valuation,
  consignment: Consignment,
  tariff: Tariff,
) -> Bool {
  any quoted: QuotedLine {
    quoted.customs_value == customs_value and is_by_tariff(quoted, line, consignment, tariff)
  }
}

spec fn valuations_in(quoted: Quote) -> [Valuation] { quoted.lines.map(line => line.customs_value) }

// Whether the problems name just the lines that can't be quoted, each for a true reason.
spec fn are_the_problems(
  problems: [Problem],
  lines: [Line],
  valued: Valuations,
  date: Date,
  tariff: Tariff,
) -> Bool {
  consignment = Consignment { date, customs_value: valued.whole.total }
  lines.size <= valued.lines.size
    and (every problem in problems {
      any i, line in lines {
        problem.line == i + 1
          and justifies(problem.reason.value, line, valued.lines[i], consignment, tariff)
      }
    })
    and every i, line in lines {
      can_be_quoted(line, valued.lines[i], consignment, tariff)
        == every problem in problems { problem.line != i + 1 }
    }
}
