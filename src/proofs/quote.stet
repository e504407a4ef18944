// Harms that no quote can do. Each follows from the claims in quote.stet.
part of quote

// The harm of padding: a line that would be refused gets a quote, just by having zeros added.
pub proof fn zeros_gain_no_quote(
  tariff: Tariff,
  consignment: Consignment,
  line: Line,
  customs_value: Valuation,
  padded: Code,
) {
  require zeros.is_only_padding(padded, line.code, tariff, consignment.date)
  claim if quote_line(tariff, consignment, Line { ..line, code: padded }, customs_value) returns _ {
    not (quote_line(tariff, consignment, line, customs_value) fails _)
  }

  zeros.padding_is_all_trimmed(padded, line.code, tariff, consignment.date)
}

// The harm of a preference: the clerk would have paid less if the desk had never entered any.
pub proof fn preferences_raise_no_duty(
  tariff: Tariff,
  plain: Tariff,
  consignment: Consignment,
  line: Line,
  customs_value: Valuation,
) {
  require plain.entries == tariff.entries, plain.exemptions == tariff.exemptions
  require plain.surcharges == tariff.surcharges, plain.preferences.is_empty()
  claim if quote_line(tariff, consignment, line, customs_value) returns preferred
      and quote_line(plain, consignment, line, customs_value) returns ordinary {
    preferred.duty <= ordinary.duty
  }

  if quote_line(tariff, consignment, line, customs_value) returns preferred
      and quote_line(plain, consignment, line, customs_value) returns ordinary {
    entries.the_entry_is_unique(
      tariff.entries, line.code, consignment.date, preferred.entry, ordinary.entry,
    )
    prove (preferred.exemption is none) == (ordinary.exemption is none)
  }
}

// The harm of a surcharge: it's dodged by an exemption or a preference, or it's charged twice.
pub proof fn each_surcharge_is_paid_once(
  tariff: Tariff,
  consignment: Consignment,
  line: Line,
  customs_value: Valuation,
) {
  claim if quote_line(tariff, consignment, line, customs_value) returns quoted {
    (every surcharge in tariff.surcharges {
      if surcharges.applies(surcharge, line.code, line, consignment.date) {
        any paid in quoted.surcharges {
          paid.name == surcharge.name and paid.rate == surcharge.rate
        }
      }
    })
      and (every j, paid in quoted.surcharges {
        every i in 0..j { quoted.surcharges[i].name != paid.name }
      })
      and quoted.duty.units >= quoted.surcharges.sum(paid => paid.amount.units)
  }

  surcharges.no_name_is_due_twice(tariff.surcharges, line, consignment.date)
}

// The harm of a guess: the clerk learns the full code, and is quoted another duty for it.
pub proof fn more_digits_keep_the_duty(
  tariff: Tariff,
  consignment: Consignment,
  line: Line,
  customs_value: Valuation,
  full: Code,
) {
  require full.digits.starts_with(line.code.digits)
  claim if quote_line(tariff, consignment, line, customs_value) returns short
      and quote_line(tariff, consignment, Line { ..line, code: full }, customs_value) returns long {
    long.duty == short.duty
  }

  detailed = Line { ..line, code: full }
  if quote_line(tariff, consignment, line, customs_value) returns short
      and quote_line(tariff, consignment, detailed, customs_value) returns long {
    surcharges.more_digits_keep_what_is_due(tariff.surcharges, line, detailed, consignment)
    prove long.entry.rate == short.entry.rate and long.entry.minimum == short.entry.minimum by {
      if entries.is_most_specific(long.entry, tariff.entries, line.code, consignment.date) {
        entries.the_entry_is_unique(
          tariff.entries, line.code, consignment.date, long.entry, short.entry,
        )
      }
    }

    prove (long.exemption is none) == (short.exemption is none)
    if short.exemption is none {
      measures = Measures {
        customs_value: customs_value.total,
        kg: line.kg,
        quantity: line.quantity,
      }

      preferences.more_digits_keep_the_lowest(
        tariff.preferences, short.entry, line, full, consignment, measures,
      )
      added = surcharges.total_in_fils(
        surcharges.due_on(tariff.surcharges, line, consignment.date),
        measures,
      )
      prove preferences.costs_at_least(
        long.duty.units - added,
        tariff.preferences,
        long.entry,
        detailed,
        consignment,
        measures,
      )
      prove preferences.costs_at_least(
        long.duty.units - added,
        tariff.preferences,
        short.entry,
        line,
        consignment,
        measures,
      )
      prove preferences.costs_at_least(
        short.duty.units - added,
        tariff.preferences,
        long.entry,
        detailed,
        consignment,
        measures,
      )
    }
  }
}

// The harm of a mark: it moves insurance from one line to another, along with the freight.
pub proof fn marks_move_no_insurance(tariff: Tariff, request: Request, marked: Lines) {
  require marked.size == request.lines.size
  require every i, line in request.lines {
    marked[i] == Line { ..line, freight_included: marked[i].freight_included }
  }

  claim if quote(tariff, request) returns before
      and quote(tariff, Request { ..request, lines: marked }) returns after {
    every i, line in before.lines {
      after.lines[i].customs_value.insurance == line.customs_value.insurance
    }
  }

  if quote(tariff, request) returns before
      and quote(tariff, Request { ..request, lines: marked }) returns after {
    rates = tariff.exchange_rates
    was = valuations_in(before)
    now = valuations_in(after)
    insurance = before.customs_value.insurance
    exchange.the_worth_is_unique(
      request.insurance, rates, request.date, insurance, after.customs_value.insurance,
    )
    prove every i, line in request.lines { was[i].goods == now[i].goods } by {
      exchange.the_worth_is_unique(line.value, rates, request.date, was[i].goods, now[i].goods)
    }

    values = was.map(line => line.goods.units)
    prove values == now.map(line => line.goods.units)
    shares.fair_shares_are_unique(
      was.map(line => Aed(line.insurance)),
      now.map(line => Aed(line.insurance)),
      insurance,
      values,
    )
  }
}
