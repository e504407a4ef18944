// Works out what each line is worth to customs: its goods, and its share of freight and insurance.
import json { Json }
import time { Date }
import ./exchange { ExchangeRate }
import ./money { Aed, Amount, Money }
import ./problem { NotQuoted, Problem, Reason }
import ./request { FreightBasis, Line, Request }
import ./shares { spread }

// The figures for a line, or for a whole consignment.
pub data Valuation is Json { goods: Amount, freight: Amount, insurance: Amount, total: Amount }
  where @total == @goods + @freight + @insurance

pub data Valuations { lines: List<Valuation>, whole: Valuation }

// Whether it's true that the line's goods can't be valued, for this reason.
spec fn justifies_for_goods(reason: Reason, line: Line, rates: [ExchangeRate], date: Date) -> Bool {
  if reason is :no_value { return exchange.is_worth(0, line.value, rates, date) }
  exchange.justifies(reason, line.value, rates, date)
}

spec fn worth_in_all(request: Request, rates: [ExchangeRate]) -> Int {
  request.lines.sum(line => exchange.worth(line.value, rates, request.date) else 0)
    + (exchange.worth(request.freight, rates, request.date) else 0)
    + (exchange.worth(request.insurance, rates, request.date) else 0)
}

// Whether the request's amounts really have this problem, on the line that it names.
pub spec fn justifies(problem: Problem, request: Request, rates: [ExchangeRate]) -> Bool {
  reason = problem.reason.value
  if problem.line is some(number) {
    1 <= number <= request.lines.size
      and justifies_for_goods(reason, request.lines[number - 1], rates, request.date)
  } else {
    exchange.justifies(reason, request.freight, rates, request.date)
      or exchange.justifies(reason, request.insurance, rates, request.date)
      or (reason is :too_large and money.is_too_large(worth_in_all(request, rates)))
      or (reason is :no_line_for_freight
        and (exchange.worth(request.freight, rates, request.date) else 0) > 0
        and every line in request.lines { line.freight_included })
  }
}

fn refusal(take reason: Reason) -> NotQuoted {
  NotQuoted { problems: [Problem.on_request(reason)] }
}

fn goods_value(line: Line, rates: [ExchangeRate], request: Request) -> Amount fails Reason {
  goods = exchange.to_dirhams(line.value, rates, request.date)
  if goods == 0 { fail :no_value }
  goods
}

fn goods_values(request: Request, rates: [ExchangeRate]) -> List<Amount> fails NotQuoted {
  claim if succeeds {
    result.size == request.lines.size and every goods in result { goods > 0 }
  }

  claim if succeeds {
    every i, line in request.lines {
      exchange.is_worth(result[i], line.value, rates, request.date)
        and exchange.worth(line.value, rates, request.date) == result[i].units
    }
  }

  claim if fails refused {
    refused.problems is [only] and justifies(only, request, rates)
  }

  var values = List<Amount>()
  for index, line in request.lines {
    goods = goods_value(line, rates, request) catch reason {
      fail NotQuoted { problems: [Problem.on_line(index, reason)] }
    }

    values.push(goods)
  }

  values
}

fn cost_of(bill: Money, request: Request, rates: [ExchangeRate]) -> Amount fails NotQuoted {
  exchange.to_dirhams(bill, rates, request.date) catch reason { fail refusal(reason) }
}

// Whether each column of the lines adds up to the consignment's figure.
pub spec fn adds_up(lines: [Valuation], whole: Valuation) -> Bool {
  lines.sum(line => line.goods.units) == whole.goods.units
    and lines.sum(line => line.freight.units) == whole.freight.units
    and lines.sum(line => line.insurance.units) == whole.insurance.units
}

// Whether the figures are the request's own amounts, converted at the rates for its date.
pub spec fn is_as_billed(
  lines: [Valuation],
  whole: Valuation,
  request: Request,
  rates: [ExchangeRate],
) -> Bool {
  lines.size == request.lines.size
    and exchange.is_worth(whole.freight, request.freight, rates, request.date)
    and exchange.is_worth(whole.insurance, request.insurance, rates, request.date)
    and every i, line in request.lines {
      exchange.is_worth(lines[i].goods, line.value, rates, request.date)
    }
}

// Whether freight is shared by the basis that the request chose, over the lines whose price doesn't
// include it, and insurance by value, over them all.
pub spec fn is_shared_fairly(lines: [Valuation], whole: Valuation, request: Request) -> Bool {
  if lines.size != request.lines.size { return false }
  values = lines.map(line => line.goods.units)
  weights = request.lines.map(line => line.kg.units)
  basis = if request.freight_by == :value { values } else { weights }
  parts =
    range_list(0, lines.size).map(i => if request.lines[i].freight_included { 0 } else { basis[i] })
  shares.are_fair(lines.map(line => Aed(line.freight)), whole.freight, parts)
    and shares.are_fair(lines.map(line => Aed(line.insurance)), whole.insurance, values)
}

fn freight_part(line: Line, goods: Amount, basis: FreightBasis) -> Int {
  if line.freight_included { return 0 }
  match basis {
    :weight => line.kg.units
    :value => goods.units
  }
}

// Each bill is converted once and then shared, since converting the shares could gain or lose fils.
pub fn value(request: Request, rates: [ExchangeRate]) -> Valuations fails NotQuoted {
  claim if succeeds { is_as_billed(result.lines, result.whole, request, rates) }
  claim if succeeds { adds_up(result.lines, result.whole) }
  claim if succeeds { is_shared_fairly(result.lines, result.whole, request) }
  claim if succeeds {
    every line in result.lines { line.goods > 0 }
  }

  claim if succeeds {
    every i, line in request.lines {
      if line.freight_included { result.lines[i].freight == 0 }
    }
  }

  claim if fails refused {
    refused.problems is [only] and justifies(only, request, rates)
  }

  values = goods_values(request, rates)
  freight = cost_of(request.freight, request, rates)
  insurance = cost_of(request.insurance, request, rates)
  goods = Aed.units(values.sum(amount => amount.units))
  total = Amount.of(goods + freight + insurance) else fail refusal(:too_large)
  if freight > 0 and request.lines.all(line => line.freight_included) {
    fail refusal(:no_line_for_freight)
  }

  freight_parts =
    List.filled_by(values.size, i => freight_part(request.lines[i], values[i], request.freight_by))
  freight_shares = spread(freight, freight_parts)
  insurance_shares = spread(insurance, values.map(amount => amount.units))
  lines = List.filled_by(values.size, i => Valuation {
    goods: values[i],
    freight: freight_shares[i],
    insurance: insurance_shares[i],
    total: values[i] + freight_shares[i] + insurance_shares[i],
  })

  Valuations { lines, whole: Valuation { goods, freight, insurance, total } }
}
