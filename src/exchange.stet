// Converts money to dirhams at the desk's dated rates.
part proofs/exchange

import json { Json }
import time { Date }
import ./money { Aed, Amount, Currency, Figure, Money }
import ./period { Period, Term }
import ./problem { MissingRate, Reason }

pub type NinePlaces = Decimal(9)
pub type DirhamsPerUnit = NinePlaces where it > 0

pub type Foreign = Currency where it != money.dirham, "must not be AED"

pub data ExchangeRate is Json {
  currency: Foreign,
  dirhams: DirhamsPerUnit,
  from: Date,
  through: Date?,
} where period.is_in_order(@from, @through), "must not end before it begins"

fn ExchangeRate.period(self) -> Period { Period { from: @from, through: @through } }

pub fn ExchangeRate.term(self) -> Term { Term { name: @currency, from: @from, through: @through } }

spec fn applies(rate: ExchangeRate, currency: Str, date: Date) -> Bool {
  rate.currency == currency and period.is_within(date, rate.from, rate.through)
}

// Whether no currency has two rates on any day.
pub spec fn has_one_a_day(rates: [ExchangeRate]) -> Bool {
  every j, rate in rates {
    every i in 0..j {
      every date: Date {
        not (applies(rates[i], rate.currency, date) and applies(rate, rate.currency, date))
      }
    }
  }
}

// A Figure times a rate has twelve decimal places, of which dirhams keep two.
const parts_per_fils = 10_000_000_000

spec fn is_nearest(converted: Aed, amount: Figure, rate_units: Int) -> Bool {
  error = converted.units * 10_000_000_000 - amount.units * rate_units
  -5_000_000_000 < error <= 5_000_000_000
}

// Whether `converted` is the money's worth, to the nearest fils, at a rate in force on the date.
pub spec fn is_worth(converted: Aed, given: Money, rates: [ExchangeRate], date: Date) -> Bool {
  if given.currency == "AED" { return is_nearest(converted, given.amount, 1_000_000_000) }
  any rate in rates {
    applies(rate, given.currency, date) and is_nearest(converted, given.amount, rate.dirhams.units)
  }
}

// The money's worth in fils, however large. It's none if the currency has no rate on the date.
pub spec fn worth(given: Money, rates: [ExchangeRate], date: Date) -> Int? {
  if given.currency == "AED" { return (given.amount.units + 5) / 10 }
  rate = rates.first_where(listed => applies(listed, given.currency, date)) else return none
  (given.amount.units * rate.dirhams.units + 5_000_000_000) / 10_000_000_000
}

// Whether it's true that the money can't be converted, for this reason.
pub spec fn justifies(reason: Reason, given: Money, rates: [ExchangeRate], date: Date) -> Bool {
  if worth(given, rates, date) is some(fils) {
    reason is :too_large and money.is_too_large(fils)
  } else {
    reason is :no_exchange_rate(missing) and missing.currency == given.currency
  }
}

fn rate_for(rates: [ExchangeRate], currency: Currency, date: Date) -> DirhamsPerUnit? {
  if currency == money.dirham { return 1 }
  rates.first_where(rate => rate.currency == currency and rate.period().has(date))?.dirhams
}

pub fn to_dirhams(given: Money, rates: [ExchangeRate], date: Date) -> Amount fails Reason {
  claim if succeeds { is_worth(result, given, rates, date) }
  claim if succeeds { worth(given, rates, date) == result.units }
  claim if fails reason { justifies(reason, given, rates, date) }

  rate = rate_for(rates, given.currency, date)
    else fail :no_exchange_rate(MissingRate { currency: given.currency })
  fils = given.amount.units.mul_div(rate.units, parts_per_fils, :half_up) else fail :too_large
  Amount.of(Aed.units(fils)) else fail :too_large
}
