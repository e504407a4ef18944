// Lemmas about converting money.
part of exchange

// Money has just one worth on a day, so the order of the rates can't change a quote.
pub proof fn the_worth_is_unique(given: Money, rates: [ExchangeRate], date: Date, a: Aed, b: Aed) {
  require has_one_a_day(rates)
  require is_worth(a, given, rates, date), is_worth(b, given, rates, date)
  claim a == b
}
