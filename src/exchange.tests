import ./helpers/samples { cash, day }

fn rates() -> List<ExchangeRate> {
  json.decode_strict<List<ExchangeRate>>(`
    [
      {"currency":"USD","dirhams":3.6725,"from":"2020-01-01"},
      {"currency":"KWD","dirhams":11.95,"from":"2020-01-01"},
      {"currency":"EUR","dirhams":4.1,"from":"2027-01-01","through":"2027-01-31"},
      {"currency":"EUR","dirhams":4,"from":"2026-12-01","through":"2026-12-31"}
    ]
    `)
}

fn convert(given: Money, date: Str = "2027-01-07") -> Amount {
  to_dirhams(given, rates(), day(date))
}

test "money is converted to the nearest fils, and a half goes up" {
  expect convert(cash(1, "USD")) == 3.67
  expect convert(cash(2, "USD")) == 7.35
  expect convert(cash(1.005, "KWD")) == 12.01
  expect convert(cash(12.34), "1990-01-01") == 12.34
}

test "the rate is the one for the date, and a stale one isn't used" {
  expect convert(cash(100, "EUR"), "2026-12-31") == 400
  expect convert(cash(100, "EUR"), "2027-01-01") == 410
  expect convert(cash(100, "EUR"), each("2026-11-30", "2027-02-01")) fails :no_exchange_rate(
    MissingRate { currency: "EUR" }
  )
}

test "an amount is refused if it's worth more than a hundred billion dirhams" {
  expect convert(cash(100_000_000_000)) == 100_000_000_000
  expect convert(cash(100_000_000_000.01)) fails :too_large
  expect convert(cash(9_000_000_000_000_000, each("USD", "KWD"))) fails :too_large
}

test "1.500 euros is one and a half" {
  expect convert(json.decode_strict<Money>(`{"amount":1.500,"currency":"EUR"}`)) == 6.15
}

test "money can't be negative, or finer than its currency's smallest unit" {
  (amount, currency, is_valid) = each(
    ("1.250", "KWD", true),
    ("1.255", "KWD", true),
    ("1.25", "AED", true),
    ("1.255", "AED", false),
    ("1.500", "AED", true),
    ("1.5", "JPY", false),
    ("-1", "AED", false),
    ("1", "usd", false),
  )
  given = json.try_decode<Money>("\{\"amount\":{amount},\"currency\":\"{currency}\"}")
  expect (given is not none) == is_valid
}
