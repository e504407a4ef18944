// Preferences, from the tariff's JSON to the reply's.
import ./helpers/clerk { asks_for, goods, needs, too_large }
import ./helpers/desk { Desk, certificate, certified_india, india_at, licence, per, ruinous, usual }

test "a preference replaces the entry's rate, and the line gives its name and rate" {
  expect usual.reply([goods("6910", "IN", [certificate])]).contains(
    `"duty":200.00,"basis":"preference","preference":{"name":"india","rate":{"percent":2.0000}},`
  )
}

test "a preference needs all of its conditions on the date" {
  lapsed = `{"kind":"origin-certificate","through":"2027-01-06"}`
  expect usual.ask(goods("6910", "IN", [lapsed])) == "500.00 by rate"
  expect usual.ask(goods("6910", "IN", [lapsed]), "2027-01-06")
    == "200.00 by preference, under india"
  expect usual.ask(goods("6910", "IN")) == "500.00 by rate"
  expect usual.ask(goods("6910", "ES", [certificate])) == "500.00 by rate"
}

test "an exempt line ignores preferences, even one that couldn't be worked out" {
  offered = Desk { preferences: [each(certified_india, india_at(per("m2")), india_at(ruinous))] }
  expect offered.ask(goods("6910", "IN", [certificate, licence]))
    == "0.00 by exemption, exempt as factory"
}

test "the lowest duty is used, and in a tie the ordinary one, and then the earliest preference" {
  (dirhams, expected) = each(
    (10_000, "300.00 by minimum, under india"),
    (15_000, "300.00 by preference, under india"),
    (100_000, "500.00 by preference, under india-steel"),
    (25_000, "500.00 by preference, under india"),
    (2000, "300.00 by minimum"),
  )
  expect usual.ask(goods("7214.20", "IN", [certificate], dirhams)) == expected
}

test "duties tie if they're the same after rounding, or after the minimum" {
  slightly_less = Desk { preferences: [india_at(`{"percent":4.9999}`)] }
  expect slightly_less.ask(goods("6910", "IN", [certificate], 100)) == "5.00 by rate"
  expect usual.ask(goods("7214.20", "IN", [certificate], kg: 1)) == "300.00 by minimum, under india"
}

test "a preference that would cost more isn't used" {
  expect Desk { preferences: [india_at(`{"percent":6}`)] }.ask(goods("6910", "IN", [certificate]))
    == "500.00 by rate"
}

test "the first charge that can't be worked out is the problem, though a preference is cheaper" {
  line = goods("7214.20", "IN", [certificate])
  var charges = Desk {
    steel_rate: per("bar"),
    steel_minimum: per("coil"),
    preferences: [
      certified_india,
      india_at(ruinous).replace("india", "ruin"),
      india_at(per("sheet")).replace("india", "sheets"),
    ],
  }

  expect charges.ask(line) == needs("bar")
  charges.steel_rate = usual.steel_rate
  expect charges.ask(line) == needs("coil")
  charges.steel_minimum = usual.steel_minimum
  expect charges.ask(line) == too_large
  charges.preferences.remove(1)
  expect charges.ask(line) == needs("sheet")
  expect charges.ask(goods("7214.20", "IN")) == "1000.00 by rate"
}

test "a short code is asked about if more digits could bring a preference, unless it's exempt" {
  expect usual.ask(goods("72", "IN", [certificate])) == asks_for(["7214"])
  expect usual.ask(goods("72", "IN", [certificate, licence]))
    == "0.00 by exemption, exempt as factory"
}
