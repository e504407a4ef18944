import ./charge { Factor }
import ./helpers/clerk { asks_for, no_entry }
import ./helpers/samples { code, day }

fn entry(digits: Str, percent: Factor, from: Str = "2020-01-01", through: Str? = none) -> Entry {
  Entry {
    code: code(digits),
    description: none,
    from: day(from),
    through: through.map(text => day(text)),
    rate: :percent(percent),
    minimum: none,
  }
}

test "the longest code that covers the goods wins, in any order" {
  var entries: List<Entry> = [entry("84", 5), entry("847130", 0), entry("8471", 2)]
  if each(false, true) { entries.reverse() }
  date = day("2027-01-07")
  expect most_specific(entries, code("84713000"), date) == entry("847130", 0)
  expect most_specific(entries, code("84714100"), date) == entry("8471", 2)
  expect most_specific(entries, code("84501100"), date) == entry("84", 5)
  expect most_specific(entries, code("85171300"), date) is none
}

test "an entry counts from its first day through its last, and a broader one on other days" {
  temporary = entry("7214", 10, from: "2026-03-01", through: "2026-12-31")
  entries = [entry("72", 5), temporary]
  expect most_specific(entries, code("7214"), day(each("2026-03-01", "2026-12-31"))) == temporary
  expect most_specific(entries, code("7214"), day(each("2026-02-28", "2027-01-01", "9999-12-31")))
    == entry("72", 5)
  expect most_specific(entries, code("7214"), day("2019-12-31")) is none
}

// Returns the problems that a request for just this code would have.
fn refusal(entries: [Entry], digits: Str, date: Str = "2027-01-07") -> Text? {
  _ = find(entries, code(digits), day(date)) catch reason {
    return json.encode([problem.Problem.on_line(0, reason)])
  }

  none
}

test "a short code that covers different rates is asked about, with the codes that differ" {
  entries = [entry("22", 5), entry("2208", 50), entry("2201", 5), entry("220300", 50)]
  expect refusal(entries, "22") == asks_for(["220300", "2208"])
  expect refusal(entries, "2203") == asks_for(["220300"])
  expect find(entries, code("2209"), day("2027-01-07")) == entry("22", 5)
}

test "a short code is quoted if all that it covers has the same rate" {
  expect find([entry("84", 5), entry("8450", 5)], code("84"), day("2027-01-07")) == entry("84", 5)
}

test "a rate that isn't in force doesn't make a code too short" {
  entries = [entry("72", 5), entry("7214", 10, from: "2026-03-01", through: "2026-12-31")]
  expect refusal(entries, "72", each("2026-02-28", "2027-01-01")) is none
  expect refusal(entries, "72", each("2026-03-01", "2026-12-31")) == asks_for(["7214"])
}

test "a short code with no entry of its own isn't given the rate of a longer one" {
  expect refusal([entry("220110", 5)], "22") == asks_for(["220110"])
  expect refusal([entry("220110", 5)], "2208") == no_entry
  expect refusal([], "22") == no_entry
}

test "only the first twenty of the longer codes are listed" {
  entries = List.filled_by(25, i => entry("84{(25 - i).zero_pad(2)}", 5))
  longer_codes = List.filled_by(20, i => "84{(i + 1).zero_pad(2)}")
  expect refusal(entries, "84") == asks_for(longer_codes, more: 5)
}

test "a different minimum is a different rate" {
  entries = [entry("24", 100), Entry { ..entry("2401", 100), minimum: :per_kg(20) }]
  expect refusal(entries, "24") == asks_for(["2401"])
}

test "the minimum is charged only when it's more than the rate" {
  tobacco = Entry { ..entry("2401", 100), minimum: :per_kg(20) }
  (customs_value, duty): (Amount, Duty) = each(
    (199.99, Duty { amount: 200, basis: :minimum }),
    (200, Duty { amount: 200, basis: :rate }),
    (200.01, Duty { amount: 200.01, basis: :rate }),
  )
  expect tobacco.duty_on(Measures { customs_value, kg: 10, quantity: none }) == duty
}

test "a minimum by quantity isn't skipped when the count is missing" {
  per_stick = Charge.per_unit(charge.UnitPrice { unit: "stick", dirhams: 0.1 })
  cigarettes = Entry { ..entry("240220", 100), minimum: per_stick }
  expect cigarettes.duty_on(Measures {
    customs_value: 5,
    kg: 10,
    quantity: none,
  }) fails :needs_quantity(_)
}
