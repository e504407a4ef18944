import ./charge { Percent }
import ./samples { code, day }

fn entry(digits: Str, percent: Percent, from: Str = "2020-01-01", through: Str? = none) -> Entry {
  Entry {
    code: code(digits),
    description: none,
    from: day(from),
    through: through.map(text => day(text)),
    rate: :percent(percent),
  }
}

test "the longest code that covers the goods wins, in any order" {
  var entries: List<Entry> = [entry("84", 5), entry("847130", 0), entry("8471", 2)]
  if each(false, true) { entries.reverse() }
  date = day("2027-01-07")
  expect most_specific(entries, code("84713000"), date) == entry("847130", 0)
  expect most_specific(entries, code("84714100"), date) == entry("8471", 2)
  expect most_specific(entries, code("84501100"), date) == entry("84", 5)
  expect most_specific(entries, code("85171300"), date) is none
}

test "an entry counts from its first day through its last, and a broader one on other days" {
  temporary = entry("7214", 10, from: "2026-03-01", through: "2026-12-31")
  entries = [entry("72", 5), temporary]
  expect most_specific(entries, code("7214"), day(each("2026-03-01", "2026-12-31"))) == temporary
  expect most_specific(entries, code("7214"), day(each("2026-02-28", "2027-01-01", "9999-12-31")))
    == entry("72", 5)
  expect most_specific(entries, code("7214"), day("2019-12-31")) is none
}
