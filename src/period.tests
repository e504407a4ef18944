import ./helpers/samples { day }

type Day = Int where 1 <= it <= 6
data Span { is_tea: Bool, start: Day, end: Day? }

fn january(n: Int) -> Date { day("2027-01-{n.zero_pad(2)}") }

test "an overlap is found just when some day has two terms of one name" (spans: List<Span>) {
  terms = spans.map(span => Term {
    name: if span.is_tea { "tea" } else { "tin" },
    from: january(min(span.start, span.end else span.start)),
    through: span.end.map(end => january(max(span.start, end))),
  })

  var has_clash = false
  for name in ["tea", "tin"] {
    for date in january(1).through(january(6)) {
      in_force = terms.count(term => {
        term.name == name and term.from <= date and date <= (term.through else date)
      })

      if in_force > 1 { has_clash = true }
    }
  }

  expect (find_overlap(terms) is not none) == has_clash
}
