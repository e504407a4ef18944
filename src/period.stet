// The days on which something is in force.
import time { Date }

// Both ends are included, and a missing end leaves that side open.
pub data Period { from: Date?, through: Date? }

pub spec fn is_within(date: Date, from: Date?, through: Date?) -> Bool {
  (if from is some(first) { first <= date }) and (if through is some(last) { date <= last })
}

pub fn Period.has(self, date: Date) -> Bool {
  claim result
    == not (@from is some(first) and date < first or @through is some(last) and last < date)

  (@from else date) <= date <= (@through else date)
}

// For the `where` of a record that has these two dates.
pub fn is_in_order(from: Date?, through: Date?) -> Bool {
  if from is some(first) and through is some(last) { first <= last } else { true }
}

// The days on which the thing with this name has one meaning, such as a code's rate.
pub data Term { name: Text, from: Date, through: Date? } where is_in_order(@from, @through)

// Whether the two give one name two meanings on some day. If so, one of them begins on such a day.
spec fn clash(a: Term, b: Term) -> Bool {
  a.name == b.name
    and (is_within(a.from, b.from, b.through) or is_within(b.from, a.from, a.through))
}

spec fn are_apart(terms: [Term]) -> Bool {
  every j in 0..terms.size {
    every i in 0..j { not clash(terms[i], terms[j]) }
  }
}

// Returns a term that begins while another of the same name is in force, if any two share a day.
pub fn find_overlap(terms: [Term]) -> Term? {
  claim (result is none) == are_apart(terms)

  sorted = terms.sorted_by(term => (term.name[..], term.from))

  // Sorting neither makes nor hides an overlap, and after it only neighbors have to be compared.
  prove are_apart(sorted) == are_apart(terms)
  for at in 1..sorted.size {
    invariant are_apart(sorted[..min(at, sorted.size)])

    earlier = sorted[at - 1]
    later = sorted[at]
    is_still_in_force = Period { from: earlier.from, through: earlier.through }.has(later.from)
    if earlier.name == later.name and is_still_in_force { return later }
  }

  none
}
