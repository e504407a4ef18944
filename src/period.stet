// The days on which something is in force.
import time { Date }

// Both ends are included, and a missing end leaves that side open.
pub data Period { from: Date?, through: Date? }

pub fn Period.has(self, date: Date) -> Bool {
  claim result
    == not (@from is some(first) and date < first or @through is some(last) and last < date)

  (@from else date) <= date <= (@through else date)
}
