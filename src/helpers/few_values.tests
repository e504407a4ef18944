// Days and origins for generated tests. There are few of each, so that generated ones often meet.
import json { quote }

pub type Day = Int where 1 <= it <= 3

pub fn date(day: Day) -> Text { quote("2027-01-0{day}") }

// The days on which something holds. Those that are none are left out of its JSON.
pub table Period | first: Day? | last: Day? {
  always         | none        | none
  all_three      | 1           | 3
  from_second    | 2           | none
  until_second   | none        | 2
  only_first     | 1           | 1
  only_second    | 2           | 2
  only_third     | 3           | 3
}

pub fn Period.has(self, day: Day) -> Bool { (@first else 1) <= day <= (@last else 3) }

pub table Origin | code: Str {
  oman           | "OM"
  bahrain        | "BH"
  china          | "CN"
}
