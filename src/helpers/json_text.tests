// Writes JSON by hand, so that the tests don't rely on the program's own types.
import json { quote }

// Writes 1234 with two places as 12.34.
pub fn decimal(units: Int, places: Int) -> Text {
  if places == 0 { return "{units}" }
  one = 10.pow(places)
  "{units / one}.{(units % one).zero_pad(places)}"
}

// The members' values are JSON already. One that's none is left out.
pub fn object(members: [(Str, Text?)]) -> Text {
  written = members.filter_map(((name, value)) => value.map(text => "{quote(name)}:{text}"))
  "\{{written.join(",")}}"
}

pub fn array(items: [Text]) -> Text { "[{items.join(",")}]" }

pub fn names_if_any(names: [Str]) -> Text? {
  if names.is_empty() { none } else { array(names.map(name => quote(name))) }
}
