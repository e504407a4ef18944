// Writes tariffs and their items as the desk would. The rates are made up.
import json { quote }
import ../tariff
import ./json_text { array, object }

pub const sample_tariff: [u8] = embed "../../examples/tariff.json"

pub const india =
  `{"name":"india","from":"2020-01-01","codes":["69"],"origins":["IN"],"rate":{"percent":2}}`

pub const tiles = `
  {"name":"tiles","from":"2020-01-01","codes":["6907"],"origins":["CN","IN"],
   "rate":{"percent":23.5}}
  `

pub fn entry_for(code: Str, rate: Str = `{"percent":5}`, minimum: Text? = none) -> Text {
  object([
    ("code", quote(code)),
    ("from", quote("2020-01-01")),
    ("rate", rate),
    ("minimum", minimum),
  ])
}

// Gives an item of a tariff a last day.
pub fn ending(item: Str, last_day: Str) -> Text {
  item.replace(`"from"`, "\"through\":\"{last_day}\",\"from\"")
}

// The tariff has entries for ceramics (69) and steel (72), as well as any that are given.
pub fn tariff_with(
  entries: [Text] = [],
  exemptions: [Text] = [],
  preferences: [Text] = [],
  surcharges: [Text] = [],
  steel: Text = entry_for("72"),
) -> Text {
  var all_entries: List<Text> = [entry_for("69"), steel]
  all_entries.extend(entries)
  object([
    ("entries", array(all_entries)),
    ("exemptions", array(exemptions)),
    ("preferences", array(preferences)),
    ("surcharges", array(surcharges)),
  ])
}

// Returns what the operator is told about a tariff, or "ok".
pub fn verdict(source: Str) -> Text {
  _ = tariff.parse(source) catch e { return "{e}" }
  "ok"
}
