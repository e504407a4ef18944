// Helpers that the other tests share.
import time { Date }
import ../code { Code }
import ../money { Currency, Figure, Money }
import ../tariff

pub fn code(text: Str) -> Code { Code.read(text) else panic("that isn't a code") }

pub fn day(text: Str) -> Date { Date.read(text) else panic("that isn't a date") }

pub fn cash(amount: Figure, currency: Currency = "AED") -> Money { Money { amount, currency } }

// Returns what the operator is told about a tariff, or "ok".
pub fn verdict(source: Str) -> Text {
  _ = tariff.parse(source) catch e { return "{e}" }
  "ok"
}

// Chapters 69 and 72 are at 5%.
pub fn tariff_with(
  entries: [Str] = [],
  exemptions: [Str] = [],
  preferences: [Str] = [],
  surcharges: [Str] = [],
) -> Text {
  var all_entries: List<Str> = [
    `{"code":"69","from":"2020-01-01","rate":{"percent":5}}`,
    `{"code":"72","from":"2020-01-01","rate":{"percent":5}}`,
  ]
  all_entries.extend(entries)
  """
    \{"entries":[{all_entries.join(",")}],"exemptions":[{exemptions.join(",")}],
     "preferences":[{preferences.join(",")}],"surcharges":[{surcharges.join(",")}]}
    """
}

// Gives an item of a tariff a last day.
pub fn ending(item: Str, last_day: Str) -> Text {
  item.replace(`"from"`, "\"through\":\"{last_day}\",\"from\"")
}
