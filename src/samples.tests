// Helpers that the other tests share.
import json
import time { Date }
import ./code { Code }
import ./money { Currency, Figure, Money }
import ./protocol
import ./tariff

pub fn code(text: Str) -> Code { Code.read(text) else panic("that isn't a code") }

pub fn day(text: Str) -> Date { Date.read(text) else panic("that isn't a date") }

pub fn cash(amount: Figure, currency: Currency = "AED") -> Money { Money { amount, currency } }

// Returns what the operator is told about a tariff, or "ok".
pub fn verdict(source: Str) -> Text {
  _ = tariff.parse(source) catch e { return "{e}" }
  "ok"
}

// Asks about 10,000 dirhams of goods. Returns the line's code, duty, entry and any exemption, or
// else its problem.
pub fn ask_about(
  tariff_file: [u8],
  code: Str,
  origin: Str = "GB",
  date: Str = "2027-01-07",
) -> Text {
  sent = """
    \{"date":"{date}","freight":\{"amount":0,"currency":"AED"},"lines":[
     \{"code":"{code}","value":\{"amount":10000,"currency":"AED"},"kg":100,"origin":"{origin}"}]}
    """
  reply = json.parse(protocol.reply_to(tariff.parse(tariff_file), sent) else panic("no reply"))
  status = reply.at("status").text()
  if status == "bad_request" { return "bad_request: {reply.at("message").text()}" }
  if status != "quoted" { return reply.at("problems").json() }
  line = reply.at("lines").item(0)
  entry = line.at("entry").at("code").text()
  quoted = "{line.at("code").text()} pays {line.at("duty").json()} under {entry}"
  if line.at("basis").text() != "exemption" { return quoted }
  "{quoted}, exempt as {line.at("exemption").text()}"
}

// Chapters 69 and 72 are at 5%.
pub fn tariff_with(
  entries: [Str] = [],
  exemptions: [Str] = [],
  preferences: [Str] = [],
  surcharges: [Str] = [],
) -> Text {
  var all_entries: List<Str> = [
    `{"code":"69","from":"2020-01-01","rate":{"percent":5}}`,
    `{"code":"72","from":"2020-01-01","rate":{"percent":5}}`,
  ]
  all_entries.extend(entries)
  """
    \{"entries":[{all_entries.join(",")}],"exemptions":[{exemptions.join(",")}],
     "preferences":[{preferences.join(",")}],"surcharges":[{surcharges.join(",")}]}
    """
}

// Gives an item of a tariff a last day.
pub fn ending(item: Str, last_day: Str) -> Text {
  item.replace(`"from"`, "\"through\":\"{last_day}\",\"from\"")
}
