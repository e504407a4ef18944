import json
import ./money { Amount }
import ./request { Document, Label }
import ./helpers/clerk { ask_about, asks_for }
import ./helpers/samples { cash, code, day }
import ./helpers/tariffs { tariff_with }

fn medicine() -> Exemption {
  json.decode_strict<Exemption>(`
    {"name":"medicine","from":"2027-01-01","through":"2027-01-31","codes":["3002","300490"],
     "origins":["IN","SA"],"documents":["origin","permit"],"max_consignment_value":1000}
    `)
}

fn document(kind: Label, from: Str = "2020-01-01", through: Str = "2030-01-01") -> Document {
  Document { kind, from: day(from), through: day(through) }
}

// This meets all of the conditions.
fn tablets() -> Line {
  Line {
    code: code("30049010"),
    value: cash(100),
    kg: 1,
    origin: "SA",
    quantity: none,
    documents: [document("permit"), Document { kind: "origin", from: none, through: none }],
  }
}

fn is_exempt(line: Line, date: Str = "2027-01-07", customs_value: Amount = 100) -> Bool {
  find([medicine()], line, Consignment { date: day(date), customs_value }) is not none
}

test "an exemption holds from its first day through its last" {
  expect is_exempt(tablets(), each("2027-01-01", "2027-01-31"))
  expect not is_exempt(tablets(), each("2026-12-31", "2027-02-01", "9999-12-31"))
}

test "one unmet condition loses the exemption" {
  expect not is_exempt(Line { ..tablets(), code: code("30041010") })
  expect not is_exempt(Line { ..tablets(), origin: "CN" })
  expect not is_exempt(Line { ..tablets(), documents: [] })
  expect not is_exempt(Line { ..tablets(), documents: [document("origin"), document("origin")] })
}

test "a consignment may be worth the ceiling, but not a fils more" {
  expect is_exempt(tablets(), customs_value: 1000)
  expect not is_exempt(tablets(), customs_value: 1000.01)
}

test "a document counts only on the days when it's valid" {
  permit = document("permit", from: "2027-01-05", through: "2027-01-07")
  line = Line { ..tablets(), documents: [document("origin"), permit] }
  expect is_exempt(line, each("2027-01-05", "2027-01-07"))
  expect not is_exempt(line, each("2027-01-04", "2027-01-08"))
}

test "a short code is asked about if only some of its goods would be exempt" {
  short = Line { ..tablets(), code: code("3004") }
  expect is_exempt(short) fails :code_too_short(_)
  expect not is_exempt(Line { ..short, origin: "CN" })
}

test "a short code is enough if another exemption covers all of it" {
  any_goods = Exemption { ..medicine(), name: "any-goods", codes: none }
  consignment = Consignment { date: day("2027-01-07"), customs_value: 100 }
  expect find([medicine(), any_goods], Line { ..tablets(), code: code("30") }, consignment)
    == any_goods
}

test "the first exemption that covers all of a code's goods is named" {
  india = `{"name":"india","from":"2020-01-01","origins":["IN"]}`
  sinks = `{"name":"sinks","from":"2020-01-01","codes":["6910"]}`
  (first, second, named) = each((india, sinks, "india"), (sinks, india, "sinks"))
  desk = tariff_with(exemptions: [first, second])
  expect ask_about(desk, "6910", "IN") == "6910 pays 0.00 under 69, exempt as {named}"
  expect ask_about(desk, "69", "IN") == "69 pays 0.00 under 69, exempt as india"
  expect ask_about(desk, "69", "DE") == asks_for(["6910"])
}
