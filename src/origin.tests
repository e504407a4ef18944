// Preferences and surcharges, from the tariff's JSON to the reply's. The rates are made up.
import json
import ./protocol
import ./tariff

const india = `
  {"name":"india","from":"2020-01-01","codes":["69","72"],"origins":["IN"],
   "documents":["origin-certificate"],"rate":{"percent":2}}
  `
const india_steel = `
  {"name":"india-steel","from":"2020-01-01","codes":["7214"],"origins":["IN"],
   "documents":["origin-certificate"],"rate":{"per_kg":0.5}}
  `

data Desk {
  steel_rate: Text = `{"percent":10}`,
  steel_minimum: Text = `{"per_line":300}`,
  preferences: List<Text> = [india, india_steel],
}

fn Desk.json(self) -> Text {
  """
    \{"entries":[
      \{"code":"69","from":"2020-01-01","rate":\{"percent":5}},
      \{"code":"72","from":"2020-01-01","rate":{@steel_rate},"minimum":{@steel_minimum}}],
     "exemptions":[\{"name":"factory","from":"2020-01-01","documents":["factory-licence"]}],
     "preferences":[{@preferences.join(",")}]}
    """
}

const certificate = `{"kind":"origin-certificate"}`
const licence = `{"kind":"factory-licence"}`

fn goods(
  code: Str,
  origin: Str,
  documents: [Str] = [],
  dirhams: Int = 10_000,
  kg: Int = 1000,
  m2: Int? = none,
) -> Text {
  quantity = m2.map(count => ",\"quantity\":\{\"count\":{count},\"unit\":\"m2\"}") else ""
  """
    \{"code":"{code}","origin":"{origin}","documents":[{documents.join(",")}],
     "value":\{"amount":{dirhams},"currency":"AED"},"kg":{kg}{quantity}}
    """
}

// Pads the request if it's asked to.
fn Desk.reply(self, lines: [Text], date: Str = "2027-01-07", freight: Int = 0) -> Text {
  parsed = tariff.parse(@json())
  sent = """
    \{"date":"{date}","freight":\{"amount":{freight},"currency":"AED"},"lines":[{lines.join(",")}]}
    """
  first = protocol.reply_to(parsed, sent) else panic("no reply")
  size = json.parse(first).at("pad_to").opt_int() else return first
  protocol.reply_to(parsed, sent.pad_end(size)) else panic("no reply")
}

fn summary(line: json.Node) -> Text {
  var words = "{line.at("duty").json()} by {line.at("basis").text()}"
  if line.get("exemption") is some(name) { words += ", exempt as {name.text()}" }
  if line.get("preference") is some(used) { words += ", under {used.at("name").text()}" }
  words
}

// Asks about one line, and returns its duty and the reasons for it, or else its problem.
fn Desk.ask(self, line: Text, date: Str = "2027-01-07") -> Text {
  reply = json.parse(@reply([line], date))
  if reply.at("status").text() != "quoted" { return reply.at("problems").json() }
  summary(reply.at("lines").item(0))
}

fn per(unit: Str) -> Text { "\{\"per_unit\":\{\"unit\":\"{unit}\",\"dirhams\":1}}" }

fn needs(unit: Str) -> Text {
  "[\{\"problem\":\"needs_quantity\",\"line\":1,\"unit\":\"{unit}\"}]"
}

const ruinous = `{"per_kg":100000001}`
const too_large = `[{"problem":"too_large","line":1}]`

fn india_at(rate: Str) -> Text { india.replace(`{"percent":2}`, rate) }

const desk = Desk {}

test "a preference replaces the entry's rate, and the line gives its name and rate" {
  expect desk.reply([goods("6910", "IN", [certificate])]).contains(
    `"duty":200.00,"basis":"preference","preference":{"name":"india","rate":{"percent":2.0000}},`
  )
}

test "a preference needs all of its conditions on the date" {
  lapsed = `{"kind":"origin-certificate","through":"2027-01-06"}`
  expect desk.ask(goods("6910", "IN", [lapsed])) == "500.00 by rate"
  expect desk.ask(goods("6910", "IN", [lapsed]), "2027-01-06")
    == "200.00 by preference, under india"
  expect desk.ask(goods("6910", "IN")) == "500.00 by rate"
  expect desk.ask(goods("6910", "ES", [certificate])) == "500.00 by rate"
}

test "an exempt line ignores preferences, even one that couldn't be worked out" {
  offered = Desk { preferences: [each(india, india_at(per("m2")), india_at(ruinous))] }
  expect offered.ask(goods("6910", "IN", [certificate, licence]))
    == "0.00 by exemption, exempt as factory"
}

test "the lowest duty is used, and in a tie the ordinary one, and then the earliest preference" {
  (dirhams, expected) = each(
    (10_000, "300.00 by minimum, under india"),
    (15_000, "300.00 by preference, under india"),
    (100_000, "500.00 by preference, under india-steel"),
    (25_000, "500.00 by preference, under india"),
    (2000, "300.00 by minimum"),
  )
  expect desk.ask(goods("7214.20", "IN", [certificate], dirhams)) == expected
}

test "duties tie if they're the same after rounding, or after the minimum" {
  slightly_less = Desk { preferences: [india_at(`{"percent":4.9999}`)] }
  expect slightly_less.ask(goods("6910", "IN", [certificate], 100)) == "5.00 by rate"
  expect desk.ask(goods("7214.20", "IN", [certificate], kg: 1)) == "300.00 by minimum, under india"
}

test "a preference that would cost more isn't used" {
  expect Desk { preferences: [india_at(`{"percent":6}`)] }.ask(goods("6910", "IN", [certificate]))
    == "500.00 by rate"
}

test "the first charge that can't be worked out is the problem, though a preference is cheaper" {
  line = goods("7214.20", "IN", [certificate])
  var charges = Desk {
    steel_rate: per("bar"),
    steel_minimum: per("coil"),
    preferences: [india, india_at(ruinous), india_at(per("sheet"))],
  }

  expect charges.ask(line) == needs("bar")
  charges.steel_rate = desk.steel_rate
  expect charges.ask(line) == needs("coil")
  charges.steel_minimum = desk.steel_minimum
  expect charges.ask(line) == too_large
  charges.preferences.remove(1)
  expect charges.ask(line) == needs("sheet")
  expect charges.ask(goods("7214.20", "IN")) == "1000.00 by rate"
}
