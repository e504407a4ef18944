// Preferences and surcharges, from the tariff's JSON to the reply's. The rates are made up.
import json
import ./helpers/clerk { Shipment, asks_for, goods }
import ./helpers/tariffs { ending, entry_for, tariff_with, tiles }

const india = `
  {"name":"india","from":"2020-01-01","codes":["69","72"],"origins":["IN"],
   "documents":["origin-certificate"],"rate":{"percent":2}}
  `
const india_steel = `
  {"name":"india-steel","from":"2020-01-01","codes":["7214"],"origins":["IN"],
   "documents":["origin-certificate"],"rate":{"per_kg":0.5}}
  `
const tiles_area = `
  {"name":"tiles-area","from":"2027-01-01","codes":["6907.21"],"origins":["CN"],
   "rate":{"per_unit":{"unit":"m2","dirhams":1.25}}}
  `

data Desk {
  steel_rate: Text = `{"percent":10}`,
  steel_minimum: Text = `{"per_line":300}`,
  preferences: List<Text> = [india, india_steel],
  surcharges: List<Text> = [tiles, tiles_area],
  lapsed_code: Text? = none,  // of an entry that ended long ago
}

fn Desk.json(self) -> Text {
  lapsed = @lapsed_code.map(code => ending(entry_for(code, `{"percent":9}`), "2020-12-31"))
  tariff_with(
    entries: if lapsed is some(entry) { [entry] } else { [] },
    exemptions: [`{"name":"factory","from":"2020-01-01","documents":["factory-licence"]}`],
    preferences: @preferences,
    surcharges: @surcharges,
    steel: entry_for("72", @steel_rate, @steel_minimum),
  )
}

const certificate = `{"kind":"origin-certificate"}`
const licence = `{"kind":"factory-licence"}`

fn Desk.reply(self, lines: [Text], date: Str = "2027-01-07", freight: Str = "0") -> Text {
  Shipment { lines, date, freight }.padded_reply(@json())
}

fn summary(line: json.Node) -> Text {
  var words = "{line.at("duty").json()} by {line.at("basis").text()}"
  if line.get("exemption") is some(name) { words += ", exempt as {name.text()}" }
  if line.get("preference") is some(used) { words += ", under {used.at("name").text()}" }
  if line.get("surcharges") is some(paid) {
    words += ", with"
    for one in paid.items() {
      words += " {one.at("name").text()} {one.at("amount").json()}"
    }
  }

  words
}

// Asks about one line, and returns its duty and the reasons for it, or else its problem.
fn Desk.ask(self, line: Text, date: Str = "2027-01-07") -> Text {
  reply = json.parse(@reply([line], date))
  if reply.at("status").text() != "quoted" { return reply.at("problems").json() }
  summary(reply.at("lines").item(0))
}

fn per(unit: Str) -> Text { "\{\"per_unit\":\{\"unit\":\"{unit}\",\"dirhams\":1}}" }

fn needs(unit: Str) -> Text {
  "[\{\"problem\":\"needs_quantity\",\"line\":1,\"unit\":\"{unit}\"}]"
}

const ruinous = `{"per_kg":100000001}`
const too_large = `[{"problem":"too_large","line":1}]`

fn india_at(rate: Str) -> Text { india.replace(`{"percent":2}`, rate) }

const desk = Desk {}

test "a preference replaces the entry's rate, and the line gives its name and rate" {
  expect desk.reply([goods("6910", "IN", [certificate])]).contains(
    `"duty":200.00,"basis":"preference","preference":{"name":"india","rate":{"percent":2.0000}},`
  )
}

test "a preference needs all of its conditions on the date" {
  lapsed = `{"kind":"origin-certificate","through":"2027-01-06"}`
  expect desk.ask(goods("6910", "IN", [lapsed])) == "500.00 by rate"
  expect desk.ask(goods("6910", "IN", [lapsed]), "2027-01-06")
    == "200.00 by preference, under india"
  expect desk.ask(goods("6910", "IN")) == "500.00 by rate"
  expect desk.ask(goods("6910", "ES", [certificate])) == "500.00 by rate"
}

test "an exempt line ignores preferences, even one that couldn't be worked out" {
  offered = Desk { preferences: [each(india, india_at(per("m2")), india_at(ruinous))] }
  expect offered.ask(goods("6910", "IN", [certificate, licence]))
    == "0.00 by exemption, exempt as factory"
}

test "the lowest duty is used, and in a tie the ordinary one, and then the earliest preference" {
  (dirhams, expected) = each(
    (10_000, "300.00 by minimum, under india"),
    (15_000, "300.00 by preference, under india"),
    (100_000, "500.00 by preference, under india-steel"),
    (25_000, "500.00 by preference, under india"),
    (2000, "300.00 by minimum"),
  )
  expect desk.ask(goods("7214.20", "IN", [certificate], dirhams)) == expected
}

test "duties tie if they're the same after rounding, or after the minimum" {
  slightly_less = Desk { preferences: [india_at(`{"percent":4.9999}`)] }
  expect slightly_less.ask(goods("6910", "IN", [certificate], 100)) == "5.00 by rate"
  expect desk.ask(goods("7214.20", "IN", [certificate], kg: 1)) == "300.00 by minimum, under india"
}

test "a preference that would cost more isn't used" {
  expect Desk { preferences: [india_at(`{"percent":6}`)] }.ask(goods("6910", "IN", [certificate]))
    == "500.00 by rate"
}

test "the first charge that can't be worked out is the problem, though a preference is cheaper" {
  line = goods("7214.20", "IN", [certificate])
  var charges = Desk {
    steel_rate: per("bar"),
    steel_minimum: per("coil"),
    preferences: [
      india,
      india_at(ruinous).replace("india", "ruin"),
      india_at(per("sheet")).replace("india", "sheets"),
    ],
  }

  expect charges.ask(line) == needs("bar")
  charges.steel_rate = desk.steel_rate
  expect charges.ask(line) == needs("coil")
  charges.steel_minimum = desk.steel_minimum
  expect charges.ask(line) == too_large
  charges.preferences.remove(1)
  expect charges.ask(line) == needs("sheet")
  expect charges.ask(goods("7214.20", "IN")) == "1000.00 by rate"
}

test "a surcharge is added whatever exemption or preference the line has" {
  (line, expected) = each(
    (goods("6907.22", "CN"), "2850.00 by rate, with tiles 2350.00"),
    (
      goods("6907.22", "CN", [licence]),
      "2350.00 by exemption, exempt as factory, with tiles 2350.00",
    ),
    (
      goods("6907.22", "IN", [certificate]),
      "2550.00 by preference, under india, with tiles 2350.00",
    ),
    (goods("6907.22", "ES"), "500.00 by rate"),
  )
  expect desk.ask(line) == expected
}

test "a line pays every surcharge that's in force, and gives each one's name, rate and amount" {
  expect desk.reply([goods("6907.21", "CN", m2: 400)]).contains(
    `"duty":3350.00,"basis":"rate","surcharges":[`
      + `{"name":"tiles","rate":{"percent":23.5000},"amount":2350.00},`
      + `{"name":"tiles-area","rate":{"per_unit":{"unit":"m2","dirhams":1.2500}},"amount":500.00}],`
  )
  expect desk.ask(goods("6907.21", "CN"), "2026-12-31") == "2850.00 by rate, with tiles 2350.00"
}

test "a surcharge by quantity needs one, even on an exempt line" {
  expect desk.ask(each(goods("6907.21", "CN"), goods("6907.21", "CN", [licence]))) == needs("m2")
}

test "goods that are charged by two units can't be quoted with a quantity in either" {
  mixed = Desk {
    steel_rate: per("bar"),
    surcharges: [on_china("area", per("m2")).replace("69", "72")],
  }

  line = goods("7214.20", "CN", m2: 10)
  expect mixed.ask(line) == needs("bar")
  expect mixed.ask(line.replace("m2", "bar")) == needs("m2")
}

test "a percentage is of the customs value, and each surcharge is rounded by itself" {
  lines = [goods("6907.22", "CN", [], 1000, 100), goods("6907.22", "IN", [certificate], 1000, 200)]
  reply = json.parse(desk.reply(lines, freight: "100"))
  first = reply.at("lines").item(0)
  second = reply.at("lines").item(1)
  expect first.at("customs_value").at("total").json() == "1033.33"
  expect second.at("customs_value").at("total").json() == "1066.67"
  expect summary(first) == "294.50 by rate, with tiles 242.83"
  expect summary(second) == "272.00 by preference, under india, with tiles 250.67"
  expect reply.at("duty").json() == "566.50"
}

test "a surcharge's new rate takes over on the day after the old one ends" {
  ended = ending(tiles, "2027-01-06")
  raised = tiles.replace("2020-01-01", "2027-01-07").replace("23.5", "30")
  changed = Desk { surcharges: [ended, tiles_area, raised] }
  expect changed.ask(goods("6907.22", "CN")) == "3500.00 by rate, with tiles 3000.00"
  expect changed.ask(goods("6907.22", "CN"), "2027-01-06") == "2850.00 by rate, with tiles 2350.00"
}

fn on_china(name: Str, rate: Str, codes: Str = `"69"`) -> Text {
  "\{\"name\":\"{name}\",\"from\":\"2020-01-01\",\"codes\":[{codes}],\"origins\":[\"CN\"],\"rate\":{rate}}"
}

test "a surcharge doesn't count towards the minimum, and is charged once though two codes cover it" {
  steel = Desk { surcharges: [on_china("bars", `{"percent":20}`, `"72","7214","72"`)] }
  expect steel.ask(goods("7214.20", "CN", [], 2000)) == "700.00 by minimum, with bars 400.00"
}

test "a surcharge that comes to nothing is listed" {
  expect Desk { surcharges: [on_china("nil", `{"percent":0}`)] }.ask(goods("6910", "CN"))
    == "500.00 by rate, with nil 0.00"
}

test "a line's whole duty may be 100 billion dirhams, and is looked at after every charge" {
  line = goods("6910", "CN")
  most = on_china("most", `{"per_line":99999999500}`)
  fils = on_china("fils", `{"per_line":0.01}`)
  expect Desk { surcharges: [most] }.ask(line)
    == "100000000000.00 by rate, with most 99999999500.00"
  expect Desk { surcharges: [most, fils] }.ask(line) == too_large
  expect Desk { surcharges: [most, fils, on_china("area", per("m2"))] }.ask(line) == needs("m2")
}

test "the surcharges' problems come in the tariff's order, after the preferences'" {
  area = on_china("area", per("m2"))
  ruin = on_china("ruin", ruinous)
  expect Desk { surcharges: [area, ruin] }.ask(goods("6910", "CN")) == needs("m2")
  expect Desk { surcharges: [ruin, area] }.ask(goods("6910", "CN")) == too_large
  both = Desk { preferences: [india_at(per("tile")).replace("IN", "CN")], surcharges: [ruin] }
  expect both.ask(goods("6910", "CN", [certificate])) == needs("tile")
}

fn with_twenty_surcharges() -> Desk {
  names = "abcdefghijklmnopqrst".char_list().map(letter => "{letter}".repeat(32))
  Desk { surcharges: names.map(name => on_china(name, `{"percent":1}`)) }
}

const too_long = `{"status":"not_quoted","problems":[{"problem":"too_long"}]}` + "\n"

test "a quote that wouldn't fit in a datagram is refused" {
  crowded = with_twenty_surcharges()
  expect crowded.reply(List.filled(10, goods("6910", "CN")))
    .starts_with(`{"status":"quoted","duty":25000.00,`)
  expect crowded.reply(List.filled(100, goods("6910", "CN"))) == too_long
}

test "a short code is asked about if more digits could bring a surcharge, even if it's exempt" {
  documents: List<Text> = each([], [licence])
  expect desk.ask(goods("69", "CN", documents)) == asks_for(["6907", "690721"])
  expect desk.ask(goods(each("6907", "6907.00"), "CN", documents)) == asks_for(["690721"])
}

test "a short code is enough if no more digits would bring a preference or a surcharge" {
  expect desk.ask(goods(each("69", "6907", "6907.00"), "ES")) == "500.00 by rate"
  expect desk.ask(goods("6907", "CN"), "2026-12-31") == "2850.00 by rate, with tiles 2350.00"
  expect desk.ask(goods("72", "IN")) == "1000.00 by rate"
}

test "a short code is asked about if more digits could bring a preference, unless it's exempt" {
  expect desk.ask(goods("72", "IN", [certificate])) == asks_for(["7214"])
  expect desk.ask(goods("72", "IN", [certificate, licence]))
    == "0.00 by exemption, exempt as factory"
}

test "a longer code is asked for even if the duty would be the same, unless its item covers the line" {
  nil = on_china("nil", `{"percent":0}`, `"6907"`)
  expect Desk { surcharges: [nil] }.ask(goods("69", "CN")) == asks_for(["6907"])
  both = Desk {
    preferences: [india.replace(`"72"`, `"6907"`).replace("IN", "CN")],
    surcharges: [on_china("nil", `{"percent":0}`, `"6907","69"`)],
  }

  expect both.ask(goods("69", "CN", [certificate]))
    == "200.00 by preference, under india, with nil 0.00"
}

test "the longer codes of both lists come together, sorted and limited, before a charge's problem" {
  codes = List.filled_by(25, i => "72{(i + 1).zero_pad(2)}")
  listed = codes[3..].reversed().map(code => json.quote(code)).join(",")
  both = Desk {
    steel_rate: per("bar"),
    preferences: [india_steel.replace(`"7214"`, `"7204","7203","7202","7201"`).replace("IN", "CN")],
    surcharges: [on_china("bars", ruinous, listed)],
  }

  expect both.ask(goods("72", "CN", [certificate])) == asks_for(codes[..20], more: 5)
  expect both.ask(goods("72", "CN", [certificate, licence])) == asks_for(codes[3..23], more: 2)
}

test "zeros that a surcharge or a preference lists aren't padding, while it's in force" {
  listed = Desk {
    surcharges: [tiles, tiles_area.replace("6907.21", "6907.00")],
    lapsed_code: "6907.00",
  }

  expect listed.ask(goods("6907.00.00", "CN", m2: 400))
    == "3350.00 by rate, with tiles 2350.00 tiles-area 500.00"

  for_others = tiles_area.replace("6907.21", "6900").replace("CN", "ES")
  chapter = each(
    Desk { surcharges: [tiles, for_others], lapsed_code: "6900" },
    Desk { preferences: [for_others], surcharges: [tiles], lapsed_code: "6900" },
  )
  expect chapter.ask(goods("6900.00", "CN")) == "500.00 by rate"
  expect chapter.ask(goods("6900.00", "CN"), "2026-12-31") == asks_for(["6907"])
}
