// A tariff with an exemption, preferences and surcharges, for the tests of how they work together.
import json
import ./clerk { Shipment, summary }
import ./tariffs { ending, entry_for, tariff_with, tiles }

pub const certified_india = `
  {"name":"india","from":"2020-01-01","codes":["69","72"],"origins":["IN"],
   "documents":["origin-certificate"],"rate":{"percent":2}}
  `
pub const india_steel = `
  {"name":"india-steel","from":"2020-01-01","codes":["7214"],"origins":["IN"],
   "documents":["origin-certificate"],"rate":{"per_kg":0.5}}
  `
pub const tiles_area = `
  {"name":"tiles-area","from":"2027-01-01","codes":["6907.21"],"origins":["CN"],
   "rate":{"per_unit":{"unit":"m2","dirhams":1.25}}}
  `

// A test changes just the parts that it's about.
pub data Desk {
  steel_rate: Text = `{"percent":10}`,
  steel_minimum: Text = `{"per_line":300}`,
  preferences: List<Text> = [certified_india, india_steel],
  surcharges: List<Text> = [tiles, tiles_area],
  lapsed_code: Text? = none,  // of an entry that ended long ago
}

pub const usual = Desk {}

fn Desk.json(self) -> Text {
  lapsed = @lapsed_code.map(code => ending(entry_for(code, `{"percent":9}`), "2020-12-31"))
  tariff_with(
    entries: if lapsed is some(entry) { [entry] } else { [] },
    exemptions: [`{"name":"factory","from":"2020-01-01","documents":["factory-licence"]}`],
    preferences: @preferences,
    surcharges: @surcharges,
    steel: entry_for("72", @steel_rate, @steel_minimum),
  )
}

pub const certificate = `{"kind":"origin-certificate"}`
pub const licence = `{"kind":"factory-licence"}`

pub fn Desk.reply(self, lines: [Text], date: Str = "2027-01-07", freight: Str = "0") -> Text {
  Shipment { lines, date, freight }.padded_reply(@json())
}

// Asks about one line, and returns its duty and the reasons for it, or else its problem.
pub fn Desk.ask(self, line: Text, date: Str = "2027-01-07") -> Text {
  reply = json.parse(@reply([line], date))
  if reply.at("status").text() != "quoted" { return reply.at("problems").json() }
  summary(reply.at("lines").item(0))
}

// A rate of one dirham for each unit.
pub fn per(unit: Str) -> Text { "\{\"per_unit\":\{\"unit\":\"{unit}\",\"dirhams\":1}}" }

// On the usual 1,000 kg, this is more than a charge may be.
pub const ruinous = `{"per_kg":100000001}`

pub fn india_at(rate: Str) -> Text { certified_india.replace(`{"percent":2}`, rate) }

// A surcharge on goods from China.
pub fn on_china(name: Str, rate: Str, codes: Str = `"69"`) -> Text {
  "\{\"name\":\"{name}\",\"from\":\"2020-01-01\",\"codes\":[{codes}],\"origins\":[\"CN\"],\"rate\":{rate}}"
}
