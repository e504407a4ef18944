// Surcharges, from the tariff's JSON to the reply's.
import ./helpers/clerk { asks_for, goods, needs, summary, too_large }
import ./helpers/desk {
  Desk, certificate, certified_india, india_at, india_steel, licence, on_china, per, ruinous,
  tiles_area, usual,
}
import ./helpers/tariffs { ending, tiles }

test "a surcharge is added whatever exemption or preference the line has" {
  (line, expected) = each(
    (goods("6907.22", "CN"), "2850.00 by rate, with tiles 2350.00"),
    (
      goods("6907.22", "CN", [licence]),
      "2350.00 by exemption, exempt as factory, with tiles 2350.00",
    ),
    (
      goods("6907.22", "IN", [certificate]),
      "2550.00 by preference, under india, with tiles 2350.00",
    ),
    (goods("6907.22", "ES"), "500.00 by rate"),
  )
  expect usual.ask(line) == expected
}

test "a line pays every surcharge that's in force, and gives each one's name, rate and amount" {
  expect usual.reply([goods("6907.21", "CN", m2: 400)]).contains(
    `"duty":3350.00,"basis":"rate","surcharges":[`
      + `{"name":"tiles","rate":{"percent":23.5000},"amount":2350.00},`
      + `{"name":"tiles-area","rate":{"per_unit":{"unit":"m2","dirhams":1.2500}},"amount":500.00}],`
  )
  expect usual.ask(goods("6907.21", "CN"), "2026-12-31") == "2850.00 by rate, with tiles 2350.00"
}

test "a surcharge by quantity needs one, even on an exempt line" {
  expect usual.ask(each(goods("6907.21", "CN"), goods("6907.21", "CN", [licence]))) == needs("m2")
}

test "goods that are charged by two units can't be quoted with a quantity in either" {
  mixed = Desk {
    steel_rate: per("bar"),
    surcharges: [on_china("area", per("m2")).replace("69", "72")],
  }

  line = goods("7214.20", "CN", m2: 10)
  expect mixed.ask(line) == needs("bar")
  expect mixed.ask(line.replace("m2", "bar")) == needs("m2")
}

test "a percentage is of the customs value, and each surcharge is rounded by itself" {
  lines = [goods("6907.22", "CN", [], 1000, 100), goods("6907.22", "IN", [certificate], 1000, 200)]
  reply = json.parse(usual.reply(lines, freight: "100"))
  first = reply.at("lines").item(0)
  second = reply.at("lines").item(1)
  expect first.at("customs_value").at("total").json() == "1033.33"
  expect second.at("customs_value").at("total").json() == "1066.67"
  expect summary(first) == "294.50 by rate, with tiles 242.83"
  expect summary(second) == "272.00 by preference, under india, with tiles 250.67"
  expect reply.at("duty").json() == "566.50"
}

test "a surcharge's new rate takes over on the day after the old one ends" {
  ended = ending(tiles, "2027-01-06")
  raised = tiles.replace("2020-01-01", "2027-01-07").replace("23.5", "30")
  changed = Desk { surcharges: [ended, tiles_area, raised] }
  expect changed.ask(goods("6907.22", "CN")) == "3500.00 by rate, with tiles 3000.00"
  expect changed.ask(goods("6907.22", "CN"), "2027-01-06") == "2850.00 by rate, with tiles 2350.00"
}

test "a surcharge doesn't count towards the minimum, and is charged once though two codes cover it" {
  steel = Desk { surcharges: [on_china("bars", `{"percent":20}`, `"72","7214","72"`)] }
  expect steel.ask(goods("7214.20", "CN", [], 2000)) == "700.00 by minimum, with bars 400.00"
}

test "a surcharge that comes to nothing is listed" {
  expect Desk { surcharges: [on_china("nil", `{"percent":0}`)] }.ask(goods("6910", "CN"))
    == "500.00 by rate, with nil 0.00"
}

test "a line's whole duty may be 100 billion dirhams, and is looked at after every charge" {
  line = goods("6910", "CN")
  most = on_china("most", `{"per_line":99999999500}`)
  fils = on_china("fils", `{"per_line":0.01}`)
  expect Desk { surcharges: [most] }.ask(line)
    == "100000000000.00 by rate, with most 99999999500.00"
  expect Desk { surcharges: [most, fils] }.ask(line) == too_large
  expect Desk { surcharges: [most, fils, on_china("area", per("m2"))] }.ask(line) == needs("m2")
}

test "the surcharges' problems come in the tariff's order, after the preferences'" {
  area = on_china("area", per("m2"))
  ruin = on_china("ruin", ruinous)
  expect Desk { surcharges: [area, ruin] }.ask(goods("6910", "CN")) == needs("m2")
  expect Desk { surcharges: [ruin, area] }.ask(goods("6910", "CN")) == too_large
  both = Desk { preferences: [india_at(per("tile")).replace("IN", "CN")], surcharges: [ruin] }
  expect both.ask(goods("6910", "CN", [certificate])) == needs("tile")
}

fn with_twenty_surcharges() -> Desk {
  names = "abcdefghijklmnopqrst".char_list().map(letter => "{letter}".repeat(32))
  Desk { surcharges: names.map(name => on_china(name, `{"percent":1}`)) }
}

const too_long = `{"status":"not_quoted","problems":[{"problem":"too_long"}]}` + "\n"

test "a quote that wouldn't fit in a datagram is refused" {
  crowded = with_twenty_surcharges()
  expect crowded.reply(List.filled(10, goods("6910", "CN")))
    .starts_with(`{"status":"quoted","duty":25000.00,`)
  expect crowded.reply(List.filled(100, goods("6910", "CN"))) == too_long
}

test "a short code is asked about if more digits could bring a surcharge, even if it's exempt" {
  documents: List<Text> = each([], [licence])
  expect usual.ask(goods("69", "CN", documents)) == asks_for(["6907", "690721"])
  expect usual.ask(goods(each("6907", "6907.00"), "CN", documents)) == asks_for(["690721"])
}

test "a short code is enough if no more digits would bring a preference or a surcharge" {
  expect usual.ask(goods(each("69", "6907", "6907.00"), "ES")) == "500.00 by rate"
  expect usual.ask(goods("6907", "CN"), "2026-12-31") == "2850.00 by rate, with tiles 2350.00"
  expect usual.ask(goods("72", "IN")) == "1000.00 by rate"
}

test "a longer code is asked for even if the duty would be the same, unless its item covers the line" {
  nil = on_china("nil", `{"percent":0}`, `"6907"`)
  expect Desk { surcharges: [nil] }.ask(goods("69", "CN")) == asks_for(["6907"])
  both = Desk {
    preferences: [certified_india.replace(`"72"`, `"6907"`).replace("IN", "CN")],
    surcharges: [on_china("nil", `{"percent":0}`, `"6907","69"`)],
  }

  expect both.ask(goods("69", "CN", [certificate]))
    == "200.00 by preference, under india, with nil 0.00"
}

test "the longer codes of both lists come together, sorted and limited, before a charge's problem" {
  codes = List.filled_by(25, i => "72{(i + 1).zero_pad(2)}")
  listed = codes[3..].reversed().map(code => json.quote(code)).join(",")
  both = Desk {
    steel_rate: per("bar"),
    preferences: [india_steel.replace(`"7214"`, `"7204","7203","7202","7201"`).replace("IN", "CN")],
    surcharges: [on_china("bars", ruinous, listed)],
  }

  expect both.ask(goods("72", "CN", [certificate])) == asks_for(codes[..20], more: 5)
  expect both.ask(goods("72", "CN", [certificate, licence])) == asks_for(codes[3..23], more: 2)
}
