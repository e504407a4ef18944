import ./helpers/clerk { ask_about, asks_for, goods, no_entry }
import ./helpers/desk { Desk, tiles_area }
import ./helpers/tariffs { sample_tariff, tiles }

test "whisky isn't quoted at its chapter's rate when 22 is filled out with zeros" {
  expect ask_about(sample_tariff, each("22", "2200", "2200.00", "220000000000"))
    == asks_for(["2208"])
}

test "a padded code is quoted if what's left would be, and keeps the digits that were sent" {
  expect ask_about(sample_tariff, "2203.00.00") == "22030000 pays 500.00 under 22"
  expect ask_about(sample_tariff, "2208.00") == "220800 pays 5000.00 under 2208"
}

test "only whole pairs of zeros at the end are padding" {
  code = each("2210", "221000", "220001", "22000100")
  expect ask_about(sample_tariff, code) == "{code} pays 500.00 under 22"
}

test "a padded code with no entry has the problem of what's left" {
  expect ask_about(sample_tariff, "2402.00") == asks_for(["240220"])
  expect ask_about(sample_tariff, each("00", "0000")) == no_entry
}

test "a padded code is asked about only while another rate is in force" {
  expect ask_about(sample_tariff, "7200.00") == asks_for(["7214"])
  expect ask_about(sample_tariff, "7200.00", date: "2027-07-01") == "720000 pays 500.00 under 72"
}

const beer_tariff = `
  {"entries":[{"code":"22","from":"2020-01-01","rate":{"percent":5}},
              {"code":"2203.00","from":"2020-01-01","rate":{"percent":50}}]}
  `

test "zeros that an entry lists aren't padding" {
  expect ask_about(beer_tariff, "2203.00") == "220300 pays 5000.00 under 220300"
  expect ask_about(beer_tariff, "2203.00.00") == "22030000 pays 5000.00 under 220300"
  expect ask_about(beer_tariff, "2203") == asks_for(["220300"])
}

const pump_tariff = `
  {"entries":[{"code":"84","from":"2020-01-01","rate":{"percent":5}}],
   "exemptions":[{"name":"pumps","from":"2020-01-01","codes":["8413.70"],"origins":["SA"]}]}
  `

test "a padded code is asked about if some of its goods would be exempt" {
  expect ask_about(pump_tariff, "8413.00.00", "SA") == asks_for(["841370"])
  expect ask_about(pump_tariff, "8413.00.00", "GB") == "84130000 pays 500.00 under 84"
}

test "zeros that an exemption lists aren't padding" {
  lapsed = `{"code":"8413.00","from":"2020-01-01","through":"2020-12-31","rate":{"percent":9}}`
  listed =
    pump_tariff.replace("8413.70", "8413.00").replace(`"entries":[`, "\"entries\":[{lapsed},")
  expect ask_about(listed, "8413.00.00", "SA") == "84130000 pays 0.00 under 84, exempt as pumps"
  expect ask_about(listed, "8413.00.00", "GB") == "84130000 pays 500.00 under 84"
}

test "a listing counts on the days when it's in force, whatever an exemption's other conditions" {
  listed = `
    {"entries":[{"code":"22","from":"2020-01-01","rate":{"percent":5}},
                {"code":"2208","from":"2020-01-01","rate":{"percent":50}},
                {"code":"2200","from":"2027-01-01","through":"2027-01-02","rate":{"percent":5}}],
     "exemptions":[{"name":"gulf","from":"2027-01-04","through":"2027-01-05","codes":["2200"],
                    "origins":["SA"],"documents":["permit"],"max_consignment_value":1}]}
    `
  (date, expected): (Str, Text) = each(
    ("2026-12-31", asks_for(["2208"])),
    ("2027-01-02", "220000 pays 500.00 under 2200"),
    ("2027-01-03", asks_for(["2208"])),
    ("2027-01-04", "220000 pays 500.00 under 22"),
    ("2027-01-06", asks_for(["2208"])),
  )
  expect ask_about(listed, "2200.00", "GB", date) == expected
}

test "zeros that a surcharge or a preference lists aren't padding, while it's in force" {
  listed = Desk {
    surcharges: [tiles, tiles_area.replace("6907.21", "6907.00")],
    lapsed_code: "6907.00",
  }

  expect listed.ask(goods("6907.00.00", "CN", m2: 400))
    == "3350.00 by rate, with tiles 2350.00 tiles-area 500.00"

  for_others = tiles_area.replace("6907.21", "6900").replace("CN", "ES")
  chapter = each(
    Desk { surcharges: [tiles, for_others], lapsed_code: "6900" },
    Desk { preferences: [for_others], surcharges: [tiles], lapsed_code: "6900" },
  )
  expect chapter.ask(goods("6900.00", "CN")) == "500.00 by rate"
  expect chapter.ask(goods("6900.00", "CN"), "2026-12-31") == asks_for(["6907"])
}
