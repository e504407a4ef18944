import ./helpers/tariffs { ending, tiles, verdict }

fn with_entries(entries: [Str]) -> Text { verdict(`{"entries":[` + entries.join(",") + "]}") }

const until_june = `{"code":"24","from":"2026-01-01","through":"2026-06-30","rate":{"percent":5}}`

test "one entry for a code may follow another, but not share a day with it" {
  from_july = `{"code":"24","from":"2026-07-01","rate":{"percent":9}}`
  expect with_entries([from_july, until_june]) == "ok"
  expect with_entries([from_july.replace("07-01", "06-30"), until_june])
    == "code 24 has two entries on 2026-06-30"
}

test "a mistake in an entry is refused, and its place is named" {
  (right, wrong) = each(
    ("through", "thru"),
    ("2026-06-30", "2025-12-31"),
    ("2026-06-30", "2026-06-31"),
    (`"24"`, `"240"`),
    (":5", ":-5"),
    (":5", ":5.00001"),
  )
  expect with_entries([until_june.replace(right, wrong)]).contains("entries[0]")
}

test "a null in an entry means no minimum, or no end" {
  entry = parse(
    `{"entries":[{"code":"24","from":"2026-01-01","through":null,"rate":{"percent":5},"minimum":null}]}`
  ).entries[0]
  expect entry.minimum is none and entry.through is none
}

fn with_rates(rates: [Str]) -> Text {
  verdict(`{"entries":[],"exchange_rates":[` + rates.join(",") + "]}")
}

test "a foreign currency has one rate on a day, which is more than nothing" {
  dollar = `{"currency":"USD","dirhams":3.6725,"from":"2020-01-01"}`
  expect with_rates([dollar, dollar.replace("USD", "EUR")]) == "ok"
  expect with_rates([dollar, dollar.replace("2020", "2027")])
    == `"USD" has two exchange rates on 2027-01-01`
  expect with_rates([dollar.replace("3.6725", "0")]).contains("exchange_rates[0].dirhams")
  expect with_rates([dollar.replace("USD", "AED")]).contains("must not be AED")
}

fn with_exemption(conditions: Str) -> Text {
  verdict(`{"entries":[],"exemptions":[{"name":"gcc","from":"2020-01-01"` + conditions + "}]}")
}

test "an exemption needs a condition, and one that's empty or misspelled is refused" {
  expect with_exemption(`,"origins":["SA"]`) == "ok"
  expect with_exemption("").contains("has no conditions")
  mistake = each(`"codes":[]`, `"origins":[]`, `"documents":[]`, `"document":["origin"]`)
  expect with_exemption(`,"origins":["SA"],` + mistake).contains("exemptions[0]")
}

test "any one condition is enough for an exemption, but an end date isn't a condition" {
  end = each("", `,"through":"2027-12-31"`)
  expect with_exemption(end).contains("has no conditions")
  condition = each(
    `"codes":["84"]`,
    `"origins":["SA"]`,
    `"documents":["permit"]`,
    `"max_consignment_value":1000`,
  )
  expect with_exemption("{end},{condition}") == "ok"
}

test "a null in an exemption is refused, since dropping that condition would exempt more goods" {
  field = each("codes", "origins", "documents", "max_consignment_value", "through")
  other = if field == "codes" { `"origins":["SA"]` } else { `"codes":["84"]` }
  expect with_exemption(",{other}") == "ok"
  expect with_exemption(",{other},\"{field}\":null").contains("exemptions[0].{field}")
}

fn with_preference(fields: Str) -> Text {
  verdict(`{"entries":[],"preferences":[{"name":"india","from":"2020-01-01"` + fields + "}]}")
}

test "a preference needs a rate in any form, and any one condition" {
  rate = each(
    `"rate":{"percent":2}`,
    `"rate":{"per_kg":0.5}`,
    `"rate":{"per_unit":{"unit":"m2","dirhams":1}}`,
    `"rate":{"per_line":0}`,
  )
  condition = each(
    `"codes":["84"]`,
    `"origins":["IN"]`,
    `"documents":["permit"]`,
    `"max_consignment_value":1000`,
  )
  expect with_preference(",{rate},{condition}") == "ok"
  expect with_preference(",{condition}").contains("preferences[0]")
  expect with_preference(",{rate}" + each("", `,"through":"2027-12-31"`))
    == "the preference india has no conditions"
}

test "a preference is refused for the same mistakes as an exemption" {
  (mistake, told) = each(
    (`"codes":[]`, "preferences[0].codes"),
    (`"origins":[]`, "preferences[0].origins"),
    (`"documents":[]`, "preferences[0].documents"),
    (`"codes":null`, "preferences[0].codes"),
    (`"origins":null`, "preferences[0].origins"),
    (`"documents":null`, "preferences[0].documents"),
    (`"max_consignment_value":null`, "preferences[0].max_consignment_value"),
    (`"through":null`, "preferences[0].through"),
    (`"through":"2019-12-31"`, "must not end before it begins"),
    (`"origin":["IN"]`, "preferences[0]"),
    (`"minimum":{"per_line":1}`, "preferences[0]"),
  )
  other = if mistake.contains("codes") { `"origins":["IN"]` } else { `"codes":["84"]` }
  expect with_preference(`,"rate":{"percent":2},` + "{other},{mistake}").contains(told)
}

fn with_surcharges(surcharges: [Str]) -> Text {
  verdict(`{"entries":[],"surcharges":[` + surcharges.join(",") + "]}")
}

const old_tiles = ending(tiles, "2027-01-06")

test "two surcharges with one name can't share a day, even for different goods" {
  next = old_tiles.replace("2027-01-06", "2027-12-31").replace("6907", each("6907", "72"))
  other = old_tiles.replace("tiles", "tiles-area")
  expect with_surcharges([next.replace("2020-01-01", "2027-01-07"), other, old_tiles]) == "ok"
  expect with_surcharges([next.replace("2020-01-01", "2027-01-06"), other, old_tiles])
    == "two surcharges named tiles are in force on 2027-01-06"
}

test "a surcharge has just its own fields, and none is null or empty" {
  (right, wrong) = each(
    (`"origins":["CN","IN"],`, ""),
    (`"codes":["6907"],`, ""),
    (`["CN","IN"]`, "[]"),
    (`["CN","IN"]`, "null"),
    (`["6907"]`, "[]"),
    (`["6907"]`, "null"),
    (`"2027-01-06"`, "null"),
    (`{"percent":23.5}`, "null"),
    ("2027-01-06", "2019-12-31"),
    (`"rate"`, `"documents":["permit"],"rate"`),
    (`"rate"`, `"max_consignment_value":1,"rate"`),
  )
  expect with_surcharges([old_tiles.replace(right, wrong)]).contains("surcharges[0]")
}
