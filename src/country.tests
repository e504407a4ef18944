import ./samples { ask_about, tariff_with, verdict }

const tiles = `{"name":"tiles","from":"2020-01-01","codes":["6907"],"origins":["CN","GB"],"rate":{"percent":23.5}}`
const relief = `{"name":"relief","from":"2020-01-01","origins":["CN","GB"]}`

test "tiles don't escape their surcharge by coming from UK" {
  desk = tariff_with(surcharges: [tiles])
  expect ask_about(desk, "6907.22", "GB") == "690722 pays 2850.00 under 69"
  expect ask_about(desk, "6907.22", "XK") == "690722 pays 500.00 under 69"
  told = ask_about(desk, "6907.22", each("UK", "EU", "ZZ"))
  expect told.starts_with("bad_request") and told.contains("lines[0].origin")
}

test "a tariff that lists EU is refused" {
  for_europe = tiles.replace("GB", "EU")
  expect verdict(tariff_with(surcharges: [for_europe])).contains("surcharges[0].origins[1]")
  expect verdict(tariff_with(preferences: [for_europe])).contains("preferences[0].origins[1]")
  expect verdict(tariff_with(exemptions: [relief.replace("GB", "EU")]))
    .contains("exemptions[0].origins[1]")
}
