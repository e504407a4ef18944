import ./samples { ask_about, ending, tariff_with, verdict }

const india =
  `{"name":"india","from":"2020-01-01","codes":["69"],"origins":["IN"],"rate":{"percent":2}}`

const raised = india.replace("2020", "2027").replace(":2}", ":4}")

test "a preference can't be renewed while the old one is in force for some of the same goods" {
  wider = raised.replace(`"69"`, `"6910","72"`).replace(`"IN"`, `"IN","LK"`)
  (first, second): (Text, Text) =
    each((india, raised), (india, wider), (ending(india, "2027-01-01"), raised))
  expect verdict(tariff_with(preferences: [first, second]))
    == "two preferences named india cover the same goods from one origin on 2027-01-01"
}

test "a preference's new rate takes over on the day after the old one ends" {
  renewed = tariff_with(preferences: [ending(india, "2026-12-31"), raised])
  expect ask_about(renewed, "6910", "IN") == "6910 pays 400.00 under 69"
  expect ask_about(renewed, "6910", "IN", "2026-12-31") == "6910 pays 200.00 under 69"
}

test "an exemption's ceiling can be lowered only by ending the old one" {
  small = `{"name":"small","from":"2020-01-01","max_consignment_value":20000}`
  lowered = small
    .replace("2020", "2027")
    .replace("20000", "1000" + each("", `,"codes":["69"],"origins":["IN"]`))
  expect verdict(tariff_with(exemptions: [small, lowered]))
    == "two exemptions named small cover the same goods from one origin on 2027-01-01"
  expect ask_about(tariff_with(exemptions: [ending(small, "2026-12-31"), lowered]), "6910", "IN")
    == "6910 pays 500.00 under 69"
}

test "one name may have rates for different goods or origins, and an exemption too" {
  asia = india.replace("india", "asia")
  steel = asia.replace("69", "72").replace(":2}", ":3}")
  lanka = asia.replace("IN", "LK").replace(":2}", ":1}")
  tiles = `{"name":"asia","from":"2020-01-01","codes":["6907"],"origins":["IN"]}`
  desk = tariff_with(exemptions: [tiles], preferences: [asia, steel, lanka])
  expect ask_about(desk, "6910", "IN") == "6910 pays 200.00 under 69"
  expect ask_about(desk, "7214", "IN") == "7214 pays 300.00 under 72"
  expect ask_about(desk, "6907", "IN") == "6907 pays 0.00 under 69, exempt as asia"
  expect ask_about(desk, "6910", "LK") == "6910 pays 100.00 under 69"
}
