import ./helpers/clerk { ask_about }
import ./helpers/tariffs { ending, entry_for, india, tariff_with, tiles, verdict }

fn refusal_of(item: Str, digits: Str) -> Text {
  "the {item} lists {digits}, which no entry has, so take the zeros off or give the code an entry"
}

test "a surcharge on a padded code is refused, even if a shorter or a longer code has an entry" {
  entry = entry_for(each("84", "6907", "6907.00.00"))
  expect verdict(tariff_with([entry], surcharges: [tiles.replace("6907", "6907.00")]))
    == refusal_of("surcharge tiles", "690700")
}

test "a preference or an exemption on a padded code is refused" {
  at_two = india.replace("69", "6900")
  waived = at_two.replace(`,"rate":{"percent":2}`, "")
  expect verdict(tariff_with(exemptions: [waived], surcharges: [tiles]))
    == refusal_of("exemption india", "6900")
  expect verdict(tariff_with(preferences: [at_two], surcharges: [tiles]))
    == refusal_of("preference india", "6900")
}

test "a surcharge may list zeros that an entry has, even one that has lapsed" {
  beer =
    `{"name":"beer","from":"2020-01-01","codes":["2203.00"],"origins":["CN"],"rate":{"percent":10}}`
  entry = entry_for("2203.00", `{"percent":50}`)
  current = tariff_with([entry_for("22"), entry], surcharges: [beer])
  expect ask_about(current, "2203.00.00", "CN") == "22030000 pays 6000.00 under 220300"
  expect ask_about(current, "2203.00.00", "DE") == "22030000 pays 5000.00 under 220300"
  lapsed = tariff_with([entry_for("22"), ending(entry, "2026-12-31")], surcharges: [beer])
  expect ask_about(lapsed, "2203.00.00", "CN") == "22030000 pays 1500.00 under 22"
  expect ask_about(lapsed, "2203.00.00", "DE") == "22030000 pays 500.00 under 22"
}

test "only a last pair of zeros needs an entry, and that entry may be yet to begin" {
  future = entry_for("6907.00").replace("2020", "2030")
  code = each("00", "6910", "690010", "69.07 00")
  expect verdict(tariff_with([future], surcharges: [tiles.replace("6907", code)])) == "ok"
}
