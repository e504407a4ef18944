import ./helpers/clerk { ask_about }
import ./helpers/tariffs { tariff_with, tiles, verdict }

const relief = `{"name":"relief","from":"2020-01-01","origins":["CN","IN"]}`

test "tiles don't escape their surcharge by coming from UK" {
  desk = tariff_with(surcharges: [tiles.replace("IN", "GB")])
  expect ask_about(desk, "6907.22", "GB") == "690722 pays 2850.00 under 69"
  expect ask_about(desk, "6907.22", "XK") == "690722 pays 500.00 under 69"
  told = ask_about(desk, "6907.22", each("UK", "EU", "ZZ"))
  expect told.starts_with("bad_request") and told.contains("lines[0].origin")
}

test "a tariff that lists EU is refused" {
  for_europe = tiles.replace("IN", "EU")
  expect verdict(tariff_with(surcharges: [for_europe])).contains("surcharges[0].origins[1]")
  expect verdict(tariff_with(preferences: [for_europe])).contains("preferences[0].origins[1]")
  expect verdict(tariff_with(exemptions: [relief.replace("IN", "EU")]))
    .contains("exemptions[0].origins[1]")
}

// The owner's list, kept apart from the program's so that a slip in either shows.
const real_origins = `
  AD AE AF AG AI AL AM AO AQ AR AS AT AU AW AX AZ BA BB BD BE BF BG BH BI BJ
  BL BM BN BO BQ BR BS BT BV BW BY BZ CA CC CD CF CG CH CI CK CL CM CN CO CR
  CU CV CW CX CY CZ DE DJ DK DM DO DZ EC EE EG EH ER ES ET FI FJ FK FM FO FR
  GA GB GD GE GF GG GH GI GL GM GN GP GQ GR GS GT GU GW GY HK HM HN HR HT HU
  ID IE IL IM IN IO IQ IR IS IT JE JM JO JP KE KG KH KI KM KN KP KR KW KY KZ
  LA LB LC LI LK LR LS LT LU LV LY MA MC MD ME MF MG MH MK ML MM MN MO MP MQ
  MR MS MT MU MV MW MX MY MZ NA NC NE NF NG NI NL NO NP NR NU NZ OM PA PE PF
  PG PH PK PL PM PN PR PS PT PW PY QA RE RO RS RU RW SA SB SC SD SE SG SH SI
  SJ SK SL SM SN SO SR SS ST SV SX SY SZ TC TD TF TG TH TJ TK TL TM TN TO TR
  TT TV TW TZ UA UG UM US UY UZ VA VC VE VG VI VN VU WF WS XK YE YT ZA ZM ZW
  `

test "a request and each list of a tariff take just the 250 origins" {
  real = real_origins.words().list()
  expect Set.of(real).size == 250
  var origins: List<Text> = ["", "G", "gb", "GBR", " GB", "GB ", "B ", "AD AE", "É"]
  letters = "ABCDEFGHIJKLMNOPQRSTUVWXYZ"
  for first in letters.chars {
    for second in letters.chars { origins.push("{first}{second}") }
  }

  for origin in origins {
    told = ask_about(tariff_with(), "6910", origin)
    expect if real.has(origin) {
      told == "6910 pays 500.00 under 69"
    } else {
      told.starts_with("bad_request") and told.contains("lines[0].origin")
    }

    for (list, desk) in [
      ("exemptions", tariff_with(exemptions: [relief.replace("IN", origin)])),
      ("preferences", tariff_with(preferences: [tiles.replace("IN", origin)])),
      ("surcharges", tariff_with(surcharges: [tiles.replace("IN", origin)])),
    ] {
      expect if real.has(origin) {
        verdict(desk) == "ok"
      } else {
        verdict(desk).contains("{list}[0].origins[1]")
      }
    }
  }
}
