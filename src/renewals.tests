import json { quote }
import ./helpers/clerk { ask_about }
import ./helpers/few_values { Day, Origin, Period, date }
import ./helpers/json_text { array, names_if_any, object }
import ./helpers/tariffs { ending, india, tariff_with, verdict }

const raised = india.replace("2020", "2027").replace(":2}", ":4}")

test "a preference can't be renewed while the old one is in force for some of the same goods" {
  wider = raised.replace(`"69"`, `"6910","72"`).replace(`"IN"`, `"IN","LK"`)
  (first, second): (Text, Text) =
    each((india, raised), (india, wider), (ending(india, "2027-01-01"), raised))
  expect verdict(tariff_with(preferences: [first, second]))
    == "two preferences named india cover the same goods from one origin on 2027-01-01"
}

test "a preference's new rate takes over on the day after the old one ends" {
  renewed = tariff_with(preferences: [ending(india, "2026-12-31"), raised])
  expect ask_about(renewed, "6910", "IN") == "6910 pays 400.00 under 69"
  expect ask_about(renewed, "6910", "IN", "2026-12-31") == "6910 pays 200.00 under 69"
}

test "an exemption's ceiling can be lowered only by ending the old one" {
  small = `{"name":"small","from":"2020-01-01","max_consignment_value":20000}`
  lowered = small
    .replace("2020", "2027")
    .replace("20000", "1000" + each("", `,"codes":["69"],"origins":["IN"]`))
  expect verdict(tariff_with(exemptions: [small, lowered]))
    == "two exemptions named small cover the same goods from one origin on 2027-01-01"
  expect ask_about(tariff_with(exemptions: [ending(small, "2026-12-31"), lowered]), "6910", "IN")
    == "6910 pays 500.00 under 69"
}

test "one name may have rates for different goods or origins, and an exemption too" {
  asia = india.replace("india", "asia")
  steel = asia.replace("69", "72").replace(":2}", ":3}")
  lanka = asia.replace("IN", "LK").replace(":2}", ":1}")
  waived = `{"name":"asia","from":"2020-01-01","codes":["6907"],"origins":["IN"]}`
  desk = tariff_with(exemptions: [waived], preferences: [asia, steel, lanka])
  expect ask_about(desk, "6910", "IN") == "6910 pays 200.00 under 69"
  expect ask_about(desk, "7214", "IN") == "7214 pays 300.00 under 72"
  expect ask_about(desk, "6907", "IN") == "6907 pays 0.00 under 69, exempt as asia"
  expect ask_about(desk, "6910", "LK") == "6910 pays 100.00 under 69"
}

test "a preference may repeat its own codes and origins, but not share a day with its namesake" {
  renewed = `
    {"name":"asia","from":"2027-01-07","codes":["69","6910","69"],"origins":["LK","LK"],
     "rate":{"percent":1}}
    `
  ended = `
    {"name":"asia","from":"2020-01-01","through":"2027-01-07","codes":["6907"],"rate":{"percent":3}}
    `
  expect verdict(tariff_with(preferences: [renewed, ended]))
    == "two preferences named asia cover the same goods from one origin on 2027-01-07"

  desk = tariff_with(preferences: [renewed.replace("01-07", "01-08"), ended])
  expect ask_about(desk, "6907", "LK") == "6907 pays 300.00 under 69"
  expect ask_about(desk, "6907", "LK", "2027-01-08") == "6907 pays 100.00 under 69"
}

table Goods        | digits: Str {
  chapter          | "69"
  heading          | "6907"
  other_heading    | "6910"
  subheading       | "690721"
  other_subheading | "690722"
  longest          | "690721101112"
  other_longest    | "690721101113"
  other_chapter    | "72"
}

type FewGoods = List<Goods> where it.size <= 3
type FewOrigins = List<Origin> where it.size <= 2

// A preference or an exemption. An empty list is a condition that's left out.
data Grant { is_gulf: Bool, period: Period, codes: FewGoods, origins: FewOrigins }

fn Grant.name(self) -> Text {
  if @is_gulf { "gulf" } else { "asia" }
}

fn Grant.reaches(self, goods: Goods, origin: Origin, day: Day) -> Bool {
  @period.has(day)
    and (@codes.is_empty() or @codes.any(code => goods.digits.starts_with(code.digits)))
    and (@origins.is_empty() or @origins.has(origin))
}

// Each has a document, a ceiling and any rate of its own, since those don't keep two apart.
fn Grant.json(self, index: Int, has_rate: Bool) -> Text {
  object([
    ("name", quote(@name())),
    ("from", date(@period.first else 1)),
    ("through", @period.last.map(date)),
    ("codes", names_if_any(@codes.map(code => code.digits))),
    ("origins", names_if_any(@origins.map(origin => origin.code))),
    ("documents", names_if_any(["permit-{index}"])),
    ("max_consignment_value", "{index}"),
    ("rate", if has_rate { object([("percent", "{index}")]) } else { none }),
  ])
}

// Tries all goods from every origin on every day, and returns each refusal that would be true.
fn true_refusals(grants: [Grant], list: Str) -> List<Text> {
  var refusals = List<Text>()
  for name, named in grants.group_by(grant => grant.name()) {
    for day in 1..=3 {
      is_doubled = Goods.all.any(goods => {
        Origin.all.any(origin => named.count(grant => grant.reaches(goods, origin, day)) > 1)
      })

      if is_doubled {
        refusals.push(
          "two {list} named {name} cover the same goods from one origin on 2027-01-0{day}"
        )
      }
    }
  }

  refusals
}

// The desk adds one at a time, and takes back any that's refused, so its tariff gets crowded.
test "a tariff is refused just when some goods come under one name twice on a day" (
  offered: [Grant; 12],
) {
  list = each("exemptions", "preferences")
  var grants = List<Grant>()
  for grant in offered {
    grants.push(grant)
    items = List.filled_by(grants.size, i => grants[i].json(i, has_rate: list == "preferences"))
    told = verdict(object([("entries", "[]"), (list, array(items))]))
    refusals = true_refusals(grants, list)
    if refusals.is_empty() {
      expect told == "ok"
    } else {
      expect refusals.has(told)
      _ = grants.pop()
    }
  }
}
