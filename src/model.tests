// Compares the server's replies with a plain model of SPEC.md, in small made-up worlds. The model
// calls none of the program's rules. It judges a short code by trying every way to complete it.
import json
import ./protocol
import ./tariff

type Day = Int where 1 <= it <= 3
type Small = Int where 1 <= it <= 5000

table Listed       | digits: Str {
  chapter          | "01"
  heading          | "0101"
  other_heading    | "0102"
  subheading       | "010101"
  other_subheading | "010102"
}

table Terms    | percent: Int | least_per_kg: Int {
  low          | 5            | 0
  high         | 50           | 0
  with_minimum | 5            | 1
}

data Rule { code: Listed, day: Day, terms: Terms }
data Relief { code: Listed, last_day: Day, is_gulf_only: Bool, ceiling: Small? }
data Item { code: Listed, dirhams: Small, kg: Small, is_from_gulf: Bool, permit_ends: Day }

// The chapter's rate, if it has one, holds on every day, and each rule holds for one day.
data World {
  chapter: Terms?,
  rules: List<Rule>,
  reliefs: List<Relief>,
  day: Day,
  freight: Small,
  first: Item,
  second: Item?,
}

fn World.items(self) -> List<Item> {
  if @second is some(item) { [@first, item] } else { [@first] }
}

// A tariff gives a code just one entry on a day.
fn World.listed_rules(self) -> List<Rule> {
  var rules = List<Rule>()
  for rule in @rules {
    is_taken = rules.any(kept => kept.code == rule.code and kept.day == rule.day)
    if rule.code != :chapter and not is_taken { rules.push(rule) }
  }

  rules
}

fn entry_json(code: Listed, first: Day, last: Day, terms: Terms) -> Text {
  minimum = if terms.least_per_kg > 0 { `,"minimum":{"per_kg":1}` } else { "" }
  """
    \{"code":"{code.digits}","from":"2027-01-0{first}","through":"2027-01-0{last}",
     "rate":\{"percent":{terms.percent}}{minimum}}
    """
}

fn relief_json(relief: Relief) -> Text {
  origins = if relief.is_gulf_only { `,"origins":["SA"]` } else { "" }
  ceiling = relief.ceiling.map(most => ",\"max_consignment_value\":{most}") else ""
  """
    \{"name":"relief","from":"2027-01-01","through":"2027-01-0{relief.last_day}",
     "codes":["{relief.code.digits}"],"documents":["permit"]{origins}{ceiling}}
    """
}

fn World.tariff_json(self) -> Text {
  var entries = @listed_rules().map(rule => entry_json(rule.code, rule.day, rule.day, rule.terms))
  if @chapter is some(terms) { entries.push(entry_json(:chapter, 1, 3, terms)) }
  "\{\"entries\":[{entries.join(",")}],\"exemptions\":[{@reliefs.map(relief_json).join(",")}]}"
}

fn item_json(item: Item) -> Text {
  """
    \{"code":"{item.code.digits}","value":\{"amount":{item.dirhams},"currency":"AED"},
     "kg":{item.kg},"origin":"{if item.is_from_gulf { "SA" } else { "CN" }}",
     "documents":[\{"kind":"permit","through":"2027-01-0{item.permit_ends}"}]}
    """
}

fn World.request_json(self) -> Text {
  """
    \{"date":"2027-01-0{@day}","freight":\{"amount":{@freight},"currency":"AED"},
     "lines":[{@items().map(item_json).join(",")}]}
    """
}

data Treatment { terms: Terms?, is_exempt: Bool }

fn World.treatment(self, item: Item, full_code: Str) -> Treatment {
  var terms = @chapter
  for size in [4, 6] {
    for rule in @listed_rules() {
      if rule.day == @day and rule.code.digits == full_code[..size] { terms = rule.terms }
    }
  }

  worth = @items().sum(line => line.dirhams) + @freight
  is_exempt = @reliefs.any(relief => {
    full_code.starts_with(relief.code.digits)
      and @day <= relief.last_day
      and @day <= item.permit_ends
      and (item.is_from_gulf or not relief.is_gulf_only)
      and worth <= (relief.ceiling else worth)
  })

  Treatment { terms, is_exempt }
}

// Returns the duty in fils, or none if it isn't certain. The pair 99 stands for unlisted goods.
fn World.duty(self, item: Item, freight_fils: Int) -> Int? {
  full_codes: List<Str> = ["010101", "010102", "010199", "010299", "019999"]
  treatments = full_codes
    .filter(full => full.starts_with(item.code.digits))
    .map(full => @treatment(item, full))
  if treatments.any(other => other != treatments[0]) { return none }
  terms = try treatments[0].terms
  if treatments[0].is_exempt { return 0 }
  by_value = ((item.dirhams * 100 + freight_fils) * terms.percent + 50) / 100
  max(by_value, item.kg * terms.least_per_kg * 100)
}

// With two lines, the first has its share to the nearest fils, and the second has the rest.
fn World.freight_shares(self) -> List<Int> {
  weight = @items().sum(item => item.kg)
  first = (@freight * 200 * @first.kg + weight) / (2 * weight)
  [first, @freight * 100 - first]
}

fn fils(figure: json.Node) -> Int {
  figure.json().replace(".", "").to_int() else panic("no amount")
}

test "the server agrees with a plain model" (world: World) {
  desk = tariff.parse(world.tariff_json())
  sent = protocol.reply_to(desk, world.request_json().pad_end(1200)) else panic("no reply")
  reply = json.parse(sent)
  shares = world.freight_shares()
  duties = List.filled_by(world.items().size, i => world.duty(world.items()[i], shares[i]))
  if duties.has(none) {
    uncertain = List.filled_by(duties.size, i => i + 1).filter(line => duties[line - 1] is none)
    var named = List<Int>()
    for problem in reply.at("problems").items() { named.push(problem.at("line").int()) }
    expect named == uncertain
    return
  }

  expect fils(reply.at("duty")) == duties.filter_map(duty => duty).sum()
  for i, duty in duties {
    line = reply.at("lines").item(i)
    expect fils(line.at("duty")) == duty
    expect fils(line.at("customs_value").at("freight")) == shares[i]
  }
}
