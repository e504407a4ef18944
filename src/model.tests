// Compares the server's whole replies with a plain model of SPEC.md and NOTES.md. The model calls
// none of the program's rules. It judges a short code by trying every way to complete it.
import json { quote }
import ./helpers/json_text { array, decimal, object }
import ./protocol
import ./helpers/tariffs { verdict }
import ./tariff
import ./worlds { Cash, Extra, Item, Levy, Listed, Relief, Rule, World }

// A problem as the reply should have it.
data Complaint { line: Int?, json: Text }
data Refusal { complaints: List<Complaint> }

fn complaint(problem: Str, line: Int?, details: [(Str, Text?)] = []) -> Complaint {
  var members: List<(Str, Text?)> = [
    ("problem", quote(problem)),
    ("line", line.map(number => "{number}")),
  ]
  members.extend(details)
  Complaint { line, json: object(members) }
}

fn World.fils(self, cash: Cash) -> Int? {
  rate = try cash.coin.rates.get(@day - 1)
  divisor = 10.pow(cash.coin.places + 1)
  (cash.units * rate + divisor / 2) / divisor
}

fn World.converted(self, cash: Cash, line: Int?) -> Int {
  fils =
    @fils(cash) else fail complaint("no_exchange_rate", line, [("currency", quote(cash.coin.code))])
  if fils == 0 and line is not none { fail complaint("no_value", line) }
  fils
}

// A line gets a spare fils unless all of them go to lines that have a better right to one.
fn share(cost: Int, parts: [Int], at: Int) -> Int {
  whole = parts.sum()
  spare = cost - parts.sum(part => cost * part / whole)
  lost = parts.map(part => cost * part % whole)
  ahead = lost.count(other => other > lost[at]) + lost[..at].count(other => other == lost[at])
  cost * parts[at] / whole + Int(ahead < spare)
}

data Figures { goods: Int, freight: Int, insurance: Int }

fn Figures.total(self) -> Int { @goods + @freight + @insurance }

fn Figures.json(self) -> Text {
  object([
    ("goods", decimal(@goods, 2)),
    ("freight", decimal(@freight, 2)),
    ("insurance", decimal(@insurance, 2)),
    ("total", decimal(@total(), 2)),
  ])
}

data Values { whole: Figures, lines: List<Figures> }

fn World.values(self) -> Values {
  var goods = List<Int>()
  for i, item in @items { goods.push(@converted(item.value, i + 1)) }
  freight = @converted(@freight, none)
  insurance = if @insurance is some(bill) { @converted(bill, none) } else { 0 }
  parts = if @is_freight_by_value { copy goods } else { @items.map(item => Int(item.grams)) }
  var lines = List.filled_by(goods.size, i => Figures {
    goods: goods[i],
    freight: 0,
    insurance: share(insurance, goods, i),
  })

  var payers = List<Int>()
  for i, item in @items {
    if item.is_delivered != true { payers.push(i) }
  }

  if payers.is_empty() and freight > 0 { fail complaint("no_line_for_freight", none) }
  for place, payer in payers {
    lines[payer].freight = share(freight, payers.map(i => parts[i]), place)
  }

  Values { whole: Figures { goods: goods.sum(), freight, insurance }, lines }
}

fn World.rule_for(self, digits: Str) -> Rule? {
  today = @listed_rules().filter(rule => rule.span.has(@day))
  for size in [6, 4, 2] {
    if today.first_where(rule => rule.code.digits == digits.first_bytes(size)) is some(found) {
      return found
    }
  }

  none
}

fn World.grants(self, relief: Relief, item: Item, digits: Str) -> Bool {
  held = item.papers.filter(paper => paper.span.has(@day)).map(paper => paper.kind)
  relief.span.has(@day)
    and (relief.codes.is_empty() or relief.codes.any(code => digits.starts_with(code.digits)))
    and not (relief.is_gulf_only and item.origin == :china)
    and relief.kinds.all(kind => held.has(kind))
    and relief.ceiling != :passed
}

fn World.imposes(self, extra: Extra, item: Item, digits: Str) -> Bool {
  extra.span.has(@day)
    and extra.origins.has(item.origin)
    and extra.codes().any(code => digits.starts_with(code.digits))
}

// The pair 99 stands for unlisted goods.
const full_codes: List<Text> = [
  "010000", "010099", "010100", "010101", "010102", "010199", "010299", "019999",
]

fn World.lists(self, digits: Str) -> Bool {
  @listed_rules().any(rule => rule.span.has(@day) and rule.code.digits == digits)
    or @extras.any(
      extra => extra.span.has(@day) and extra.codes().any(code => code.digits == digits)
    )
    or (@listed_reliefs() + @listed_offers().map(offer => offer.conditions)).any(
      relief => relief.span.has(@day) and relief.codes.any(code => code.digits == digits)
    )
}

// What's left of a code when its padding has been taken off.
fn World.meant_by(self, digits: Str) -> Listed {
  if digits.size > 2 and digits.ends_with("00") and not @lists(digits) {
    return @meant_by(digits[..digits.size - 2])
  }

  Listed.all.first_where(code => code.digits == digits) else panic("that's not one of the codes")
}

// Asks about those of the longer codes that are to blame.
fn too_short(item: Item, line: Int, is_to_blame: fn(Listed) -> Bool) -> Complaint {
  blamed = Listed.all.filter(code => {
    code != item.code and code.digits.starts_with(item.code.digits) and is_to_blame(code)
  })

  longer_codes = array(blamed.map(code => quote(code.digits)).sorted())
  complaint("code_too_short", line, [("longer_codes", longer_codes), ("more", "0")])
}

fn World.certain_rule(self, item: Item, line: Int) -> Rule {
  own = @rule_for(item.code.digits)
  for full in full_codes {
    if full.starts_with(item.code.digits) and @rule_for(full)?.terms != own?.terms {
      fail too_short(item, line, code => {
        @rule_for(code.digits) is some(rule) and rule.code == code and rule.terms != own?.terms
      })
    }
  }

  own else fail complaint("no_entry", line)
}

// Returns the place of the first relief that covers all of the goods.
fn World.certain_relief(self, item: Item, line: Int) -> Int? {
  reliefs = @listed_reliefs()
  goods = full_codes.filter(full => full.starts_with(item.code.digits))
  for place, relief in reliefs {
    if goods.all(full => @grants(relief, item, full)) { return place }
  }

  partial = reliefs.filter(relief => goods.any(full => @grants(relief, item, full)))
  if partial.is_empty() { return none }
  fail too_short(item, line, code => partial.any(relief => relief.codes.has(code)))
}

// Fails if a surcharge, or a preference that could be used, holds for just some of the goods.
fn World.check_origin_is_certain(self, item: Item, line: Int, is_exempt: Bool) {
  goods = full_codes.filter(full => full.starts_with(item.code.digits))
  var partial = List<Listed>()
  for extra in @extras {
    if 0 < goods.count(full => @imposes(extra, item, full)) < goods.size {
      partial += extra.codes()
    }
  }

  for offer in @listed_offers() {
    if not is_exempt
        and 0 < goods.count(full => @grants(offer.conditions, item, full)) < goods.size {
      partial += offer.conditions.codes
    }
  }

  if not partial.is_empty() { fail too_short(item, line, code => partial.has(code)) }
}

fn owed(levy: Levy, item: Item, line: Int, customs_fils: Int) -> Int {
  match levy {
    :low => (customs_fils + 10) / 20
    :high => (customs_fils + 1) / 2
    :by_weight => (item.grams + 5) / 10
    :by_stick => if item.pack is some(pack) and pack.unit == :stick {
      (pack.count * 25 + 1) / 2
    } else {
      fail complaint("needs_quantity", line, [("unit", quote("stick"))])
    }
    :flat => 2500
    :ruinous => if item.grams <= 1_000_000 {
      item.grams * 10_000_000
    } else {
      fail complaint("too_large", line)
    }
  }
}

// One way to charge a line that isn't exempt.
data Way { duty: Int, basis: Text, preference: Text? }

// The ordinary way comes first, and then one for each preference that's met.
fn World.ways(self, rule: Rule, item: Item, line: Int, customs_fils: Int) -> List<Way> {
  by_rate = owed(rule.terms.rate, item, line, customs_fils)
  least = if rule.terms.minimum is some(levy) { owed(levy, item, line, customs_fils) } else { 0 }
  var ways: List<Way> = [
    Way {
      duty: max(by_rate, least),
      basis: if least > by_rate { "minimum" } else { "rate" },
      preference: none,
    },
  ]
  for place, offer in @listed_offers() {
    if not @grants(offer.conditions, item, item.code.digits) { continue }
    offered = owed(offer.rate, item, line, customs_fils)
    ways.push(Way {
      duty: max(offered, least),
      basis: if least > offered { "minimum" } else { "preference" },
      preference: object([("name", quote("offer-{place}")), ("rate", offer.rate.json)]),
    })
  }

  ways
}

data Charged { duty: Int, json: Text }

fn World.charged(self, sent: Item, line: Int, figures: Figures) -> Charged {
  item = Item { ..sent, code: @meant_by(sent.digits()), added_zeros: 0 }
  rule = @certain_rule(item, line)
  relief = @certain_relief(item, line)
  @check_origin_is_certain(item, line, relief is not none)
  var way = Way { duty: 0, basis: "exemption", preference: none }
  if relief is none {
    way = @ways(rule, item, line, figures.total()).sorted_by(one => one.duty)[0]
  }

  var duty = way.duty, paid = List<Text>()
  for place, extra in @extras {
    if not @imposes(extra, item, item.code.digits) { continue }
    amount = owed(extra.rate, item, line, figures.total())
    duty += amount
    name = quote("extra-{place}")
    paid.push(object([("name", name), ("rate", extra.rate.json), ("amount", decimal(amount, 2))]))
  }

  if duty > 100 * 100_000_000_000 { fail complaint("too_large", line) }
  written = object([
    ("code", quote(sent.digits())),
    ("duty", decimal(duty, 2)),
    ("basis", quote(way.basis)),
    ("exemption", relief.map(place => quote("relief-{place}"))),
    ("preference", way.preference),
    ("surcharges", if paid.is_empty() { none } else { array(paid) }),
    ("customs_value", figures.json()),
    ("entry", rule.json()),
  ])
  Charged { duty, json: written }
}

fn World.quote_json(self) -> Text {
  values = @values() catch only { fail Refusal { complaints: [only] } }
  var lines = List<Charged>(), complaints = List<Complaint>()
  for i, item in @items {
    lines.push(@charged(item, i + 1, values.lines[i])) catch problem { complaints.push(problem) }
  }

  if not complaints.is_empty() { fail Refusal { complaints } }
  object([
    ("status", quote("quoted")),
    ("duty", decimal(lines.sum(line => line.duty), 2)),
    ("customs_value", values.whole.json()),
    ("lines", array(lines.map(line => line.json))),
  ])
}

fn Refusal.json(self) -> Text {
  object([
    ("status", quote("not_quoted")),
    ("problems", array(@complaints.map(problem => problem.json))),
  ])
}

// The codes with zeros that reliefs, offers and extras list, and that no rule has on any day.
fn World.padded_codes(self) -> List<Listed> {
  reliefs = @listed_reliefs() + @listed_offers().map(offer => offer.conditions)
  listed = reliefs.flat_map(relief => relief.codes) + @extras.flat_map(extra => extra.codes())
  Listed.all.filter(code => {
    code.digits.ends_with("00")
      and listed.has(code)
      and @listed_rules().all(rule => rule.code != code)
  })
}

test "a tariff is refused until each code that it lists with zeros has an entry" (world: World) {
  padded = world.padded_codes()
  expect verdict(world.tariff_json(0, lapsed: padded)) == "ok"
  for missing in padded {
    told = verdict(world.tariff_json(0, lapsed: padded.filter(code => code != missing)))
    expect told.contains("lists {missing.digits}, which no entry has")
  }
}

fn World.servers_reply(self) -> Text {
  consignment_fils = @values().whole.total() catch _ { 0 }  // Then no ceiling is looked at.
  desk = tariff.parse(@tariff_json(consignment_fils, lapsed: @padded_codes()))
  padding = " ".repeat((200 + 40 * @extras.size) * @items.size)
  protocol.reply_to(desk, @request_json() + padding) else panic("no reply")
}

// After a refusal, it takes out the lines that were named and asks again, so most worlds are
// quoted.
fn expect_agreement(world: World) {
  reply = world.servers_reply()
  quoted = world.quote_json() catch refusal {
    expect reply == refusal.json() + "\n"
    var items = List<Item>()
    for i, item in world.items {
      if refusal.complaints.all(problem => problem.line != i + 1) { items.push(item) }
    }

    if 0 < items.size < world.items.size { expect_agreement(World { ..world, items }) }
    return
  }

  too_long = Refusal { complaints: [complaint("too_long", none)] }
  expect reply == (if quoted.size < 65_507 { quoted } else { too_long.json() }) + "\n"
}

// Each list refuses some lines, so a world is also tried without it. The same goes for its marks,
// and for freight that they leave no line for.
fn expect_agreement_in_parts(world: World) {
  expect_agreement(world)
  expect_agreement(World { ..world, offers: [], extras: [] })
  expect_agreement(World { ..world, reliefs: [], extras: [] })
  if world.items.all(item => item.is_delivered == true) {
    expect_agreement(World { ..world, freight: Cash { ..world.freight, units: 0 } })
  }

  if world.items.any(item => item.is_delivered == true) {
    items = world.items.map(item => Item { ..item, is_delivered: none })
    expect_agreement_in_parts(World { ..world, items })
  }
}

test "the server agrees with a plain model" (world: World) { expect_agreement_in_parts(world) }

// Generated lists are short, so this repeats their items. That also makes ties for the spare fils.
test "the server agrees with the model on a hundred lines" (world: World) {
  items = List.filled_by(100, i => world.items[i % world.items.size])
  expect_agreement_in_parts(World { ..world, items })
}
