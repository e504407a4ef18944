// Compares the server's whole replies with a plain model of README.md and NOTES.md. The model calls
// none of the program's rules. It judges a short code by trying every way to complete it.
import json { quote }
import ./helpers/json_text { array, decimal, object }
import ./protocol
import ./helpers/tariffs { verdict }
import ./tariff
import ./worlds { Charge, Code, Conditions, Entry, Line, Money, Surcharge, World }

// A problem as the reply should have it.
data Problem { line: Int?, json: Text }
data Refusal { problems: List<Problem> }

fn problem(name: Str, line: Int?, details: [(Str, Text?)] = []) -> Problem {
  var members: List<(Str, Text?)> = [
    ("problem", quote(name)),
    ("line", line.map(number => "{number}")),
  ]
  members.extend(details)
  Problem { line, json: object(members) }
}

fn World.fils(self, money: Money) -> Int? {
  rate = try money.currency.rates.get(@day - 1)
  divisor = 10.pow(money.currency.places + 1)
  (money.units * rate + divisor / 2) / divisor
}

fn World.converted(self, money: Money, line: Int?) -> Int {
  fils = @fils(money)
    else fail problem("no_exchange_rate", line, [("currency", quote(money.currency.code))])
  if fils == 0 and line is not none { fail problem("no_value", line) }
  fils
}

// A line gets a spare fils unless all of them go to lines that have a better right to one.
fn share(cost: Int, parts: [Int], at: Int) -> Int {
  whole = parts.sum()
  spare = cost - parts.sum(part => cost * part / whole)
  lost = parts.map(part => cost * part % whole)
  ahead = lost.count(other => other > lost[at]) + lost[..at].count(other => other == lost[at])
  cost * parts[at] / whole + Int(ahead < spare)
}

data Figures { goods: Int, freight: Int, insurance: Int }

fn Figures.total(self) -> Int { @goods + @freight + @insurance }

fn Figures.json(self) -> Text {
  object([
    ("goods", decimal(@goods, 2)),
    ("freight", decimal(@freight, 2)),
    ("insurance", decimal(@insurance, 2)),
    ("total", decimal(@total(), 2)),
  ])
}

data Values { whole: Figures, lines: List<Figures> }

fn World.values(self) -> Values {
  var goods = List<Int>()
  for i, line in @lines { goods.push(@converted(line.value, i + 1)) }
  freight = @converted(@freight, none)
  insurance = if @insurance is some(bill) { @converted(bill, none) } else { 0 }
  parts = if @is_freight_by_value { copy goods } else { @lines.map(line => Int(line.grams)) }
  var lines = List.filled_by(goods.size, i => Figures {
    goods: goods[i],
    freight: 0,
    insurance: share(insurance, goods, i),
  })

  var payers = List<Int>()
  for i, line in @lines {
    if line.freight_included != true { payers.push(i) }
  }

  if payers.is_empty() and freight > 0 { fail problem("no_line_for_freight", none) }
  for index, payer in payers {
    lines[payer].freight = share(freight, payers.map(i => parts[i]), index)
  }

  Values { whole: Figures { goods: goods.sum(), freight, insurance }, lines }
}

fn World.entry_for(self, digits: Str) -> Entry? {
  today = @listed_entries().filter(entry => entry.period.has(@day))
  for size in [6, 4, 2] {
    if today.first_where(entry => entry.code.digits == digits.first_bytes(size)) is some(found) {
      return found
    }
  }

  none
}

fn World.grants(self, conditions: Conditions, line: Line, digits: Str) -> Bool {
  held = line.documents.filter(document => document.period.has(@day)).map(document => document.kind)
  conditions.period.has(@day)
    and (conditions.codes.is_empty()
      or conditions.codes.any(code => digits.starts_with(code.digits)))
    and not (conditions.is_gulf_only and line.origin == :china)
    and conditions.kinds.all(kind => held.has(kind))
    and conditions.ceiling != :passed
}

fn World.imposes(self, surcharge: Surcharge, line: Line, digits: Str) -> Bool {
  surcharge.period.has(@day)
    and surcharge.origins.has(line.origin)
    and surcharge.codes().any(code => digits.starts_with(code.digits))
}

// The pair 99 stands for unlisted goods.
const full_codes: List<Text> = [
  "010000", "010099", "010100", "010101", "010102", "010199", "010299", "019999",
]

fn World.lists(self, digits: Str) -> Bool {
  @listed_entries().any(entry => entry.period.has(@day) and entry.code.digits == digits)
    or @surcharges.any(
      surcharge => surcharge.period.has(@day)
        and surcharge.codes().any(code => code.digits == digits)
    )
    or (@listed_exemptions() + @listed_preferences().map(preference => preference.conditions)).any(
      conditions => conditions.period.has(@day)
        and conditions.codes.any(code => code.digits == digits)
    )
}

// What's left of a code when its padding has been taken off.
fn World.meant_by(self, digits: Str) -> Code {
  if digits.size > 2 and digits.ends_with("00") and not @lists(digits) {
    return @meant_by(digits[..digits.size - 2])
  }

  Code.all.first_where(code => code.digits == digits) else panic("that's not one of the codes")
}

// Asks about those of the longer codes that are to blame.
fn too_short(line: Line, number: Int, is_to_blame: fn(Code) -> Bool) -> Problem {
  blamed = Code.all.filter(code => {
    code != line.code and code.digits.starts_with(line.code.digits) and is_to_blame(code)
  })

  longer_codes = array(blamed.map(code => quote(code.digits)).sorted())
  problem("code_too_short", number, [("longer_codes", longer_codes), ("more", "0")])
}

fn World.certain_entry(self, line: Line, number: Int) -> Entry {
  own = @entry_for(line.code.digits)
  for full in full_codes {
    if full.starts_with(line.code.digits) and @entry_for(full)?.charges != own?.charges {
      fail too_short(line, number, code => {
        @entry_for(code.digits) is some(entry)
          and entry.code == code
          and entry.charges != own?.charges
      })
    }
  }

  own else fail problem("no_entry", number)
}

// Returns the index of the first exemption that covers all of the goods.
fn World.certain_exemption(self, line: Line, number: Int) -> Int? {
  exemptions = @listed_exemptions()
  goods = full_codes.filter(full => full.starts_with(line.code.digits))
  for index, exemption in exemptions {
    if goods.all(full => @grants(exemption, line, full)) { return index }
  }

  partial = exemptions.filter(exemption => goods.any(full => @grants(exemption, line, full)))
  if partial.is_empty() { return none }
  fail too_short(line, number, code => partial.any(exemption => exemption.codes.has(code)))
}

// Fails if a surcharge, or a preference that could be used, holds for just some of the goods.
fn World.check_origin_is_certain(self, line: Line, number: Int, is_exempt: Bool) {
  goods = full_codes.filter(full => full.starts_with(line.code.digits))
  var partial = List<Code>()
  for surcharge in @surcharges {
    if 0 < goods.count(full => @imposes(surcharge, line, full)) < goods.size {
      partial += surcharge.codes()
    }
  }

  for preference in @listed_preferences() {
    if not is_exempt
        and 0 < goods.count(full => @grants(preference.conditions, line, full)) < goods.size {
      partial += preference.conditions.codes
    }
  }

  if not partial.is_empty() { fail too_short(line, number, code => partial.has(code)) }
}

fn owed(charge: Charge, line: Line, number: Int, customs_fils: Int) -> Int {
  match charge {
    :low => (customs_fils + 10) / 20
    :high => (customs_fils + 1) / 2
    :by_weight => (line.grams + 5) / 10
    :by_stick => if line.quantity is some(quantity) and quantity.unit == :stick {
      (quantity.count * 25 + 1) / 2
    } else {
      fail problem("needs_quantity", number, [("unit", quote("stick"))])
    }
    :flat => 2500
    :ruinous => if line.grams <= 1_000_000 {
      line.grams * 10_000_000
    } else {
      fail problem("too_large", number)
    }
  }
}

// One way to charge a line that isn't exempt.
data Way { duty: Int, basis: Text, preference: Text? }

// The ordinary way comes first, and then one for each preference that's met.
fn World.ways(self, entry: Entry, line: Line, number: Int, customs_fils: Int) -> List<Way> {
  by_rate = owed(entry.charges.rate, line, number, customs_fils)
  least = if entry.charges.minimum is some(charge) {
    owed(charge, line, number, customs_fils)
  } else {
    0
  }

  var ways: List<Way> = [
    Way {
      duty: max(by_rate, least),
      basis: if least > by_rate { "minimum" } else { "rate" },
      preference: none,
    },
  ]
  for index, preference in @listed_preferences() {
    if not @grants(preference.conditions, line, line.code.digits) { continue }
    offered = owed(preference.rate, line, number, customs_fils)
    ways.push(Way {
      duty: max(offered, least),
      basis: if least > offered { "minimum" } else { "preference" },
      preference: object([("name", quote("preference-{index}")), ("rate", preference.rate.json)]),
    })
  }

  ways
}

data Charged { duty: Int, json: Text }

fn World.charged(self, sent: Line, number: Int, figures: Figures) -> Charged {
  line = Line { ..sent, code: @meant_by(sent.digits()), added_zeros: 0 }
  entry = @certain_entry(line, number)
  exemption = @certain_exemption(line, number)
  @check_origin_is_certain(line, number, exemption is not none)
  var way = Way { duty: 0, basis: "exemption", preference: none }
  if exemption is none {
    way = @ways(entry, line, number, figures.total()).sorted_by(one => one.duty)[0]
  }

  var duty = way.duty, paid = List<Text>()
  for index, surcharge in @surcharges {
    if not @imposes(surcharge, line, line.code.digits) { continue }
    amount = owed(surcharge.rate, line, number, figures.total())
    duty += amount
    name = quote("surcharge-{index}")
    paid.push(object([
      ("name", name),
      ("rate", surcharge.rate.json),
      ("amount", decimal(amount, 2)),
    ]))
  }

  if duty > 100 * 100_000_000_000 { fail problem("too_large", number) }
  written = object([
    ("code", quote(sent.digits())),
    ("duty", decimal(duty, 2)),
    ("basis", quote(way.basis)),
    ("exemption", exemption.map(index => quote("exemption-{index}"))),
    ("preference", way.preference),
    ("surcharges", if paid.is_empty() { none } else { array(paid) }),
    ("customs_value", figures.json()),
    ("entry", entry.json()),
  ])
  Charged { duty, json: written }
}

fn World.quote_json(self) -> Text {
  values = @values() catch only { fail Refusal { problems: [only] } }
  var charged = List<Charged>(), problems = List<Problem>()
  for i, line in @lines {
    charged.push(@charged(line, i + 1, values.lines[i])) catch found { problems.push(found) }
  }

  if not problems.is_empty() { fail Refusal { problems } }
  object([
    ("status", quote("quoted")),
    ("duty", decimal(charged.sum(line => line.duty), 2)),
    ("customs_value", values.whole.json()),
    ("lines", array(charged.map(line => line.json))),
  ])
}

fn Refusal.json(self) -> Text {
  object([("status", quote("not_quoted")), ("problems", array(@problems.map(one => one.json)))])
}

// The codes with zeros that exemptions, preferences and surcharges list, and that no entry has on
// any day.
fn World.padded_codes(self) -> List<Code> {
  granted = @listed_exemptions() + @listed_preferences().map(preference => preference.conditions)
  listed = granted.flat_map(conditions => conditions.codes)
    + @surcharges.flat_map(surcharge => surcharge.codes())
  Code.all.filter(code => {
    code.digits.ends_with("00")
      and listed.has(code)
      and @listed_entries().all(entry => entry.code != code)
  })
}

test "a tariff is refused until each code that it lists with zeros has an entry" (world: World) {
  padded = world.padded_codes()
  expect verdict(world.tariff_json(0, lapsed: padded)) == "ok"
  for missing in padded {
    told = verdict(world.tariff_json(0, lapsed: padded.filter(code => code != missing)))
    expect told.contains("lists {missing.digits}, which no entry has")
  }
}

fn World.servers_reply(self) -> Text {
  consignment_fils = @values().whole.total() catch _ { 0 }  // Then no ceiling is looked at.
  desk = tariff.parse(@tariff_json(consignment_fils, lapsed: @padded_codes()))
  padding = " ".repeat((200 + 40 * @surcharges.size) * @lines.size)
  protocol.reply_to(desk, @request_json() + padding) else panic("no reply")
}

// After a refusal, it takes out the lines that were named and asks again, so most worlds are
// quoted.
fn expect_agreement(world: World) {
  reply = world.servers_reply()
  quoted = world.quote_json() catch refusal {
    expect reply == refusal.json() + "\n"
    var lines = List<Line>()
    for i, line in world.lines {
      if refusal.problems.all(one => one.line != i + 1) { lines.push(line) }
    }

    if 0 < lines.size < world.lines.size { expect_agreement(World { ..world, lines }) }
    return
  }

  too_long = Refusal { problems: [problem("too_long", none)] }
  expect reply == (if quoted.size < 65_507 { quoted } else { too_long.json() }) + "\n"
}

// Each list refuses some lines, so a world is also tried without it. The same goes for its marks,
// and for freight that they leave no line for.
fn expect_agreement_in_parts(world: World) {
  expect_agreement(world)
  expect_agreement(World { ..world, preferences: [], surcharges: [] })
  expect_agreement(World { ..world, exemptions: [], surcharges: [] })
  if world.lines.all(line => line.freight_included == true) {
    expect_agreement(World { ..world, freight: Money { ..world.freight, units: 0 } })
  }

  if world.lines.any(line => line.freight_included == true) {
    lines = world.lines.map(line => Line { ..line, freight_included: none })
    expect_agreement_in_parts(World { ..world, lines })
  }
}

test "the server agrees with a plain model" (world: World) { expect_agreement_in_parts(world) }

// Generated lists are short, so this repeats a world's lines. That also makes ties for the spare
// fils.
test "the server agrees with the model on a hundred lines" (world: World) {
  lines = List.filled_by(100, i => world.lines[i % world.lines.size])
  expect_agreement_in_parts(World { ..world, lines })
}
