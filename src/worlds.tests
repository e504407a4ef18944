// Small made-up tariffs and requests for model.tests, and their JSON. Each thing has few values, so
// that generated ones often meet.
import json { quote }
import ./helpers/json_text { array, decimal, names_if_any, object }

pub type Day = Int where 1 <= it <= 3
pub type Small = Int where 1 <= it <= 5_000_000

// The days on which something holds. Those that are none are left out of its JSON.
pub table Span | first: Day? | last: Day? {
  always       | none        | none
  all_three    | 1           | 3
  from_second  | 2           | none
  until_second | none        | 2
  only_first   | 1           | 1
  only_second  | 2           | 2
  only_third   | 3           | 3
}

pub fn Span.has(self, day: Day) -> Bool { (@first else 1) <= day <= (@last else 3) }

pub table Listed   | digits: Str {
  chapter          | "01"
  heading          | "0101"
  other_heading    | "0102"
  subheading       | "010101"
  other_subheading | "010102"
  zero_heading     | "0100"
  zero_subheading  | "010100"
  all_zeros        | "010000"
}

pub table Levy | json: Str {
  low          | `{"percent":5.0000}`
  high         | `{"percent":50.0000}`
  by_weight    | `{"per_kg":1.0000}`
  by_stick     | `{"per_unit":{"unit":"stick","dirhams":0.1250}}`
  flat         | `{"per_line":25.00}`
  ruinous      | `{"per_kg":100000000.0000}`
}

pub table Terms  | rate: Levy | minimum: Levy? {
  low            | :low       | none
  high           | :high      | none
  low_or_weight  | :low       | :by_weight
  high_or_sticks | :high      | :by_stick
  weight_or_flat | :by_weight | :flat
  sticks_or_low  | :by_stick  | :low
  tied           | :flat      | :flat
  ruinous        | :ruinous   | none
}

// What one unit buys on each day, in thousandths of a dirham. The dinar has no rate on the last.
pub table Coin | code: Str | places: Int | rates: [Int] {
  dirham       | "AED"     | 2           | [1000, 1000, 1000]
  yen          | "JPY"     | 0           | [25, 24, 4]
  euro         | "EUR"     | 2           | [4100, 3995, 4250]
  dinar        | "KWD"     | 3           | [11_950, 12_005]
}

pub type Units = Int where 0 <= it <= 500_000  // of a currency's smallest coin
pub data Cash { units: Units, coin: Coin }

pub table Origin | code: Str {
  oman           | "OM"
  bahrain        | "BH"
  china          | "CN"
}

pub type Kind = permit | certificate
pub data Paper { kind: Kind, span: Span }
pub type Unit = stick | carton
pub data Pack { count: Small, unit: Unit }

pub type Pairs = Int where 0 <= it <= 3

pub data Item {
  code: Listed,
  added_zeros: Pairs,
  value: Cash,
  grams: Small,
  origin: Origin,
  pack: Pack?,
  papers: List<Paper>,
  is_delivered: Bool?,
}

pub fn Item.digits(self) -> Text { @code.digits + "00".repeat(@added_zeros) }

pub data Rule { code: Listed, span: Span, terms: Terms }

// A ceiling is set near the consignment's value, since that's where a slip would show.
pub table Ceiling | fils_to_spare: Int {
  reached         | 0
  passed          | -1
  ample           | 100_000
}

// An empty list is a condition that's left out.
pub data Relief {
  span: Span,
  codes: List<Listed>,
  is_gulf_only: Bool,
  kinds: List<Kind>,
  ceiling: Ceiling?,
}

fn Relief.has_conditions(self) -> Bool {
  @codes.size > 0 or @is_gulf_only or @kinds.size > 0 or @ceiling is not none
}

// A preference.
pub data Offer { conditions: Relief, rate: Levy }

// A surcharge, which is named by its place in the list.
pub data Extra {
  span: Span,
  code: Listed,
  more_codes: List<Listed>,
  origins: [Origin; 2],
  rate: Levy,
}

pub fn Extra.codes(self) -> List<Listed> { @more_codes + [@code] }

pub type Items = List<Item> where 1 <= it.size <= 100

// The chapter's terms, if it has any, hold on every day.
pub data World {
  chapter: Terms?,
  rules: List<Rule>,
  reliefs: List<Relief>,
  offers: List<Offer>,
  extras: List<Extra>,
  day: Day,
  freight: Cash,
  is_freight_by_value: Bool,
  insurance: Cash?,
  items: Items,
}

// A tariff gives a code just one entry on a day.
pub fn World.listed_rules(self) -> List<Rule> {
  var rules = List<Rule>()
  if @chapter is some(terms) { rules.push(Rule { code: :chapter, span: :always, terms }) }
  days: List<Day> = [1, 2, 3]
  for rule in @rules {
    is_taken = rules.any(kept => {
      kept.code == rule.code and days.any(day => kept.span.has(day) and rule.span.has(day))
    })

    if not is_taken { rules.push(rule) }
  }

  rules
}

// Each is named by its place in this list.
pub fn World.listed_reliefs(self) -> List<Relief> {
  @reliefs.filter(relief => relief.has_conditions())
}

pub fn World.listed_offers(self) -> List<Offer> {
  @offers.filter(offer => offer.conditions.has_conditions())
}

pub fn date(day: Day) -> Text { quote("2027-01-0{day}") }

pub fn Rule.json(self) -> Text {
  object([
    ("code", quote(@code.digits)),
    ("from", date(@span.first else 1)),
    ("through", @span.last.map(date)),
    ("rate", @terms.rate.json),
    ("minimum", @terms.minimum?.json),
  ])
}

fn Relief.json(self, name: Str, consignment_fils: Int, rate: Levy? = none) -> Text {
  object([
    ("name", quote(name)),
    ("rate", rate?.json),
    ("from", date(@span.first else 1)),
    ("through", @span.last.map(date)),
    ("codes", names_if_any(@codes.map(code => code.digits))),
    ("origins", if @is_gulf_only { `["BH","OM"]` } else { none }),
    ("documents", names_if_any(@kinds.map(kind => kind.name))),
    (
      "max_consignment_value",
      @ceiling.map(ceiling => decimal(max(consignment_fils + ceiling.fils_to_spare, 0), 2)),
    ),
  ])
}

fn Extra.json(self, place: Int) -> Text {
  object([
    ("name", quote("extra-{place}")),
    ("from", date(@span.first else 1)),
    ("through", @span.last.map(date)),
    ("codes", names_if_any(@codes().map(code => code.digits))),
    ("origins", names_if_any(@origins.map(origin => origin.code))),
    ("rate", @rate.json),
  ])
}

fn Coin.rates_json(self) -> List<Text> {
  List.filled_by(@rates.size, i => object([
    ("currency", quote(@code)),
    ("dirhams", decimal(@rates[i], 3)),
    ("from", date(i + 1)),
    ("through", date(i + 1)),
  ]))
}

fn lapsed_entry_json(code: Listed) -> Text {
  object([
    ("code", quote(code.digits)),
    ("from", quote("2026-01-01")),
    ("through", quote("2026-12-31")),
    ("rate", Levy.flat.json),
  ])
}

// Each of the `lapsed` codes gets an entry that ended before the first day.
pub fn World.tariff_json(self, consignment_fils: Int, lapsed: [Listed]) -> Text {
  foreign = Coin.all.filter(coin => coin != :dirham)
  var exemptions = List<Text>(), preferences = List<Text>()
  for place, relief in @listed_reliefs() {
    exemptions.push(relief.json("relief-{place}", consignment_fils))
  }

  for place, offer in @listed_offers() {
    preferences.push(offer.conditions.json("offer-{place}", consignment_fils, offer.rate))
  }

  object([
    ("entries", array(@listed_rules().map(rule => rule.json()) + lapsed.map(lapsed_entry_json))),
    ("exchange_rates", array(foreign.flat_map(coin => coin.rates_json()))),
    ("exemptions", array(exemptions)),
    ("preferences", array(preferences)),
    ("surcharges", array(List.filled_by(@extras.size, i => @extras[i].json(i)))),
  ])
}

fn Cash.json(self) -> Text {
  object([("amount", decimal(@units, @coin.places)), ("currency", quote(@coin.code))])
}

fn Paper.json(self) -> Text {
  object([
    ("kind", quote(@kind.name)),
    ("from", @span.first.map(date)),
    ("through", @span.last.map(date)),
  ])
}

fn Pack.json(self) -> Text { object([("count", "{@count}"), ("unit", quote(@unit.name))]) }

fn Item.json(self) -> Text {
  object([
    ("code", quote(@digits())),
    ("value", @value.json()),
    ("kg", decimal(@grams, 3)),
    ("origin", quote(@origin.code)),
    ("quantity", @pack?.json()),
    ("documents", array(@papers.map(paper => paper.json()))),
    ("freight_included", @is_delivered.map(mark => "{mark}")),
  ])
}

pub fn World.request_json(self) -> Text {
  object([
    ("date", date(@day)),
    ("freight", @freight.json()),
    ("freight_by", if @is_freight_by_value { quote("value") } else { none }),
    ("insurance", @insurance?.json()),
    ("lines", array(@items.map(item => item.json()))),
  ])
}
