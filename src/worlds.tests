// Small made-up tariffs and requests for model.tests, and their JSON. Each thing has few values, so
// that generated ones often meet. A type that's named like one of the program's stands for it, but
// shares no code with it.
import json { quote }
import ./helpers/few_values { Day, Origin, Period, date }
import ./helpers/json_text { array, decimal, names_if_any, object }

pub type Small = Int where 1 <= it <= 5_000_000

pub table Code     | digits: Str {
  chapter          | "01"
  heading          | "0101"
  other_heading    | "0102"
  subheading       | "010101"
  other_subheading | "010102"
  zero_heading     | "0100"
  zero_subheading  | "010100"
  all_zeros        | "010000"
}

pub table Charge | json: Str {
  low            | `{"percent":5.0000}`
  high           | `{"percent":50.0000}`
  by_weight      | `{"per_kg":1.0000}`
  by_stick       | `{"per_unit":{"unit":"stick","dirhams":0.1250}}`
  flat           | `{"per_line":25.00}`
  ruinous        | `{"per_kg":100000000.0000}`
}

pub table Charges | rate: Charge | minimum: Charge? {
  low             | :low         | none
  high            | :high        | none
  low_or_weight   | :low         | :by_weight
  high_or_sticks  | :high        | :by_stick
  weight_or_flat  | :by_weight   | :flat
  sticks_or_low   | :by_stick    | :low
  tied            | :flat        | :flat
  ruinous         | :ruinous     | none
}

// What one unit buys on each day, in thousandths of a dirham. The dinar has no rate on the last.
pub table Currency | code: Str | places: Int | rates: [Int] {
  dirham           | "AED"     | 2           | [1000, 1000, 1000]
  yen              | "JPY"     | 0           | [25, 24, 4]
  euro             | "EUR"     | 2           | [4100, 3995, 4250]
  dinar            | "KWD"     | 3           | [11_950, 12_005]
}

pub type Units = Int where 0 <= it <= 500_000  // of a currency's smallest coin
pub data Money { units: Units, currency: Currency }

pub type Kind = permit | certificate
pub data Document { kind: Kind, period: Period }
pub type Unit = stick | carton
pub data Quantity { count: Small, unit: Unit }

pub type Pairs = Int where 0 <= it <= 3

pub data Line {
  code: Code,
  added_zeros: Pairs,
  value: Money,
  grams: Small,
  origin: Origin,
  quantity: Quantity?,
  documents: List<Document>,
  freight_included: Bool?,
}

pub fn Line.digits(self) -> Text { @code.digits + "00".repeat(@added_zeros) }

pub data Entry { code: Code, period: Period, charges: Charges }

// A ceiling is set near the consignment's value, since that's where a slip would show.
pub table Ceiling | fils_to_spare: Int {
  reached         | 0
  passed          | -1
  ample           | 100_000
}

// An exemption's or a preference's. An empty list is a condition that's left out.
pub data Conditions {
  period: Period,
  codes: List<Code>,
  is_gulf_only: Bool,
  kinds: List<Kind>,
  ceiling: Ceiling?,
}

fn Conditions.has_conditions(self) -> Bool {
  @codes.size > 0 or @is_gulf_only or @kinds.size > 0 or @ceiling is not none
}

pub data Preference { conditions: Conditions, rate: Charge }

// It's named by its index in the list.
pub data Surcharge {
  period: Period,
  code: Code,
  more_codes: List<Code>,
  origins: [Origin; 2],
  rate: Charge,
}

pub fn Surcharge.codes(self) -> List<Code> { @more_codes + [@code] }

pub type Lines = List<Line> where 1 <= it.size <= 100

// The chapter's charges, if it has any, hold on every day.
pub data World {
  chapter: Charges?,
  entries: List<Entry>,
  exemptions: List<Conditions>,
  preferences: List<Preference>,
  surcharges: List<Surcharge>,
  day: Day,
  freight: Money,
  is_freight_by_value: Bool,
  insurance: Money?,
  lines: Lines,
}

// A tariff gives a code just one entry on a day.
pub fn World.listed_entries(self) -> List<Entry> {
  var entries = List<Entry>()
  if @chapter is some(charges) {
    entries.push(Entry { code: :chapter, period: :always, charges })
  }

  days: List<Day> = [1, 2, 3]
  for entry in @entries {
    is_taken = entries.any(kept => {
      kept.code == entry.code and days.any(day => kept.period.has(day) and entry.period.has(day))
    })

    if not is_taken { entries.push(entry) }
  }

  entries
}

// Each is named by its index in this list.
pub fn World.listed_exemptions(self) -> List<Conditions> {
  @exemptions.filter(exemption => exemption.has_conditions())
}

pub fn World.listed_preferences(self) -> List<Preference> {
  @preferences.filter(preference => preference.conditions.has_conditions())
}

pub fn Entry.json(self) -> Text {
  object([
    ("code", quote(@code.digits)),
    ("from", date(@period.first else 1)),
    ("through", @period.last.map(date)),
    ("rate", @charges.rate.json),
    ("minimum", @charges.minimum?.json),
  ])
}

fn Conditions.json(self, name: Str, consignment_fils: Int, rate: Charge? = none) -> Text {
  object([
    ("name", quote(name)),
    ("rate", rate?.json),
    ("from", date(@period.first else 1)),
    ("through", @period.last.map(date)),
    ("codes", names_if_any(@codes.map(code => code.digits))),
    ("origins", if @is_gulf_only { `["BH","OM"]` } else { none }),
    ("documents", names_if_any(@kinds.map(kind => kind.name))),
    (
      "max_consignment_value",
      @ceiling.map(ceiling => decimal(max(consignment_fils + ceiling.fils_to_spare, 0), 2)),
    ),
  ])
}

fn Surcharge.json(self, index: Int) -> Text {
  object([
    ("name", quote("surcharge-{index}")),
    ("from", date(@period.first else 1)),
    ("through", @period.last.map(date)),
    ("codes", names_if_any(@codes().map(code => code.digits))),
    ("origins", names_if_any(@origins.map(origin => origin.code))),
    ("rate", @rate.json),
  ])
}

fn Currency.rates_json(self) -> List<Text> {
  List.filled_by(@rates.size, i => object([
    ("currency", quote(@code)),
    ("dirhams", decimal(@rates[i], 3)),
    ("from", date(i + 1)),
    ("through", date(i + 1)),
  ]))
}

fn lapsed_entry_json(code: Code) -> Text {
  object([
    ("code", quote(code.digits)),
    ("from", quote("2026-01-01")),
    ("through", quote("2026-12-31")),
    ("rate", Charge.flat.json),
  ])
}

// Each of the `lapsed` codes gets an entry that ended before the first day.
pub fn World.tariff_json(self, consignment_fils: Int, lapsed: [Code]) -> Text {
  foreign = Currency.all.filter(currency => currency != :dirham)
  var exemptions = List<Text>(), preferences = List<Text>()
  for index, exemption in @listed_exemptions() {
    exemptions.push(exemption.json("exemption-{index}", consignment_fils))
  }

  for index, preference in @listed_preferences() {
    preferences.push(
      preference.conditions.json("preference-{index}", consignment_fils, preference.rate)
    )
  }

  object([
    (
      "entries",
      array(@listed_entries().map(entry => entry.json()) + lapsed.map(lapsed_entry_json)),
    ),
    ("exchange_rates", array(foreign.flat_map(currency => currency.rates_json()))),
    ("exemptions", array(exemptions)),
    ("preferences", array(preferences)),
    ("surcharges", array(List.filled_by(@surcharges.size, i => @surcharges[i].json(i)))),
  ])
}

fn Money.json(self) -> Text {
  object([("amount", decimal(@units, @currency.places)), ("currency", quote(@currency.code))])
}

fn Document.json(self) -> Text {
  object([
    ("kind", quote(@kind.name)),
    ("from", @period.first.map(date)),
    ("through", @period.last.map(date)),
  ])
}

fn Quantity.json(self) -> Text { object([("count", "{@count}"), ("unit", quote(@unit.name))]) }

fn Line.json(self) -> Text {
  object([
    ("code", quote(@digits())),
    ("value", @value.json()),
    ("kg", decimal(@grams, 3)),
    ("origin", quote(@origin.code)),
    ("quantity", @quantity?.json()),
    ("documents", array(@documents.map(document => document.json()))),
    ("freight_included", @freight_included.map(mark => "{mark}")),
  ])
}

pub fn World.request_json(self) -> Text {
  object([
    ("date", date(@day)),
    ("freight", @freight.json()),
    ("freight_by", if @is_freight_by_value { quote("value") } else { none }),
    ("insurance", @insurance?.json()),
    ("lines", array(@lines.map(line => line.json()))),
  ])
}
