// The file that the desk supplies.
import json { Json }
import ./conditions { Conditions, ItemKind }
import ./entries { Entry }
import ./exchange { ExchangeRate }
import ./exemptions { Exemption }
import ./padded_codes { PaddedCode, lists_no_padding }
import ./period { Term }
import ./preferences { Preference }
import ./renewals
import ./surcharges { Surcharge }

// A tariff as the desk wrote it, before it's checked.
data Draft is Json {
  entries: List<Entry>,
  exchange_rates: List<ExchangeRate> = [],
  exemptions: List<Exemption> = [],
  preferences: List<Preference> = [],
  surcharges: List<Surcharge> = [],
}

pub type Tariff {
  pub readonly entries: List<Entry>,
  pub readonly exchange_rates: List<ExchangeRate>,
  pub readonly exemptions: List<Exemption>,
  pub readonly preferences: List<Preference>,
  pub readonly surcharges: List<Surcharge>,
}
  claim entries.has_one_a_day(@entries)
  claim exchange.has_one_a_day(@exchange_rates)
  claim surcharges.has_one_a_day(@surcharges)
  claim renewals.has_one_a_day(@exemptions)
  claim renewals.has_one_a_day(@preferences.map(preference => preference.conditions()))
  claim every exemption in @exemptions { exemption.are_given() }
  claim every preference in @preferences { preference.conditions().are_given() }
  claim lists_no_padding(@exemptions, @entries)
  claim lists_no_padding(@preferences, @entries)
  claim lists_no_padding(@surcharges, @entries)

// Something in the tariff that could be read in two ways.
pub type Ambiguity =
  | two_entries(Term)
  | two_exchange_rates(Term)
  | two_surcharges(Term)
  | no_conditions(ItemKind, Text)
  | padded_code(PaddedCode)
  | unended_renewal(ItemKind, Term)

pub Ambiguity is Shown {
  fn text(self) -> LogLine {
    match self {
      :two_entries(term) => "code {term.name} has two entries on {term.from}"
      :two_exchange_rates(term) => "{term.name} has two exchange rates on {term.from}"
      :two_surcharges(term) => "two surcharges named {term.name} are in force on {term.from}"
      :no_conditions(:exemption, name) =>
        "the exemption {name} has no conditions, so nothing would pay duty"
      :no_conditions(kind, name) => "the {kind} {name} has no conditions"
      :padded_code(PaddedCode { kind, name, code }) => "the {kind} {name} lists {code}, which no entry has, so take the zeros off or give the code an entry"
      :unended_renewal(kind, term) =>
        "two {kind}s named {term.name} cover the same goods from one origin on {term.from}"
    }
  }
}

// Returns the first that it finds.
fn Draft.ambiguity(self) -> Ambiguity? {
  // Both are lists of borrows, so that one function can check either without copying it.
  of_exemptions: List<read Conditions> = @exemptions.map(exemption => exemption)
  of_preferences = @preferences.map(preference => preference.conditions())

  @two_on_one_day()
    else missing_conditions(:exemption, of_exemptions)
    else missing_conditions(:preference, of_preferences)
    else @padded_code()
    else unended_renewal(:exemption, of_exemptions)
    else unended_renewal(:preference, of_preferences)
}

fn Draft.two_on_one_day(self) -> Ambiguity? {
  if period.find_overlap(@entries.map(Entry.term)) is some(term) { return :two_entries(term) }
  if period.find_overlap(@exchange_rates.map(ExchangeRate.term)) is some(term) {
    return :two_exchange_rates(term)
  }

  if period.find_overlap(@surcharges.map(Surcharge.term)) is some(term) {
    return :two_surcharges(term)
  }

  none
}

fn missing_conditions(kind: ItemKind, items: [read Conditions]) -> Ambiguity? {
  unconditional = try items.first_where(conditions => not conditions.are_given())
  :no_conditions(kind, unconditional.name)
}

fn Draft.padded_code(self) -> Ambiguity? {
  :padded_code(try padded_codes.find(@entries, @exemptions, @preferences, @surcharges))
}

fn unended_renewal(kind: ItemKind, items: [read Conditions]) -> Ambiguity? {
  :unended_renewal(kind, try renewals.find_conflict(items))
}

fn accept(take draft: Draft) -> Tariff fails Ambiguity {
  claim succeeds
    == (entries.has_one_a_day(draft.entries)
      and exchange.has_one_a_day(draft.exchange_rates)
      and surcharges.has_one_a_day(draft.surcharges)
      and renewals.has_one_a_day(draft.exemptions)
      and renewals.has_one_a_day(draft.preferences.map(preference => preference.conditions()))
      and lists_no_padding(draft.exemptions, draft.entries)
      and lists_no_padding(draft.preferences, draft.entries)
      and lists_no_padding(draft.surcharges, draft.entries)
      and draft.exemptions.all(exemption => exemption.are_given())
      and draft.preferences.all(preference => preference.conditions().are_given()))

  claim if succeeds {
    result.entries == draft.entries
      and result.exchange_rates == draft.exchange_rates
      and result.exemptions == draft.exemptions
      and result.preferences == draft.preferences
      and result.surcharges == draft.surcharges
  }

  if draft.ambiguity() is some(ambiguity) { fail ambiguity }
  Tariff {
    entries: draft.entries,
    exchange_rates: draft.exchange_rates,
    exemptions: draft.exemptions,
    preferences: draft.preferences,
    surcharges: draft.surcharges,
  }
}

// A misspelled field is refused, since skipping it could drop an end date or a condition.
pub fn parse(source: [u8]) -> Tariff { accept(json.decode_strict<Draft>(source)) }
