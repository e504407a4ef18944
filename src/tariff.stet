// The file that the desk supplies.
import json { Json }
import ./entries { Entry }
import ./exchange { ExchangeRate }
import ./exemptions { Exemption }
import ./padded_codes { PaddedCode, lists_no_padding }
import ./period { Term }
import ./preferences { Preference }
import ./renewals
import ./surcharges { Surcharge }

// A tariff as the desk wrote it, before it's checked.
data Draft is Json {
  entries: List<Entry>,
  exchange_rates: List<ExchangeRate> = [],
  exemptions: List<Exemption> = [],
  preferences: List<Preference> = [],
  surcharges: List<Surcharge> = [],
}

pub type Tariff {
  pub readonly entries: List<Entry>,
  pub readonly exchange_rates: List<ExchangeRate>,
  pub readonly exemptions: List<Exemption>,
  pub readonly preferences: List<Preference>,
  pub readonly surcharges: List<Surcharge>,
}
  claim entries.has_one_a_day(@entries)
  claim exchange.has_one_a_day(@exchange_rates)
  claim surcharges.has_one_a_day(@surcharges)
  claim renewals.has_one_a_day(@exemptions)
  claim renewals.has_one_a_day(@preferences.map(preference => preference.conditions()))
  claim every exemption in @exemptions { exemption.are_given() }
  claim every preference in @preferences { preference.conditions().are_given() }
  claim lists_no_padding(@exemptions, @entries)
  claim lists_no_padding(@preferences, @entries)
  claim lists_no_padding(@surcharges, @entries)

// Something in the tariff that could be read in two ways.
pub type Ambiguity =
  | two_entries(Term)
  | two_exchange_rates(Term)
  | two_surcharges(Term)
  | two_exemptions(Term)
  | two_preferences(Term)
  | no_conditions(Text)
  | unconditional_preference(Text)
  | padded_code(PaddedCode)

pub Ambiguity is Shown {
  fn text(self) -> LogLine {
    match self {
      :two_entries(term) => "code {term.name} has two entries on {term.from}"
      :two_exchange_rates(term) => "{term.name} has two exchange rates on {term.from}"
      :two_surcharges(term) => "two surcharges named {term.name} are in force on {term.from}"
      :two_exemptions(term) =>
        "two exemptions named {term.name} cover the same goods from one origin on {term.from}"
      :two_preferences(term) =>
        "two preferences named {term.name} cover the same goods from one origin on {term.from}"
      :no_conditions(name) => "the exemption {name} has no conditions, so nothing would pay duty"
      :unconditional_preference(name) => "the preference {name} has no conditions"
      :padded_code(PaddedCode { kind, name, code }) => "the {kind} {name} lists {code}, which no entry has, so take the zeros off or give the code an entry"
    }
  }
}

fn Draft.ambiguity(self) -> Ambiguity? {
  entry_terms = @entries.map(entry => {
    Term { name: entry.code.digits, from: entry.from, through: entry.through }
  })

  if period.find_overlap(entry_terms) is some(term) { return :two_entries(term) }
  rate_terms = @exchange_rates.map(rate => {
    Term { name: rate.currency, from: rate.from, through: rate.through }
  })

  if period.find_overlap(rate_terms) is some(term) { return :two_exchange_rates(term) }
  surcharge_terms = @surcharges.map(surcharge => {
    Term { name: surcharge.name, from: surcharge.from, through: surcharge.through }
  })

  if period.find_overlap(surcharge_terms) is some(term) { return :two_surcharges(term) }
  if @exemptions.first_where(exemption => not exemption.are_given()) is some(unconditional) {
    return :no_conditions(unconditional.name)
  }

  preference_terms = @preferences.map(preference => preference.conditions())
  if preference_terms.first_where(terms => not terms.are_given()) is some(unconditional) {
    return :unconditional_preference(unconditional.name)
  }

  if padded_codes.find(@entries, @exemptions, @preferences, @surcharges) is some(padded) {
    return :padded_code(padded)
  }

  exemption_terms: List<read Exemption> = @exemptions.map(exemption => exemption)
  if renewals.find_overlap(exemption_terms) is some(term) { return :two_exemptions(term) }
  :two_preferences(try renewals.find_overlap(preference_terms))
}

fn accept(take draft: Draft) -> Tariff fails Ambiguity {
  claim succeeds
    == (entries.has_one_a_day(draft.entries)
      and exchange.has_one_a_day(draft.exchange_rates)
      and surcharges.has_one_a_day(draft.surcharges)
      and renewals.has_one_a_day(draft.exemptions)
      and renewals.has_one_a_day(draft.preferences.map(preference => preference.conditions()))
      and lists_no_padding(draft.exemptions, draft.entries)
      and lists_no_padding(draft.preferences, draft.entries)
      and lists_no_padding(draft.surcharges, draft.entries)
      and draft.exemptions.all(exemption => exemption.are_given())
      and draft.preferences.all(preference => preference.conditions().are_given()))

  claim if succeeds {
    result.entries == draft.entries
      and result.exchange_rates == draft.exchange_rates
      and result.exemptions == draft.exemptions
      and result.preferences == draft.preferences
      and result.surcharges == draft.surcharges
  }

  if draft.ambiguity() is some(ambiguity) { fail ambiguity }
  Tariff {
    entries: draft.entries,
    exchange_rates: draft.exchange_rates,
    exemptions: draft.exemptions,
    preferences: draft.preferences,
    surcharges: draft.surcharges,
  }
}

// A misspelled field is refused, since skipping it could drop an end date or a condition.
pub fn parse(source: [u8]) -> Tariff { accept(json.decode_strict<Draft>(source)) }
