// Lemmas about the lowest duty.
part of preferences

// Once a code is settled, more digits leave the same lowest duty.
pub proof fn more_digits_keep_the_lowest(
  preferences: [Preference],
  entry: Entry,
  short: Line,
  full: Code,
  consignment: Consignment,
  measures: Measures,
) {
  require is_settled(preferences, short, consignment), full.digits.starts_with(short.code.digits)
  claim every fils: Int {
    costs_at_least(fils, preferences, entry, Line { ..short, code: full }, consignment, measures)
      == costs_at_least(fils, preferences, entry, short, consignment, measures)
  }
}
