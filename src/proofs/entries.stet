// Lemmas about how an entry is chosen.
part of entries

// The harm of a guess: the clerk learns the full code, and its entry has another rate.
pub proof fn more_digits_keep_the_rate(entries: [Entry], short: Code, full: Code, date: Date) {
  require full.digits.starts_with(short.digits)
  claim if find(entries, short, date) returns quoted {
    every actual in entries {
      if is_most_specific(actual, entries, full, date) {
        actual.code == quoted.code
          or (actual.rate == quoted.rate and actual.minimum == quoted.minimum)
      }
    }
  }
}

// Goods have just one most specific entry, so the order of the tariff can't change their duty.
pub proof fn the_entry_is_unique(entries: [Entry], code: Code, date: Date, a: Entry, b: Entry) {
  require has_one_a_day(entries)
  require is_most_specific(a, entries, code, date), is_most_specific(b, entries, code, date)
  claim a == b
}
