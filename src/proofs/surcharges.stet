// Lemmas about which surcharges are due.
part of surcharges

// Once a code is settled, more digits leave the same surcharges due.
pub proof fn more_digits_keep_what_is_due(
  surcharges: [Surcharge],
  short: Line,
  full: Line,
  consignment: Consignment,
) {
  require is_settled(surcharges, short, consignment)
  require full.code.digits.starts_with(short.code.digits), full.origin == short.origin
  claim due_on(surcharges, full, consignment.date) == due_on(surcharges, short, consignment.date)
}

pub proof fn no_name_is_due_twice(surcharges: [Surcharge], line: Line, date: Date) {
  require has_one_a_day(surcharges)
  claim every j, surcharge in due_on(surcharges, line, date) {
    every i in 0..j { due_on(surcharges, line, date)[i].name != surcharge.name }
  }
}
