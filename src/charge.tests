const cigarettes = Measures {
  customs_value: 1234.5,
  kg: 12.345,
  quantity: Quantity { count: 10_000, unit: "stick" },
}

fn per(unit: Label, dirhams: Factor) -> Charge { :per_unit(UnitPrice { unit, dirhams }) }

test "a charge goes by value, weight or quantity, to the nearest fils" {
  expect Charge.percent(5).on(cigarettes) == 61.73
  expect Charge.percent(0.0004).on(cigarettes) == 0
  expect Charge.per_kg(1).on(cigarettes) == 12.35
  expect Charge.per_kg(0.5).on(cigarettes) == 6.17
  expect per("stick", 0.1).on(cigarettes) == 1000
  expect Charge.per_line(25).on(cigarettes) == 25
}

test "a charge by quantity asks for a count in its own unit" {
  quantity: Quantity? = each(none, Quantity { count: 50, unit: "carton" })
  expect per("stick", 0.1).on(Measures { ..cigarettes, quantity }) fails :needs_quantity(
    MissingQuantity { unit: "stick" }
  )
}

test "a charge that's too large is refused" {
  heavy = Measures { ..cigarettes, kg: 1_000_000_000 }
  expect Charge.per_kg(100).on(heavy) == 100_000_000_000
  expect Charge.per_kg(each(100.0001, 900_000_000_000_000)).on(heavy) fails :too_large
}
