// The terms in which the search describes its steps, and the lemmas about them.
part of renewals

// Whether the item lists exactly these digits. One with no `codes` counts as listing "".
spec fn has_code(item: Conditions, digits: Str) -> Bool {
  if item.codes is some(codes) {
    any code in codes { code.digits == digits }
  } else {
    digits == ""
  }
}

// Whether it lists these pairs of digits, or a longer code that begins with them.
spec fn has_code_under(item: Conditions, digits: Str) -> Bool {
  digits.size % 2 == 0
    and if item.codes is some(codes) {
      any code in codes { code.digits.starts_with(digits) }
    } else {
      digits == ""
    }
}

spec fn are_distinct(indexes: [Size]) -> Bool {
  every j in 0..indexes.size {
    every i in 0..j { indexes[i] != indexes[j] }
  }
}

// Whether `later` begins while `earlier` is in force, and has some of the same goods.
spec fn cuts_into(later: Conditions, earlier: Conditions) -> Bool {
  period.is_within(later.from, earlier.from, earlier.through) and share_goods(earlier, later)
}

spec fn none_cuts_in(items: [read Conditions], indexes: [Size]) -> Bool {
  every j, later in items {
    every i, earlier in items {
      if i != j and indexes.has(i) and indexes.has(j) { not cuts_into(later, earlier) }
    }
  }
}

// Whether the origin is in the item's list, and not just allowed because it has no list.
spec fn names_origin(item: Conditions, origin: Str) -> Bool {
  item.origins is not none and is_for_origin(item, origin)
}

// Whether the group is all the items of one name, each just once.
spec fn are_namesakes(items: [read Conditions], group: [Size]) -> Bool {
  are_distinct(group) and every i in group {
    i < items.size and every j in 0..items.size { group.has(j) == (items[j].name == items[i].name) }
  }
}

// Whether a code of `broad` covers a code of `narrow`.
spec fn has_code_over(broad: Conditions, narrow: Conditions) -> Bool {
  any digits: Text { has_code(broad, digits) and has_code_under(narrow, digits) }
}

// Of two codes that cover the same goods, one covers the other.
proof fn shared_goods_are_listed(a: Conditions, b: Conditions) {
  claim share_goods(a, b) == (has_code_over(a, b) or has_code_over(b, a))

  if a.codes is some(ours) and b.codes is some(theirs) {
    prove every one in ours { has_code(a, one.digits) and is_for_goods(a, one.digits) }
    prove every other in theirs { has_code(b, other.digits) and is_for_goods(b, other.digits) }
  } else {
    digits = if (a.codes else b.codes) is some(codes) { codes[0].digits } else { "" }
    prove is_for_goods(a, digits) and is_for_goods(b, digits)
  }
}

// Whether `rivals` are some of the indexes, each just once, and every two of them share an origin.
spec fn are_rivals(items: [read Conditions], indexes: [Size], rivals: [Size]) -> Bool {
  are_distinct(rivals)
    and (every i in rivals { i < items.size and indexes.has(i) })
    and every i in rivals {
      every j in rivals { share_origin(items[i], items[j]) }
    }
}

proof fn one_origin_makes_rivals(
  items: [read Conditions],
  indexes: [Size],
  origin: Text,
  rivals: [Size],
) {
  require are_distinct(indexes), every index in indexes { index < items.size }
  require rivals
    == indexes.filter(index => names_origin(items[index], origin))
      + indexes.filter(index => items[index].origins is none)
  claim are_rivals(items, indexes, rivals)
}

// The harm of a renewal: a line still meets the old item, beside the new ones.
pub proof fn no_name_is_met_twice(
  items: [Conditions],
  i: Size,
  j: Size,
  line: Line,
  consignment: Consignment,
) {
  require has_one_a_day(items), i < j < items.size
  require items[i].is_met(line.code, line, consignment)
  require items[j].is_met(line.code, line, consignment)
  claim items[i].name != items[j].name

  prove is_for_goods(items[i], line.code.digits) and is_for_goods(items[j], line.code.digits)
  prove is_for_origin(items[i], line.origin) and is_for_origin(items[j], line.origin)
}
