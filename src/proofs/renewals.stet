// The terms in which the search describes its steps, and the lemmas about them.
part of renewals

// Whether the item lists exactly these digits. One with no `codes` counts as listing "".
spec fn has_code(item: Conditions, digits: Str) -> Bool {
  if item.codes is some(codes) {
    any code in codes { code.digits == digits }
  } else {
    digits == ""
  }
}

// Whether it lists these pairs of digits, or a longer code that begins with them.
spec fn has_code_under(item: Conditions, digits: Str) -> Bool {
  digits.size % 2 == 0
    and if item.codes is some(codes) {
      any code in codes { code.digits.starts_with(digits) }
    } else {
      digits == ""
    }
}

spec fn are_distinct(indexes: [Size]) -> Bool {
  every j in 0..indexes.size {
    every i in 0..j { indexes[i] != indexes[j] }
  }
}

// Whether `later` begins while `earlier` is in force, and has some of the same goods.
spec fn cuts_into(later: Conditions, earlier: Conditions) -> Bool {
  period.is_within(later.from, earlier.from, earlier.through) and share_goods(earlier, later)
}

// Whether it cuts in for an origin that they share.
spec fn conflicts_with(later: Conditions, earlier: Conditions) -> Bool {
  cuts_into(later, earlier) and share_origin(earlier, later)
}

spec fn none_cuts_in(items: [read Conditions], indexes: [Size]) -> Bool {
  every j, later in items {
    every i, earlier in items {
      if i != j and indexes.has(i) and indexes.has(j) { not cuts_into(later, earlier) }
    }
  }
}

// Whether the origin is in the item's list, and not just allowed because it has no list.
spec fn names_origin(item: Conditions, origin: Str) -> Bool {
  item.origins is not none and is_for_origin(item, origin)
}

// Whether the group is all the items of one name, each just once.
spec fn are_namesakes(items: [read Conditions], group: [Size]) -> Bool {
  are_distinct(group) and every i in group {
    i < items.size and every j in 0..items.size { group.has(j) == (items[j].name == items[i].name) }
  }
}

// Whether a code of `broad` covers a code of `narrow`.
spec fn has_code_over(broad: Conditions, narrow: Conditions) -> Bool {
  any digits: Text { has_code(broad, digits) and has_code_under(narrow, digits) }
}

// Of two codes that cover the same goods, one covers the other.
proof fn shared_goods_are_listed(a: Conditions, b: Conditions) {
  claim share_goods(a, b) == (has_code_over(a, b) or has_code_over(b, a))

  if a.codes is some(ours) and b.codes is some(theirs) {
    prove every one in ours { has_code(a, one.digits) and is_for_goods(a, one.digits) }
    prove every other in theirs { has_code(b, other.digits) and is_for_goods(b, other.digits) }
  } else {
    digits = if (a.codes else b.codes) is some(codes) { codes[0].digits } else { "" }
    prove is_for_goods(a, digits) and is_for_goods(b, digits)
  }
}

// Whether the codes that are taken are just those of the first `count` items in this order.
spec fn are_taken_by_first(
  count: Size,
  order: [Size],
  items: [read Conditions],
  wholly: Taken,
  partly: Taken,
) -> Bool {
  require count <= order.size, every index in order { index < items.size }

  (every digits: Text {
    every date: Date {
      wholly.has(digits, date) == any k in 0..count {
        has_code(items[order[k]], digits) and date <= (items[order[k]].through else latest_date)
      }
    }
  })
    and every digits: Text {
      every date: Date {
        partly.has(digits, date) == any k in 0..count {
          has_code_under(items[order[k]], digits)
            and date <= (items[order[k]].through else latest_date)
        }
      }
    }
}

// Whether none of the first `count` items in this order cuts into one before it.
spec fn first_are_clear(count: Size, order: [Size], items: [read Conditions]) -> Bool {
  require count <= order.size, every index in order { index < items.size }

  every j in 0..count {
    every i in 0..j { not cuts_into(items[order[j]], items[order[i]]) }
  }
}

// An item cuts into an earlier one just when, on its first day, a code that covers one of its own
// is wholly taken, or one of its own is partly taken.
proof fn taken_codes_show_a_cut(
  at: Size,
  order: [Size],
  items: [read Conditions],
  wholly: Taken,
  partly: Taken,
) {
  require at < order.size, every index in order { index < items.size }
  require every k in 0..at { items[order[k]].from <= items[order[at]].from }
  require are_taken_by_first(at, order, items, wholly, partly)

  spec item = items[order[at]]
  claim (any k in 0..at { cuts_into(item, items[order[k]]) })
    == ((any digits: Text {
      has_code_under(item, digits) and wholly.has(digits, item.from)
    }) or any digits: Text { has_code(item, digits) and partly.has(digits, item.from) })

  prove every k in 0..at {
    share_goods(items[order[k]], item)
      == (has_code_over(items[order[k]], item) or has_code_over(item, items[order[k]]))
  } by {
    shared_goods_are_listed(items[order[k]], item)
  }
}

spec fn are_grouped_by_origin(
  groups: Map<Text, List<Size>>,
  items: [read Conditions],
  indexes: [Size],
) -> Bool {
  require every index in indexes { index < items.size }

  every origin: Text {
    (groups.get(origin) else []) == indexes.filter(index => names_origin(items[index], origin))
  }
}

// Whether `rivals` are some of the indexes, each just once, and every two of them share an origin.
spec fn are_rivals(items: [read Conditions], indexes: [Size], rivals: [Size]) -> Bool {
  are_distinct(rivals)
    and (every i in rivals { i < items.size and indexes.has(i) })
    and every i in rivals {
      every j in rivals { share_origin(items[i], items[j]) }
    }
}

// Any origin's group may be searched by goods alone, along with the items that list no origins.
proof fn a_group_makes_rivals(
  items: [read Conditions],
  indexes: [Size],
  groups: Map<Text, List<Size>>,
  group: List<Size>,
  rivals: [Size],
) {
  require are_distinct(indexes), every index in indexes { index < items.size }
  require are_grouped_by_origin(groups, items, indexes), groups.values().has(group)
  require rivals == group + indexes.filter(index => items[index].origins is none)
  claim are_rivals(items, indexes, rivals)

  prove any origin, found in groups {
    found == group and group == indexes.filter(index => names_origin(items[index], origin))
  }
}

// Two items that share an origin are together in one of the searches.
proof fn every_origin_is_searched(
  items: [read Conditions],
  indexes: [Size],
  groups: Map<Text, List<Size>>,
  searched: [List<Size>],
  from_anywhere: [Size],
) {
  require every index in indexes { index < items.size }
  require are_grouped_by_origin(groups, items, indexes)
  require every _, group in groups { searched.has(group) }
  require from_anywhere == indexes.filter(index => items[index].origins is none)
  require none_cuts_in(items, from_anywhere)
  require every group in searched { none_cuts_in(items, group + from_anywhere) }
  claim every j in indexes {
    every i in indexes { i == j or not conflicts_with(items[j], items[i]) }
  }

  prove every origin: Text {
    none_cuts_in(items, (groups.get(origin) else []) + from_anywhere)
  }

  prove every origin: Text {
    every index in indexes {
      if is_for_origin(items[index], origin) {
        ((groups.get(origin) else []) + from_anywhere).has(index)
      }
    }
  }
}

// The harm of a renewal: a line still meets the old item, beside the new ones.
pub proof fn no_name_is_met_twice(
  items: [Conditions],
  i: Size,
  j: Size,
  line: Line,
  consignment: Consignment,
) {
  require has_one_a_day(items), i < j < items.size
  require items[i].is_met(line.code, line, consignment)
  require items[j].is_met(line.code, line, consignment)
  claim items[i].name != items[j].name

  prove is_for_goods(items[i], line.code.digits) and is_for_goods(items[j], line.code.digits)
  prove is_for_origin(items[i], line.origin) and is_for_origin(items[j], line.origin)
}
