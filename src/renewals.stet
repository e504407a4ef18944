// A desk that renews an exemption or a preference may forget to end the old one. This finds such a
// conflict: two items of one name that share a day, some goods and an origin.
//
// A name may have tens of thousands of items, so they aren't compared in pairs:
// 1. `find_conflict` groups the items by name.
// 2. `find_by_goods_and_origin` groups a name's items by origin. Those that list no origins are in
//    every group.
// 3. `find_by_goods` goes through a group in order of first day, and notes until when each code is
//    taken. An item conflicts with an earlier one if some of its goods are still taken on that day.
//
// A group is a list of indexes into the items, so that no item is copied.
part proofs/renewals

import time { Date }
import ./conditions { Conditional, Conditions, Consignment }
import ./country { Country }
import ./period { Term }
import ./request { Line }

spec fn is_for_goods(item: Conditions, digits: Str) -> Bool {
  if item.codes is some(codes) {
    any code in codes { digits.starts_with(code.digits) }
  }
}

spec fn is_for_origin(item: Conditions, origin: Str) -> Bool {
  if item.origins is some(origins) {
    any one in origins { one == origin }
  }
}

spec fn share_goods(a: Conditions, b: Conditions) -> Bool {
  any digits: Text { is_for_goods(a, digits) and is_for_goods(b, digits) }
}

spec fn share_origin(a: Conditions, b: Conditions) -> Bool {
  any origin: Text { is_for_origin(a, origin) and is_for_origin(b, origin) }
}

spec fn share_day(a: Conditions, b: Conditions, date: Date) -> Bool {
  period.is_within(date, a.from, a.through) and period.is_within(date, b.from, b.through)
}

spec fn conflict_on(a: Conditions, b: Conditions, date: Date) -> Bool {
  a.name == b.name and share_origin(a, b) and share_goods(a, b) and share_day(a, b, date)
}

// Whether no name covers the same goods from the same origin twice on any day.
pub spec fn has_one_a_day(items: [Conditions]) -> Bool {
  every j in 0..items.size {
    every i in 0..j {
      every date: Date { not conflict_on(items[i], items[j], date) }
    }
  }
}

// Returns one that begins while another of its name has some of the same goods from one origin.
pub fn find_conflict(items: [read Conditions]) -> Term? {
  claim (result is none) == has_one_a_day(items)
  claim if result is some(term) {
    any j, later in items {
      any i in 0..j {
        later.name == term.name and conflict_on(items[i], later, term.from)
      }
    }
  }

  groups = group_by_name(items)
  for namesakes in groups {
    if find_by_goods_and_origin(items, namesakes) is some(index) {
      later = items[index]
      prove any i in 0..items.size {
        i != index
          and conflict_on(items[i], later, later.from)
          and conflict_on(later, items[i], later.from)
      }

      return Term { name: later.name, from: later.from, through: later.through }
    }
  }

  prove every j in 0..items.size {
    every i in 0..items.size {
      if i != j and items[i].name == items[j].name { not conflicts_with(items[j], items[i]) }
    }
  }

  none
}

// Of those at these indexes, finds one that begins while another has some of the same goods from
// one origin.
fn find_by_goods_and_origin(items: [read Conditions], indexes: [Size]) -> Size? {
  require every index in indexes { index < items.size }
  proved require are_distinct(indexes)
  claim if result is some(j) {
    indexes.has(j) and any i in indexes { i != j and conflicts_with(items[j], items[i]) }
  } else {
    every j in indexes {
      every i in indexes { i == j or not conflicts_with(items[j], items[i]) }
    }
  }

  // If no two share goods, that saves a search for each origin.
  if find_by_goods(items, indexes) is none { return none }
  from_anywhere = indexes.filter(index => items[index].origins is none)
  if find_by_goods(items, from_anywhere) is some(index) { return index }

  // Origins that are always listed together need just one search.
  groups = group_by_origin(items, indexes)
  different = Set.of(groups.values()).keys()
  for at, group in different {
    invariant every done in different[..at] { none_cuts_in(items, done + from_anywhere) }

    var rivals = copy group
    rivals.extend(from_anywhere)
    proof a_group_makes_rivals(items, indexes, groups, group, rivals)
    if find_by_goods(items, rivals) is some(index) { return index }
  }

  proof every_origin_is_searched(items, indexes, groups, different, from_anywhere)
  none
}

// Of those at these indexes, finds one that begins while another has some of the same goods.
fn find_by_goods(items: [read Conditions], indexes: [Size]) -> Size? {
  require every index in indexes { index < items.size }
  proved require are_distinct(indexes)
  claim if result is some(j) {
    indexes.has(j) and any i in indexes { i != j and cuts_into(items[j], items[i]) }
  } else {
    none_cuts_in(items, indexes)
  }

  sorted = indexes.sorted_by(index => items[index].from)
  prove are_distinct(sorted) and every index in sorted { indexes.has(index) }

  // Listing 6907 takes it wholly, and takes at least part of 6907, 69 and the code with no digits.
  var wholly_taken = Taken {}, partly_taken = Taken {}
  for at, index in sorted {
    // The items so far have taken just their own codes, and none has cut into another.
    invariant are_taken_by_first(at, sorted, items, wholly_taken, partly_taken)
    invariant first_are_clear(at, sorted, items)

    proof taken_codes_show_a_cut(at, sorted, items, wholly_taken, partly_taken)

    item = items[index]
    own = own_digits(item)
    covering = covering_digits(item)
    if covering.any(digits => wholly_taken.has(digits, item.from))
        or own.any(digits => partly_taken.has(digits, item.from)) {
      return index
    }

    last_day = item.through else latest_date
    wholly_taken.add(own, last_day)
    partly_taken.add(covering, last_day)
  }

  none
}

// The digits of each of its codes. Leaving the codes out is like listing one that has no digits.
fn own_digits(item: Conditions) -> List<Str> {
  claim every digits: Text { result.has(digits) == has_code(item, digits) }

  if item.codes is some(codes) { codes.map(code => code.digits[..]) } else { [""] }
}

// The digits of every code that covers one of its own, down to the one that has none.
fn covering_digits(item: Conditions) -> List<Str> {
  claim every digits: Text { result.has(digits) == has_code_under(item, digits) }

  if item.codes is some(codes) { codes.flat_map(code => code.prefixes()) } else { [""] }
}

// The last day for which each code has been taken.
type Taken { last_days: Map<Text, Date> = Map() }

// No date is later, so this is the last day of an item that has no end.
const latest_date = Date { year: 9999, month: 12, day: 31 }

fn Taken.has(self, digits: Str, date: Date) -> Bool {
  @last_days.get(digits) is some(last_day) and date <= last_day
}

fn Taken.add(edit self, codes: [Str], last_day: Date) {
  claim every digits: Text {
    every date: Date {
      @has(digits, date)
        == ((old self).has(digits, date) or (codes.has(digits) and date <= last_day))
    }
  }

  for digits in codes {
    if not @has(digits, last_day) { @last_days[digits] = last_day }
  }
}

// Returns, for each name, the indexes of its items.
fn group_by_name(items: [read Conditions]) -> List<List<Size>> {
  claim every group in result { are_namesakes(items, group) }
  claim every index in 0..items.size {
    any group in result { group.has(index) }
  }

  var groups = Map<Text, List<Size>>()
  for index, item in items {
    invariant every name: Text { are_distinct(groups.get(name) else []) }
    invariant every name: Text {
      every i: Size {
        (groups.get(name) else []).has(i) == (i < index and items[i].name == name)
      }
    }

    groups.get_or_insert(item.name, []).push(index)
  }

  prove every name, group in groups { (groups.get(name) else []) == group }
  prove every _, group in groups { are_namesakes(items, group) }
  prove every index in 0..items.size {
    groups.get(items[index].name) is some(group) and group.has(index)
  }

  groups.values()
}

// Of those at these indexes, returns the ones that list each origin.
fn group_by_origin(items: [read Conditions], indexes: [Size]) -> Map<Text, List<Size>> {
  require every index in indexes { index < items.size }
  proved require are_distinct(indexes)
  claim are_grouped_by_origin(result, items, indexes)

  var groups = Map<Text, List<Size>>()
  for index in indexes {
    if items[index].origins is some(origins) { add_to_groups(edit groups, origins, index) }
  }

  groups
}

// An origin that's listed twice gets the index just once.
fn add_to_groups(edit groups: Map<Text, List<Size>>, origins: [Country], index: Size) {
  proved require every origin: Text { not (groups.get(origin) else []).has(index) }
  claim every origin: Text {
    (groups.get(origin) else [])
      == if any one in origins { one == origin } {
        ((old groups).get(origin) else []) + [index]
      } else {
        (old groups).get(origin) else []
      }
  }

  for at, origin in origins {
    invariant every other: Text {
      (groups.get(other) else [])
        == if any one in origins[..at] { one == other } {
          ((old groups).get(other) else []) + [index]
        } else {
          (old groups).get(other) else []
        }
    }

    edit group = groups.get_or_insert(origin, [])
    if group.last() != index { group.push(index) }
  }
}
