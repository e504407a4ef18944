// A desk that renews an exemption or a preference may forget to end the old one.
part proofs/renewals

import time { Date }
import ./country { Country }
import ./conditions { Conditional, Conditions, Consignment }
import ./period { Term }
import ./request { Line }

spec fn is_for_goods(conditions: Conditions, digits: Str) -> Bool {
  if conditions.codes is some(codes) {
    any code in codes { digits.starts_with(code.digits) }
  }
}

spec fn is_for_origin(conditions: Conditions, origin: Str) -> Bool {
  if conditions.origins is some(origins) {
    any listed in origins { listed == origin }
  }
}

spec fn share_goods(a: Conditions, b: Conditions) -> Bool {
  any digits: Text { is_for_goods(a, digits) and is_for_goods(b, digits) }
}

spec fn share_origin(a: Conditions, b: Conditions) -> Bool {
  any origin: Text { is_for_origin(a, origin) and is_for_origin(b, origin) }
}

spec fn share_day(a: Conditions, b: Conditions, date: Date) -> Bool {
  period.is_within(date, a.from, a.through) and period.is_within(date, b.from, b.through)
}

spec fn overlap_on(a: Conditions, b: Conditions, date: Date) -> Bool {
  a.name == b.name and share_origin(a, b) and share_goods(a, b) and share_day(a, b, date)
}

// Whether no name covers the same goods from the same origin twice on any day.
pub spec fn has_one_a_day(listed: [Conditions]) -> Bool {
  every j in 0..listed.size {
    every i in 0..j {
      every date: Date { not overlap_on(listed[i], listed[j], date) }
    }
  }
}

spec fn lists(conditions: Conditions, digits: Str) -> Bool {
  if conditions.codes is some(codes) {
    any code in codes { code.digits == digits }
  } else {
    digits == ""
  }
}

spec fn lists_under(conditions: Conditions, digits: Str) -> Bool {
  digits.size % 2 == 0
    and if conditions.codes is some(codes) {
      any code in codes { code.digits.starts_with(digits) }
    } else {
      digits == ""
    }
}

spec fn are_distinct(places: [Size]) -> Bool {
  every j in 0..places.size {
    every i in 0..j { places[i] != places[j] }
  }
}

// Whether `later` begins while `earlier` is in force, and has some of the same goods.
spec fn cuts_into(later: Conditions, earlier: Conditions) -> Bool {
  period.is_within(later.from, earlier.from, earlier.through) and share_goods(earlier, later)
}

spec fn are_apart(listed: [read Conditions], places: [Size]) -> Bool {
  every j, later in listed {
    every i, earlier in listed {
      if i != j and places.has(i) and places.has(j) { not cuts_into(later, earlier) }
    }
  }
}

// The digits of each of its codes. Leaving the codes out is like listing one that has no digits.
fn own_digits(conditions: Conditions) -> List<Str> {
  claim every digits: Text { result.has(digits) == lists(conditions, digits) }

  if conditions.codes is some(codes) { codes.map(code => code.digits[..]) } else { [""] }
}

// The digits of every code that covers one of its own, down to the one that has none.
fn covering_digits(conditions: Conditions) -> List<Str> {
  claim every digits: Text { result.has(digits) == lists_under(conditions, digits) }

  if conditions.codes is some(codes) { codes.flat_map(code => code.prefixes()) } else { [""] }
}

// The last day for which each code has been taken.
type Taken { last_days: Map<Text, Date> = Map() }

const end_of_time = Date { year: 9999, month: 12, day: 31 }

fn Taken.has(self, digits: Str, date: Date) -> Bool {
  @last_days.get(digits) is some(last_day) and date <= last_day
}

fn Taken.add(edit self, codes: [Str], last_day: Date) {
  claim every digits: Text {
    every date: Date {
      @has(digits, date)
        == ((old self).has(digits, date) or (codes.has(digits) and date <= last_day))
    }
  }

  for digits in codes {
    if not @has(digits, last_day) { @last_days[digits] = last_day }
  }
}

// Of those at these places, finds one that begins while another has some of the same goods.
fn find_by_goods(listed: [read Conditions], places: [Size]) -> Size? {
  require every place in places { place < listed.size }
  proved require are_distinct(places)
  claim if result is some(j) {
    places.has(j) and any i in places { i != j and cuts_into(listed[j], listed[i]) }
  } else {
    are_apart(listed, places)
  }

  sorted = places.sorted_by(place => listed[place].from)
  prove are_distinct(sorted)
  prove every place in sorted { places.has(place) }

  // Listing 6907 takes it wholly, and takes at least part of 6907, 69 and the code with no digits.
  var wholly_taken = Taken {}, partly_taken = Taken {}
  for at, place in sorted {
    invariant every digits: Text {
      every date: Date {
        wholly_taken.has(digits, date) == any k in 0..at {
          lists(listed[sorted[k]], digits) and date <= (listed[sorted[k]].through else end_of_time)
        }
      }
    }

    invariant every digits: Text {
      every date: Date {
        partly_taken.has(digits, date) == any k in 0..at {
          lists_under(listed[sorted[k]], digits)
            and date <= (listed[sorted[k]].through else end_of_time)
        }
      }
    }

    invariant every j in 0..at {
      every i in 0..j { not cuts_into(listed[sorted[j]], listed[sorted[i]]) }
    }

    conditions = listed[place]
    own = own_digits(conditions)
    covering = covering_digits(conditions)
    prove every k in 0..at { listed[sorted[k]].from <= conditions.from }
    prove every k in 0..at {
      share_goods(listed[sorted[k]], conditions)
        == (lists_a_code_over(listed[sorted[k]], conditions)
          or lists_a_code_over(conditions, listed[sorted[k]]))
    } by {
      shared_goods_are_listed(listed[sorted[k]], conditions)
    }

    prove covering.any(digits => wholly_taken.has(digits, conditions.from)) == any k in 0..at {
      lists_a_code_over(listed[sorted[k]], conditions)
        and conditions.from <= (listed[sorted[k]].through else end_of_time)
    }

    prove own.any(digits => partly_taken.has(digits, conditions.from)) == any k in 0..at {
      lists_a_code_over(conditions, listed[sorted[k]])
        and conditions.from <= (listed[sorted[k]].through else end_of_time)
    }

    if covering.any(digits => wholly_taken.has(digits, conditions.from))
        or own.any(digits => partly_taken.has(digits, conditions.from)) {
      prove any k in 0..at { cuts_into(conditions, listed[sorted[k]]) }
      return place
    }

    wholly_taken.add(own, conditions.through else end_of_time)
    partly_taken.add(covering, conditions.through else end_of_time)
  }

  none
}

spec fn lists_origin(conditions: Conditions, origin: Str) -> Bool {
  conditions.origins is not none and is_for_origin(conditions, origin)
}

// Of those at these places, returns the ones that list each origin.
fn places_by_origin(listed: [read Conditions], places: [Size]) -> Map<Text, List<Size>> {
  require every place in places { place < listed.size }
  proved require are_distinct(places)
  claim every origin: Text {
    (result.get(origin) else []) == places.filter(place => lists_origin(listed[place], origin))
  }

  var groups = Map<Text, List<Size>>()
  for place in places {
    if listed[place].origins is some(origins) { add_place(edit groups, origins, place) }
  }

  groups
}

// An origin that's listed twice gets the place just once.
fn add_place(edit groups: Map<Text, List<Size>>, origins: [Country], place: Size) {
  proved require every origin: Text { not (groups.get(origin) else []).has(place) }
  claim every origin: Text {
    (groups.get(origin) else [])
      == if any one in origins { one == origin } {
        ((old groups).get(origin) else []) + [place]
      } else {
        (old groups).get(origin) else []
      }
  }

  for at, origin in origins {
    invariant every other: Text {
      (groups.get(other) else [])
        == if any one in origins[..at] { one == other } {
          ((old groups).get(other) else []) + [place]
        } else {
          (old groups).get(other) else []
        }
    }

    edit group = groups.get_or_insert(origin, [])
    if group.last() != place { group.push(place) }
  }
}

// Like `find_by_goods`, but the two also have to share an origin.
fn find_by_goods_and_origin(listed: [read Conditions], places: [Size]) -> Size? {
  require every place in places { place < listed.size }
  proved require are_distinct(places)
  claim if result is some(j) {
    places.has(j) and any i in places {
      i != j and cuts_into(listed[j], listed[i]) and share_origin(listed[i], listed[j])
    }
  } else {
    every j in places {
      every i in places {
        i == j or not (cuts_into(listed[j], listed[i]) and share_origin(listed[i], listed[j]))
      }
    }
  }

  if find_by_goods(listed, places) is none { return none }  // This saves a search for each origin.
  from_anywhere = places.filter(place => listed[place].origins is none)
  if find_by_goods(listed, from_anywhere) is some(place) { return place }

  // Origins that are always listed together need just one search.
  groups = places_by_origin(listed, places)
  different = Set.of(groups.values()).keys()
  prove every _, group in groups { different.has(group) }
  for at, group in different {
    invariant every done in different[..at] { are_apart(listed, done + from_anywhere) }

    var rivals = copy group
    rivals.extend(from_anywhere)
    prove any origin, found in groups {
      found == group and group == places.filter(place => lists_origin(listed[place], origin))
    }

    prove every origin, found in groups {
      if found == group { are_rivals(listed, places, rivals) }
    } by {
      one_origin_makes_rivals(listed, places, origin, rivals)
    }

    prove are_rivals(listed, places, rivals)
    if find_by_goods(listed, rivals) is some(place) { return place }
  }

  prove every origin: Text {
    are_apart(listed, (groups.get(origin) else []) + from_anywhere)
  }

  prove every origin: Text {
    every place in places {
      if is_for_origin(listed[place], origin) {
        ((groups.get(origin) else []) + from_anywhere).has(place)
      }
    }
  }

  none
}

spec fn are_namesakes(listed: [read Conditions], group: [Size]) -> Bool {
  are_distinct(group) and every i in group {
    i < listed.size
      and every j in 0..listed.size { group.has(j) == (listed[j].name == listed[i].name) }
  }
}

fn places_by_name(listed: [read Conditions]) -> List<List<Size>> {
  claim every group in result { are_namesakes(listed, group) }
  claim every place in 0..listed.size {
    any group in result { group.has(place) }
  }

  var groups = Map<Text, List<Size>>()
  for place, conditions in listed {
    invariant every name: Text { are_distinct(groups.get(name) else []) }
    invariant every name: Text {
      every i: Size {
        (groups.get(name) else []).has(i) == (i < place and listed[i].name == name)
      }
    }

    groups.get_or_insert(conditions.name, []).push(place)
  }

  prove every name, group in groups { (groups.get(name) else []) == group }
  prove every _, group in groups { are_namesakes(listed, group) }
  prove every place in 0..listed.size {
    groups.get(listed[place].name) is some(group) and group.has(place)
  }

  groups.values()
}

// Returns one that begins while another of its name has some of the same goods from one origin.
// A name may have tens of thousands, so they aren't compared in pairs.
pub fn find_overlap(listed: [read Conditions]) -> Term? {
  claim (result is none) == has_one_a_day(listed)
  claim if result is some(term) {
    any j, later in listed {
      any i in 0..j {
        later.name == term.name and overlap_on(listed[i], later, term.from)
      }
    }
  }

  groups = places_by_name(listed)
  for namesakes in groups {
    if find_by_goods_and_origin(listed, namesakes) is some(place) {
      later = listed[place]
      prove any i in 0..listed.size {
        i != place
          and overlap_on(listed[i], later, later.from)
          and overlap_on(later, listed[i], later.from)
      }

      return Term { name: later.name, from: later.from, through: later.through }
    }
  }

  prove every j in 0..listed.size {
    every i in 0..listed.size {
      if i != j and listed[i].name == listed[j].name {
        not (cuts_into(listed[j], listed[i]) and share_origin(listed[i], listed[j]))
      }
    }
  }

  none
}

// The harm of a renewal: a line still meets the old conditions, beside the new ones.
pub proof fn no_name_is_met_twice(
  listed: [Conditions],
  i: Size,
  j: Size,
  line: Line,
  consignment: Consignment,
) {
  require has_one_a_day(listed), i < j < listed.size
  require listed[i].is_met(line.code, line, consignment)
  require listed[j].is_met(line.code, line, consignment)
  claim listed[i].name != listed[j].name

  prove is_for_goods(listed[i], line.code.digits) and is_for_goods(listed[j], line.code.digits)
  prove is_for_origin(listed[i], line.origin) and is_for_origin(listed[j], line.origin)
}
