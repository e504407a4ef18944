// A desk that renews an exemption or a preference may forget to end the old one.
import time { Date }
import ./exemptions { Consignment, Exemption }
import ./period { Term }
import ./request { Line }

spec fn is_for_goods(terms: Exemption, digits: Str) -> Bool {
  if terms.codes is some(codes) {
    any code in codes { digits.starts_with(code.digits) }
  }
}

spec fn is_for_origin(terms: Exemption, origin: Str) -> Bool {
  if terms.origins is some(origins) {
    any listed in origins { listed == origin }
  }
}

spec fn share_goods(a: Exemption, b: Exemption) -> Bool {
  any digits: Text { is_for_goods(a, digits) and is_for_goods(b, digits) }
}

spec fn share_name_and_origin(a: Exemption, b: Exemption) -> Bool {
  a.name == b.name and any origin: Text { is_for_origin(a, origin) and is_for_origin(b, origin) }
}

spec fn share_day(a: Exemption, b: Exemption, date: Date) -> Bool {
  period.is_within(date, a.from, a.through) and period.is_within(date, b.from, b.through)
}

spec fn overlap_on(a: Exemption, b: Exemption, date: Date) -> Bool {
  share_name_and_origin(a, b) and share_goods(a, b) and share_day(a, b, date)
}

// Whether no name covers the same goods from the same origin twice on any day.
pub spec fn has_one_a_day(listed: [Exemption]) -> Bool {
  every j in 0..listed.size {
    every i in 0..j {
      every date: Date { not overlap_on(listed[i], listed[j], date) }
    }
  }
}

// The digits of each of its codes. Leaving the codes out is like listing one that has no digits.
fn own_digits(terms: Exemption) -> List<Str> {
  if terms.codes is some(codes) { codes.map(code => code.digits[..]) } else { [""] }
}

// The digits of every code that covers one of these, down to the one that has none.
fn covering_digits(own: [Str]) -> List<Str> {
  var covering = List<Str>()
  for digits in own {
    for pairs in 0..digits.size / 2 + 1 { covering.push(digits[..2 * pairs]) }
  }

  covering
}

// The last day for which each code has been taken.
type Taken { last_days: Map<Text, Date> = Map() }

const end_of_time = Date { year: 9999, month: 12, day: 31 }

fn Taken.has(self, digits: Str, date: Date) -> Bool {
  @last_days.get(digits) is some(last_day) and date <= last_day
}

fn Taken.add(edit self, codes: [Str], last_day: Date) {
  for digits in codes {
    if not @has(digits, last_day) { @last_days[digits] = last_day }
  }
}

// Of those at these places, finds one that begins while another has some of the same goods.
fn find_by_goods(listed: [read Exemption], places: [Size]) -> Size? {
  var wholly_taken = Taken {}, partly_taken = Taken {}
  for place in places.sorted_by(place => listed[place].from) {
    terms = listed[place]
    own = own_digits(terms)
    covering = covering_digits(own)
    if covering.any(digits => wholly_taken.has(digits, terms.from))
        or own.any(digits => partly_taken.has(digits, terms.from)) {
      return place
    }

    wholly_taken.add(own, terms.through else end_of_time)
    partly_taken.add(covering, terms.through else end_of_time)
  }

  none
}

// Of those at these places, returns the ones that list each origin.
fn places_by_origin(listed: [read Exemption], places: [Size]) -> Map<Text, List<Size>> {
  var groups = Map<Text, List<Size>>()
  for place in places {
    origins = listed[place].origins else continue
    for origin in origins {
      edit group = groups.get_or_insert(origin, [])
      if group.last() != place { group.push(place) }
    }
  }

  groups
}

// Like `find_by_goods`, but the two also have to share an origin.
fn find_by_goods_and_origin(listed: [read Exemption], places: [Size]) -> Size? {
  if find_by_goods(listed, places) is none { return none }  // This saves a search for each origin.
  from_anywhere = places.filter(place => listed[place].origins is none)
  if find_by_goods(listed, from_anywhere) is some(place) { return place }

  // Origins that are always listed together need just one search.
  for group in Set.of(places_by_origin(listed, places).values()) {
    var rivals = copy group
    rivals.extend(from_anywhere)
    if find_by_goods(listed, rivals) is some(place) { return place }
  }

  none
}

// Returns one that begins while another of its name has some of the same goods from one origin.
// A name may have tens of thousands, so they aren't compared in pairs.
pub fn find_overlap(listed: [read Exemption]) -> Term? {
  places: List<Size> = List.filled_by(listed.size, place => place)
  for name, namesakes in places.group_by(place => listed[place].name) {
    if find_by_goods_and_origin(listed, namesakes) is some(place) {
      return Term { name, from: listed[place].from, through: listed[place].through }
    }
  }

  none
}

// The harm of a renewal: a line still meets the old terms, beside the new ones.
pub proof fn no_name_is_met_twice(
  listed: [Exemption],
  i: Size,
  j: Size,
  line: Line,
  consignment: Consignment,
) {
  require has_one_a_day(listed), i < j < listed.size
  require exemptions.qualifies(listed[i], line.code.digits, line, consignment)
  require exemptions.qualifies(listed[j], line.code.digits, line, consignment)
  claim listed[i].name != listed[j].name

  prove is_for_goods(listed[i], line.code.digits) and is_for_goods(listed[j], line.code.digits)
  prove is_for_origin(listed[i], line.origin) and is_for_origin(listed[j], line.origin)
  prove not overlap_on(listed[i], listed[j], consignment.date)
}
