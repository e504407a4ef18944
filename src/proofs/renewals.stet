// Lemmas for the search for overlaps.
part of renewals

spec fn lists_a_code_over(broad: Conditions, narrow: Conditions) -> Bool {
  any digits: Text { lists(broad, digits) and lists_under(narrow, digits) }
}

// Of two codes that cover the same goods, one covers the other.
proof fn shared_goods_are_listed(a: Conditions, b: Conditions) {
  claim share_goods(a, b) == (lists_a_code_over(a, b) or lists_a_code_over(b, a))

  if a.codes is some(ours) and b.codes is some(theirs) {
    prove every one in ours { lists(a, one.digits) and is_for_goods(a, one.digits) }
    prove every other in theirs { lists(b, other.digits) and is_for_goods(b, other.digits) }
  } else {
    digits = if (a.codes else b.codes) is some(codes) { codes[0].digits } else { "" }
    prove is_for_goods(a, digits) and is_for_goods(b, digits)
  }
}

// Whether `rivals` are some of the places, each just once, and every two of them share an origin.
spec fn are_rivals(listed: [read Conditions], places: [Size], rivals: [Size]) -> Bool {
  are_distinct(rivals)
    and (every i in rivals { i < listed.size and places.has(i) })
    and every i in rivals {
      every j in rivals { share_origin(listed[i], listed[j]) }
    }
}

proof fn one_origin_makes_rivals(
  listed: [read Conditions],
  places: [Size],
  origin: Text,
  rivals: [Size],
) {
  require are_distinct(places), every place in places { place < listed.size }
  require rivals
    == places.filter(place => lists_origin(listed[place], origin))
      + places.filter(place => listed[place].origins is none)
  claim are_rivals(listed, places, rivals)
}
