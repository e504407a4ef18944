// Commodity codes. Each pair of digits narrows down the goods that the digits before it name.

const max_digits = 12
const separators = ascii_set(". ")

pub type Code { pub readonly digits: Text }
  claim 2 <= @digits.size <= 12 and every byte in @digits.bytes { byte.is_digit() }
  claim @digits.size % 2 == 0

pub Code is Shown, FromText {
  misfit = "must have 2, 4, 6, 8, 10 or 12 digits, with no dot or space inside a pair"

  fn text(self) -> Text { @digits }

  // A group with an odd number of digits usually means that a spreadsheet dropped a zero, which
  // would turn bananas (0803.90) into tin (803.9).
  fn read(text: Str) -> Code? {
    groups = text.split_in(separators)
    if groups.any(group => group.size % 2 != 0) { return none }
    digits = groups.join("")
    if not 2 <= digits.size <= max_digits { return none }
    if digits.bytes.all(byte => byte.is_digit()) { Code { digits } } else { none }
  }
}

// Whether all the goods that `other` names come under this code. A code covers itself.
pub fn Code.covers(self, other: Code) -> Bool { other.digits.starts_with(@digits) }

// Whether `other` names just some of this code's goods.
pub fn Code.is_broader_than(self, other: Code) -> Bool {
  claim result == (other.digits.starts_with(@digits) and other != self)

  @digits.size < other.digits.size and @covers(other)
}

// Returns none unless the code ends in 00 and has another pair before that.
pub fn Code.without_last_zeros(self) -> Code? {
  digits = try @digits.strip_suffix("00")
  if digits.size >= 2 { Code { digits } } else { none }
}

// The digits up to the end of each pair, from none of them to all.
pub fn Code.prefixes(self) -> List<Str> {
  claim every short: Text {
    result.has(short) == (short.size % 2 == 0 and @digits.starts_with(short))
  }

  prefixes = List.filled_by(@digits.size / 2 + 1, pairs => @digits[..2 * pairs])
  prove every short: Text {
    if short.size % 2 == 0 and @digits.starts_with(short) { prefixes[short.size / 2] == short }
  }

  prefixes
}
