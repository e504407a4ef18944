import ./helpers/samples { code }

test "dots and spaces between pairs are ignored" { expect code("8471.30 00").digits == "84713000" }

test "a code is one to six pairs of digits" {
  expect Code.read(each("08", "080390100000")) is not none
  expect Code.read(each("", "..", "8", "8039010", "84a1", "-847", "08039010000000", "٨٤")) is none
}

test "a code covers itself and the longer codes that begin with it" {
  expect code("8471").covers(code(each("8471", "847130")))
  expect not code("8471").covers(code(each("84", "8472", "018471")))
}

type Pair = Int where 0 <= it <= 99
type Loss = nothing | first_digit | last_digit

// The digits between two dots or spaces.
data Group { pair: Pair, second_pair: Pair?, loss: Loss }

fn Group.in_full(self) -> Text { @pair.zero_pad(2) + (@second_pair?.zero_pad(2) else "") }

fn Group.as_it_arrives(self) -> Text {
  digits = @in_full()
  match @loss {
    :nothing => digits
    :first_digit => digits[1..]
    :last_digit => digits[..digits.size - 1]
  }
}

test "a code that has lost a digit from any of its groups is never taken for other goods" (
  first: Group,
  second: Group?,
  third: Group?,
) {
  var groups: List<Group> = [first]
  groups.extend([second, third].filter_map(group => group))
  read = Code.read(groups.map(group => group.as_it_arrives()).join(each(".", " ", ". ")))
  if groups.all(group => group.loss == :nothing) {
    expect read?.digits == groups.map(group => group.in_full()).join("")
  } else {
    expect read is none
  }
}
