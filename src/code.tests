import ./samples { code }

test "dots and spaces in a code are ignored" { expect code("8471.30 00").digits == "84713000" }

test "a code is one to six pairs of digits" {
  expect Code.read(each("08", "080390100000")) is not none
  expect Code.read(each("", "..", "8", "8039010", "84a1", "-847", "08039010000000", "٨٤")) is none
}

test "a code covers itself and the longer codes that begin with it" {
  expect code("8471").covers(code(each("8471", "847130")))
  expect not code("8471").covers(code(each("84", "8472", "018471")))
}
