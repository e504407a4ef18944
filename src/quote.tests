// Requests in which several rules meet.
import ./helpers/clerk { Shipment, column, duties, goods, marked, summary }
import ./helpers/desk { on_china, per }
import ./helpers/tariffs { india, tariff_with, tiles }

test "a line may have zeros, its freight included, a preference and a surcharge all at once" {
  lines: List<Text> = [marked(goods("6907.22.00", "IN", kg: 100)), goods("6907.22", "CN", kg: 100)]
  sent = Shipment { lines, freight: "1000", insurance: "200" }
  reply = sent.reply(tariff_with(preferences: [india], surcharges: [tiles]))
  parsed = json.parse(reply)
  quoted = parsed.at("lines")
  expect quoted.item(0).at("code").text() == "69072200"
  expect column(reply, "total") == "10100.00 11100.00"
  expect summary(quoted.item(0)) == "2575.50 by preference, under india, with tiles 2373.50"
  expect summary(quoted.item(1)) == "3163.50 by rate, with tiles 2608.50"
  expect duties(reply) == "2575.50 + 3163.50 = 5739.00"
}

test "a ceiling is for the whole consignment, with its freight and insurance" {
  capped = india.replace(`"rate"`, `"max_consignment_value":20100,"rate"`)
  lines: List<Text> = [goods("6910", "IN", kg: 100), goods("7214", kg: 100)]
  (insurance, expected) =
    each(("40", "201.00 + 502.50 = 703.50"), ("40.01", "502.50 + 502.50 = 1005.00"))
  sent = Shipment { lines, freight: "60", insurance }
  expect duties(sent.reply(tariff_with(preferences: [capped]))) == expected
}

test "each line's problem is given in order, but one with a currency is given alone" {
  listed = tariff_with(surcharges: [tiles, on_china("area", per("m2"), `"7214"`)])
  bars = goods("7214", "CN")
  var sent = Shipment { lines: [goods("0803"), goods("6910"), goods("6900", "CN"), bars] }
  expect json.parse(sent.reply(listed)).at("problems").json()
    == `[{"problem":"no_entry","line":1},`
      + `{"problem":"code_too_short","line":3,"longer_codes":["6907"],"more":0},`
      + `{"problem":"needs_quantity","line":4,"unit":"m2"}]`

  sent.lines[3] = bars.replace("AED", "USD")
  expect json.parse(sent.reply(listed)).at("problems").json()
    == `[{"problem":"no_exchange_rate","line":4,"currency":"USD"}]`
}
