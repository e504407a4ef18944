// Lines whose price includes freight, from the request's JSON to the reply's.
import ./helpers/clerk { Shipment, column, duties, goods, marked }
import ./helpers/tariffs { sample_tariff }

const whisky = goods("2208.30", dirhams: 10_000, kg: 500)
const washers = goods("8450.11", dirhams: 10_000, kg: 500)

test "a marked line gets no freight, and the other gets it all" {
  reply = Shipment { lines: [marked(whisky), washers], freight: "1000" }.reply()
  expect column(reply, "freight") == "0.00 1000.00"
  expect duties(reply) == "5000.00 + 550.00 = 5550.00"
}

test "a mark of false is the same as none" {
  reply = Shipment { lines: [marked(whisky, "false"), washers], freight: "1000" }.reply()
  expect column(reply, "freight") == "500.00 500.00"
  expect duties(reply) == "5250.00 + 525.00 = 5775.00"
  expect reply == Shipment { lines: [whisky, washers], freight: "1000" }.reply()
}

test "a marked line still gets its share of insurance" {
  reply = Shipment { lines: [marked(whisky), washers], freight: "1000", insurance: "200" }.reply()
  expect column(reply, "insurance") == "100.00 100.00"
  expect column(reply, "total") == "10100.00 11100.00"
  expect duties(reply) == "5050.00 + 555.00 = 5605.00"
}

test "freight that's shared by value leaves out a marked line's" {
  lines: List<Text> = [
    goods("8450.11", dirhams: 1000, kg: 10),
    marked(goods("8450.11", dirhams: 5000, kg: 10)),
    goods("8450.11", dirhams: 2000, kg: 10),
  ]
  reply = Shipment { lines, freight: "100", freight_currency: "USD", freight_by: "value" }.reply()
  expect column(reply, "freight") == "122.42 0.00 244.83"
  expect duties(reply) == "56.12 + 250.00 + 112.24 = 418.36"
}

test "a marked line gets no spare fils, though it comes first" {
  line = goods("8450.11", dirhams: 1000, kg: 10)
  reply = Shipment { lines: [marked(line), line, line, line], freight: "100" }.reply()
  expect column(reply, "freight") == "0.00 33.34 33.33 33.33"
  expect duties(reply) == "50.00 + 51.67 + 51.67 + 51.67 = 205.01"
}

test "a marked line's weight is still used for a rate per kg" {
  lines: List<Text> = [
    marked(goods("7214.20", dirhams: 2500, kg: 870)),
    goods("8450.11", dirhams: 1000, kg: 30),
    marked(goods("2208.30", dirhams: 400, kg: 20)),
  ]
  reply = Shipment { lines, freight: "300" }.reply()
  expect column(reply, "freight") == "0.00 300.00 0.00"
  expect duties(reply) == "217.50 + 65.00 + 200.00 = 482.50"
}

test "a mark has to be true or false" {
  mark = each("null", `"yes"`, `"true"`, "1", "0", "[true]", `{}`)
  reply = Shipment { lines: [marked(whisky, mark), washers], freight: "1000" }.reply()
  expect reply.starts_with(`{"status":"bad_request"`)
    and reply.contains("lines[0].freight_included")
}

test "a marked line needs its weight" {
  weightless = marked(whisky).replace(`"kg":500,`, "")
  reply = Shipment { lines: [weightless, washers], freight: "1000" }.reply()
  expect reply.starts_with(`{"status":"bad_request"`) and reply.contains("lines[0].kg")
}

fn refused_as(problem: Str) -> Text {
  "\{\"status\":\"not_quoted\",\"problems\":[\{\"problem\":\"{problem}\"}]}\n"
}

test "freight is neither dropped nor charged if every line is marked" {
  lines = List.filled(each(1, 100), marked(whisky))
  sent = Shipment { lines, freight: each("0.01", "1000"), freight_by: each("weight", "value") }
  expect sent.reply() == refused_as("no_line_for_freight")
}

test "having no line for freight is reported after a problem with an amount, and before a code's" {
  bananas = Shipment { lines: [marked(goods("0803.90", dirhams: 1000, kg: 10))], freight: "1000" }
  expect bananas.reply() == refused_as("no_line_for_freight")
  expect Shipment { ..bananas, freight: "100000000000" }.reply() == refused_as("too_large")
}

test "every line may be marked if the freight comes to nothing" {
  with_won = sample_tariff.replace(`"USD", "dirhams": 3.6725`, `"KRW", "dirhams": 0.0027`)
  (freight, freight_currency) = each(("0", "AED"), ("1", "KRW"))
  lines: List<Text> = [marked(whisky), marked(washers)]
  sent = Shipment {
    lines,
    freight,
    freight_currency,
    freight_by: each("weight", "value"),
    insurance: "200",
  }

  reply = sent.reply(with_won)
  expect column(reply, "freight") == "0.00 0.00"
  expect duties(reply) == "5050.00 + 505.00 = 5555.00"
}
