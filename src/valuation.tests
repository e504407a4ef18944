import ./money { Figure }
import ./request { Kilograms }
import ./helpers/samples { cash, code, day }

fn line(dirhams: Figure, kg: Kilograms) -> Line {
  Line { code: code("84"), value: cash(dirhams), kg, origin: "CN", quantity: none }
}

fn shipment(lines: [Line], freight: Money, insurance: Money = cash(0)) -> Request {
  Request { id: none, date: day("2027-01-07"), freight, insurance, lines }
}

fn freights(valued: Valuations) -> List<Amount> { valued.lines.map(figures => figures.freight) }

test "freight is shared by weight, and insurance by value" {
  valued = value(shipment([line(900, kg: 10), line(100, kg: 30)], cash(200), cash(10)), [])
  expect valued.lines == [
    Valuation { goods: 900, freight: 50, insurance: 9, total: 959 },
    Valuation { goods: 100, freight: 150, insurance: 1, total: 251 },
  ]
  expect valued.whole == Valuation { goods: 1000, freight: 200, insurance: 10, total: 1210 }
}

test "a request can have its freight shared by value" {
  by_weight = shipment([line(900, kg: 10), line(100, kg: 30)], cash(200))
  expect freights(value(Request { ..by_weight, freight_by: :value }, [])) == [180, 20]
}

test "a spare fils goes to the line that lost most by rounding, or else to the first" {
  expect freights(value(shipment([line(1, 1), line(1, 2)], cash(1)), [])) == [0.33, 0.67]
  expect freights(value(shipment(List.filled(3, line(1, 1)), cash(1)), [])) == [0.34, 0.33, 0.33]
}

test "a foreign bill is converted before it's shared" {
  dollar = ExchangeRate { currency: "USD", dirhams: 3.6725, from: day("2020-01-01"), through: none }
  valued = value(shipment(List.filled(3, line(1, 1)), cash(3, "USD")), [dollar])
  expect freights(valued) == [3.68, 3.67, 3.67]
}

fn problems(sent: Request) -> List<Problem> {
  _ = value(sent, []) catch refused { return refused.problems }
  []
}

test "a missing exchange rate is reported, with its line if it has one" {
  missing = Reason.no_exchange_rate(problem.MissingRate { currency: "EUR" })
  in_euros = Line { ..line(1, 1), value: cash(5, "EUR") }
  expect problems(shipment([line(1, 1), in_euros], cash(0))) == [Problem.on_line(1, missing)]
  expect problems(shipment([line(1, 1)], cash(5, "EUR"))) == [Problem.on_request(missing)]
}

test "goods need a value" {
  expect problems(shipment([line(0, 1)], cash(5))) == [Problem.on_line(0, :no_value)]
}

test "the heaviest and dearest consignment is shared exactly, and a dearer one is refused" {
  lines = List.filled(request.max_lines, line(500_000_000, kg: 1_000_000_000))
  freight = cash(50_000_000_000)
  expect freights(value(shipment(lines, freight), [])).all(share => share == 500_000_000)
  expect problems(shipment(lines, freight, cash(0.01))) == [Problem.on_request(:too_large)]
}
