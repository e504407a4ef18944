// Writes requests as a clerk would, and sums up their replies.
import json { quote }
import ../protocol
import ../tariff
import ./json_text { array, object }
import ./tariffs { sample_tariff }

fn money(amount: Str, currency: Str = "AED") -> Text {
  object([("amount", amount), ("currency", quote(currency))])
}

// One line of a request.
pub fn goods(
  code: Str,
  origin: Str = "DE",
  documents: [Text] = [],
  dirhams: Int = 10_000,
  kg: Int = 1000,
  m2: Int? = none,
) -> Text {
  object([
    ("code", quote(code)),
    ("value", money("{dirhams}")),
    ("kg", "{kg}"),
    ("origin", quote(origin)),
    ("quantity", m2.map(count => object([("count", "{count}"), ("unit", quote("m2"))]))),
    ("documents", if documents.is_empty() { none } else { array(documents) }),
  ])
}

// Marks a line as having its freight in its price.
pub fn marked(line: Str, mark: Str = "true") -> Text { "\{\"freight_included\":{mark},{line[1..]}" }

// A request. A field that's none is left out.
pub data Shipment {
  lines: List<Text>,
  id: Text? = none,
  date: Text = "2027-01-07",
  freight: Text = "0",
  freight_currency: Text = "AED",
  freight_by: Text? = none,
  insurance: Text? = none,
}

pub fn Shipment.json(self) -> Text {
  object([
    ("id", @id.map(id => quote(id))),
    ("date", quote(@date)),
    ("freight", money(@freight, @freight_currency)),
    ("freight_by", @freight_by.map(basis => quote(basis))),
    ("insurance", @insurance.map(amount => money(amount))),
    ("lines", array(@lines)),
  ])
}

pub fn Shipment.reply(self, tariff_file: [u8] = sample_tariff, pad_to: Int = 0) -> Text {
  protocol.reply_to(tariff.parse(tariff_file), @json().pad_end(pad_to)) else panic("no reply")
}

// Sends the request again with padding, if it's asked to.
pub fn Shipment.padded_reply(self, tariff_file: [u8]) -> Text {
  first = @reply(tariff_file)
  @reply(tariff_file, json.parse(first).at("pad_to").opt_int() else return first)
}

// Asks about 10,000 dirhams of goods. Returns the line's code, duty, entry and any exemption, or
// else its problem.
pub fn ask_about(
  tariff_file: [u8],
  code: Str,
  origin: Str = "GB",
  date: Str = "2027-01-07",
) -> Text {
  reply = json.parse(Shipment { lines: [goods(code, origin)], date }.reply(tariff_file))
  status = reply.at("status").text()
  if status == "bad_request" { return "bad_request: {reply.at("message").text()}" }
  if status != "quoted" { return reply.at("problems").json() }
  line = reply.at("lines").item(0)
  entry = line.at("entry").at("code").text()
  quoted = "{line.at("code").text()} pays {line.at("duty").json()} under {entry}"
  if line.at("basis").text() != "exemption" { return quoted }
  "{quoted}, exempt as {line.at("exemption").text()}"
}

// This and those below are the `problems` of a request whose only line can't be quoted.
pub fn asks_for(longer_codes: [Text], more: Int = 0) -> Text {
  listed = array(longer_codes.map(code => quote(code)))
  "[\{\"problem\":\"code_too_short\",\"line\":1,\"longer_codes\":{listed},\"more\":{more}}]"
}

pub fn needs(unit: Str) -> Text {
  "[\{\"problem\":\"needs_quantity\",\"line\":1,\"unit\":\"{unit}\"}]"
}

pub const too_large = `[{"problem":"too_large","line":1}]`
pub const no_entry = `[{"problem":"no_entry","line":1}]`

// Lists one figure of each line's customs value.
pub fn column(reply: Str, figure: Str) -> Text {
  quoted = json.parse(reply)
  quoted.at("lines").items().map(line => line.at("customs_value").at(figure).json()).join(" ")
}

// Shows a quote's duties as a sum.
pub fn duties(reply: Str) -> Text {
  quoted = json.parse(reply)
  of_lines = quoted.at("lines").items().map(line => line.at("duty").json())
  "{of_lines.join(" + ")} = {quoted.at("duty").json()}"
}

// A quoted line's duty, and the reasons for it.
pub fn summary(line: json.Node) -> Text {
  var words = "{line.at("duty").json()} by {line.at("basis").text()}"
  if line.get("exemption") is some(name) { words += ", exempt as {name.text()}" }
  if line.get("preference") is some(used) { words += ", under {used.at("name").text()}" }
  if line.get("surcharges") is some(paid) {
    words += ", with"
    for one in paid.items() {
      words += " {one.at("name").text()} {one.at("amount").json()}"
    }
  }

  words
}
