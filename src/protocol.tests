import ./charge
import ./entries
import ./money
import ./helpers/clerk { Shipment, goods, summary }
import ./helpers/samples
import ./helpers/tariffs { sample_tariff, tariff_with }
import ./surcharges
import ./valuation

fn desk(description: Str = "Machinery") -> Tariff {
  tariff.parse(
    `{"entries":[{"code":"84","from":"2020-01-01","rate":{"percent":5},"description":`
      + json.quote(description)
      + "}]}"
  )
}

const washer = goods("8450", "KR", dirhams: 1000, kg: 60)
const one_washer = Shipment { id: "q1", freight: "100", lines: [washer] }

fn answer(tariff: Tariff, datagram: Str) -> Text { reply_to(tariff, datagram) else "" }

test "a quote has the request's id, the totals, and each line's duty and entry" {
  figures = `"customs_value":{"goods":1000.00,"freight":100.00,"insurance":0.00,"total":1100.00}`
  expect answer(desk(), one_washer.json())
    == `{"status":"quoted","id":"q1","duty":55.00,`
      + figures
      + `,"lines":[{"code":"8450","duty":55.00,"basis":"rate",`
      + figures
      + `,"entry":{"code":"84","description":"Machinery","from":"2020-01-01",`
      + `"rate":{"percent":5.0000}}}]}`
      + "\n"
}

test "every line that can't be quoted is named, and no total is given" {
  bananas = washer.replace("8450", "0803")
  expect answer(desk(), Shipment { ..one_washer, lines: [bananas, washer, bananas] }.json())
    == `{"status":"not_quoted","id":"q1","problems":`
      + `[{"problem":"no_entry","line":1},{"problem":"no_entry","line":3}]}`
      + "\n"
}

test "a bad request's refusal has its id, and says where the mistake is" {
  (right, wrong, place) = each(
    ("8450", "845", "lines[0].code"),
    (`"kg":60`, `"kg":0`, "lines[0].kg"),
    ("1000", "1000.001", "lines[0].value"),
    ("KR", "Korea", "lines[0].origin"),
    ("2027-01-07", "2027-02-29", "date"),
    (`"freight"`, `"frieght"`, "frieght"),
  )
  reply = answer(desk(), one_washer.json().replace(right, wrong))
  expect reply.starts_with(`{"status":"bad_request","id":"q1",`) and reply.contains(place)
}

test "bananas aren't quoted as tin when a spreadsheet has turned 0803.90 into 803.9" {
  tin = tariff.parse(`{"entries":[{"code":"80","from":"2020-01-01","rate":{"percent":5}}]}`)
  reply = answer(tin, one_washer.json().replace("8450", "803.9"))
  expect reply.starts_with(`{"status":"bad_request"`) and reply.contains("lines[0].code")
}

test "a request has from one to a hundred lines" {
  (count, status) = each((0, "bad_request"), (100, "quoted"), (101, "bad_request"))
  sent =
    Shipment { ..one_washer, lines: List.filled(count, washer) }.json().pad_end(max_datagram_size)
  expect answer(desk(), sent).starts_with("\{\"status\":\"{status}\"")
}

test "a long reply is sent only to a request that's padded to a third of its size" {
  wordy = desk("x".repeat(2000))
  sent = one_washer.json()
  notice = json.parse(answer(wordy, sent))
  expect notice.at("status").text() == "needs_padding" and notice.at("id").text() == "q1"
  size = notice.at("pad_to").int()
  expect answer(wordy, sent.pad_end(size)).starts_with(`{"status":"quoted"`)
  expect answer(wordy, sent.pad_end(size - 1)).starts_with(`{"status":"needs_padding"`)
}

test "a datagram that's cut off after a backslash is asked for padding just once" {
  sent = `{"lines":[{"code":"84\`
  notice = answer(desk(), sent)
  expect notice == `{"status":"needs_padding","pad_to":23}` + "\n"
  reply = answer(desk(), sent.pad_end(23))
  expect reply.starts_with(`{"status":"bad_request"`) and reply.size <= 3 * 23
}

// The datagram is a request up to some byte, followed by anything.
test "wherever a datagram breaks off, padding it as asked gets its real reply" (ending: List<u8>) {
  whole = `{"lines":[{"code":"8\u0034\ud83d\ude00é\"","kg":-1.5e+3,"origin":null}],"id":"q\n"}`
  for size in 0..=whole.size {
    sent = concat([whole.bytes[..size], ending])
    first = reply_to(desk(), sent) else continue
    real = reply_to(desk(), concat([sent, " ".repeat(1000)])) else panic("no reply")
    expect not real.starts_with(`{"status":"needs_padding"`)
    if first == real { continue }
    pad_to = json.parse(first).at("pad_to").int()
    expect reply_to(desk(), concat([sent, " ".repeat(pad_to - sent.size)])) == real
  }
}

test "what isn't a request gets no reply, and nor does one of the server's own replies" {
  expect reply_to(desk(), each("", "\{}", "GET / HTTP/1.1".pad_end(500))) is none
  cut_off = `{"lines":[{`
  no_lines = Shipment { ..one_washer, lines: [] }
  sent = each(one_washer.json(), no_lines.json(), cut_off.pad_end(20), cut_off.pad_end(500))
  expect reply_to(desk(), answer(desk(), sent).pad_end(500)) is none
  expect answer(desk(), sent) != ""
}

test "a bad request is refused as long as it has its lines or its freight" {
  misspelled = each(`"lines"`, `"freight"`)
  sent = one_washer.json().replace(misspelled, `"oops"`).replace(":", each(":", " :\n"))
  expect answer(desk(), sent).starts_with(`{"status":"bad_request","id":"q1",`)
}

test "another server's error gets no reply, since it would send the same again" {
  complaint = `{"jsonrpc":"2.0","error":{"code":-32600,"message":"Invalid Request"},"id":null}`
  expect reply_to(desk(), complaint) is none
}

test "an error that only names lines or freight gets no reply" {
  complaint = each(
    `{"errors":{"customer":"is required","lines":"is required"}}`,
    `{"lines":["is required"],"freight":["is required"]}`,
    `{"lines":`,
  )
  expect reply_to(desk(), complaint.pad_end(500)) is none
}

test "a bad request is refused if it has the start of a line or of its freight" {
  sent = each(`{"lines" : [ {"code":"69`, `{"freight":{"amount":0,"currency":"AED"},"lines":[]}`)
  expect answer(desk(), sent.pad_end(500)).starts_with(`{"status":"bad_request"`)
}

// How a server for some other protocol might answer all that it's sent.
type Stranger =
  | fixed_error(Text)
  | not_quite_json
  | repeats_the_id
  | quotes_it
  | wraps_it
  | adds_a_member
  | indents_it

fn Stranger.answer(self, received: Str) -> Text {
  match self {
    :fixed_error(message) => `{"error":` + json.quote(message) + "}"
    :not_quite_json => "\{'error': 'unknown command', 'date': '2027-01-07'}"
    :repeats_the_id => {
      id = json.try_decode<Envelope>(received)?.id else ""
      `{"id":` + json.quote(id) + `,"error":"unknown command"}`
    }
    :quotes_it => `{"error":"unknown command","got":` + json.quote(received) + "}"
    :wraps_it => `{"error":"unknown command","got":` + received + "}"
    :adds_a_member => `{"ok":false,` + received[1..]
    :indents_it => "\{\n  " + received[1..]
  }
}

// The forger chooses the id, and may make it look like a part of a request.
test "a request that's forged in another server's name draws at most two replies" (
  stranger: Stranger,
) {
  id = json.quote(each("q1", "lines", `"lines":`, `"freight":`))
  code = each("8450", "0803", "not a code")
  forged = one_washer.json().replace("8450", code).replace(`"q1"`, id)
  first = reply_to(desk(), forged) else panic("a request is answered")
  second = reply_to(desk(), stranger.answer(first)) else return
  expect reply_to(desk(), stranger.answer(second)) is none
}

// Another server's complaint about one of its own fields, which may be named like one of ours.
type FieldName = lines | freight | airlines | freight_by | errors

table Complaint   | tokens: [Str] {
  words           | [`"is required"`]
  number          | ["3"]
  null            | ["null"]
  empty_list      | ["[", "]"]
  list_of_words   | ["[", `"is required"`, ",", `{`, "}", "]"]
  list_of_lists   | ["[", "[", `{`, "}", "]", "]"]
  list_of_objects | ["[", `{`, `"code"`, ":", `"blank"`, "}", "]"]
  object          | [`{`, `"code"`, ":", `"blank"`, "}"]
  quoted_request  | [`"send \"lines\":[{}] and \"freight\":{}"`]
}

// A peer that always sends the same error keeps an exchange going for as long as it's answered.
test "an error is answered only if its lines or its freight have the shape of a request's" (
  fields: List<(FieldName, Complaint)>,
) {
  var tokens: List<Text> = [`{`, `"errors"`, ":", `{`, `"customer"`, ":", "null"]
  for (field, complaint) in fields {
    tokens += [",", json.quote(field.name), ":"]
    for token in complaint.tokens { tokens.push(token) }
  }

  error = tokens.join(each("", " ", "\r\n\t")) + each("}}", "")
  is_like_a_request = fields.has((:lines, :list_of_objects)) or fields.has((:freight, :object))
  expect (reply_to(desk(), error.pad_end(500)) is not none) == is_like_a_request
}

test "a damaged request gets no long reply, and can't set two servers answering each other" (
  at: u8,
  removed: u8,
  inserted: List<u8>,
) {
  whole = one_washer.json().into_bytes()
  sent = concat([whole.first_items(at), inserted, whole[min(Int(at) + removed, whole.size)..]])
  reply = reply_to(desk(), sent) else ""
  expect reply.size <= 3 * sent.size
  expect reply_to(desk(), reply) is none
}

const mark: [u8] = [0xef, 0xbb, 0xbf]

test "a request is answered after one byte-order mark, but not after two, and a reply never is" {
  ceramics = tariff.parse(tariff_with())
  (code, start) = each(
    ("6910", `{"status":"quoted","id":"q1","duty":500.00,`),
    ("691", `{"status":"bad_request","id":"q1",`),
  )
  sent = Shipment { id: "q1", lines: [goods(code)] }.json()
  reply = answer(ceramics, sent)
  expect reply.starts_with(start)
  expect reply_to(ceramics, concat([mark, sent])) == reply
  expect reply_to(ceramics, concat([mark, mark, sent])) is none
  expect reply_to(ceramics, concat([mark, reply])) is none
}

test "white space may come before a request, but not before its byte-order mark" {
  ceramics = tariff.parse(tariff_with())
  sent = Shipment { lines: [goods("6910")] }.json()
  reply = answer(ceramics, sent)
  expect reply.starts_with(`{"status":"quoted","duty":500.00,`)
  expect reply_to(ceramics, concat([" \r\n\t", sent])) == reply
  expect reply_to(ceramics, concat([mark, "\r\n", sent])) == reply
  expect reply_to(ceramics, concat([" ", mark, sent])) is none
}

// The datagram is a request up to some byte, so some are too small for a reply or need padding.
test "a byte-order mark counts for just as much as three spaces of padding" (ending: List<u8>) {
  wordy = desk("x".repeat(each(1, 2000)))
  whole = each("", "\r\n") + each(one_washer.json(), `{"lines":[{"code":"84\u0035"}]}`)
  for size in 1..=whole.size {
    sent = concat([whole.bytes[..size], ending])
    expect reply_to(wordy, concat([mark, sent])) == reply_to(wordy, concat([sent, "   "]))
    expect reply_to(wordy, concat([" ", mark, sent])) is none
  }
}

test "descriptions are left out if a quote wouldn't fit in a datagram with them" {
  sent =
    Shipment { ..one_washer, lines: List.filled(100, washer) }.json().pad_end(max_datagram_size)
  expect answer(desk("x".repeat(400)), sent).count("description") == 100
  reply = answer(desk("x".repeat(500)), sent)
  expect reply.starts_with(`{"status":"quoted"`) and not reply.contains("description")
}

fn is_sent_whole(outcome: Outcome) -> Bool {
  reply = encode_to_fit("\0".repeat(64), outcome)
  reply.size <= 65_507 and not reply.ends_with(`"problems":[{"problem":"too_long"}]}` + "\n")
}

test "the longest replies with no preference or surcharge fit in a datagram" {
  longest = "x".repeat(32)
  most = money.Amount(100_000_000_000)
  price = charge.Charge.per_unit(charge.UnitPrice { unit: longest, dirhams: 900_000_000_000_000 })
  code = samples.code("123456789012")
  date = samples.day("2027-01-07")
  third = money.Amount(30_000_000_000)
  customs_value = valuation.Valuation {
    goods: third,
    freight: third,
    insurance: third,
    total: third * 3,
  }

  entry = entries.Entry {
    code,
    description: longest.repeat(99),
    from: date,
    through: date,
    rate: price,
    minimum: price,
  }

  line = quote.QuotedLine {
    code,
    duty: most,
    basis: :exemption,
    exemption: longest,
    preference: none,
    customs_value,
    entry,
  }

  lines = List.filled(request.max_lines, line)
  codes = List.filled_by(9999, i => samples.code("12345678{i.zero_pad(4)}"))
  too_short = problem.Problem.on_line(99, :code_too_short(problem.LongerCodes.of(codes)))
  outcome: Outcome = each(
    :quoted(Quote { duty: money.Aed(most) * 100, customs_value, lines }),
    :not_quoted(NotQuoted { problems: List.filled(request.max_lines, too_short) }),
  )
  expect is_sent_whole(outcome)
}

// The parts are generated, so this also covers a field or a problem that's added later.
test "a hundred of any line or problem get a reply that fits, and only origin makes one too long" (
  line: quote.QuotedLine,
  refusal: problem.Problem,
  duty: money.Aed,
) {
  var wordy = line
  wordy.entry.description = "x".repeat(700)
  if each(false, true) {
    wordy.preference = none
    wordy.surcharges.clear()
  }

  outcome: Outcome = each(
    :quoted(Quote {
      duty,
      customs_value: line.customs_value,
      lines: List.filled(request.max_lines, wordy),
    }),
    :not_quoted(NotQuoted { problems: List.filled(request.max_lines, refusal) }),
  )
  expect encode_to_fit("\0".repeat(64), outcome).size <= 65_507
  if outcome is :not_quoted(_) or (wordy.preference is none and wordy.surcharges.is_empty()) {
    expect is_sent_whole(outcome)
  }
}

test "a quote may fill a datagram without its descriptions, but is too long with one more byte" {
  var quoted = quote.quote(desk(), json.decode<Request>(one_washer.json()))
  paid = surcharges.PaidSurcharge { name: "tiles", rate: :percent(1), amount: 0 }
  var bare = copy quoted
  bare.lines[0].entry.description = none
  bare.lines[0].surcharges = List.filled(1000, paid)
  while encode("", :quoted(bare)).size < 65_507 - 60 { bare.lines[0].surcharges.push(paid) }
  quoted.lines[0].surcharges = bare.lines[0].surcharges
  id = "x".repeat(65_507 - encode("", :quoted(bare)).size)
  expect encode_to_fit(id, :quoted(quoted)) == encode(id, :quoted(bare))
  expect encode_to_fit("{id}x", :quoted(quoted))
    == "\{\"status\":\"not_quoted\",\"id\":\"{id}x\",\"problems\":[\{\"problem\":\"too_long\"}]}\n"
}

const sample_request: [u8] = embed "../examples/request.json"
const tiles_request: [u8] = embed "../examples/tiles.json"

// The washers are worth 4100.00, with 44.07 of freight and 27.95 of insurance, and pay 5% of that.
test "README's example is charged by a rate, a minimum and an exemption" {
  reply = json.parse(reply_to(tariff.parse(sample_tariff), sample_request) else "")
  var charged = List<Text>()
  for line in reply.at("lines").items() {
    charged.push("{line.at("duty").json()} {line.at("basis").text()}")
  }

  expect charged == ["208.60 rate", "1000.00 minimum", "0.00 exemption"]
  expect reply.at("lines").item(2).at("exemption").text() == "gcc-origin"
  expect reply.at("duty").json() == "1208.60"
}

test "README's tiles get a preference and pay a surcharge" {
  reply = json.parse(reply_to(tariff.parse(sample_tariff), tiles_request) else "")
  expect summary(reply.at("lines").item(0))
    == "2550.00 by preference, under india, with tiles 2350.00"
}
