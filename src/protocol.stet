// A request is one JSON object in one datagram, and so is its reply. Nothing is remembered between
// them, so a client whose datagram is lost just sends it again.
part proofs/protocol

import format
import json { Json }
import ./problem { NotQuoted, Problem }
import ./quote { Quote }
import ./request { Id, Request }
import ./tariff { Tariff }

pub const max_datagram_size = 65_507  // the most that UDP carries over IPv4

// A sender's address can be forged, so a reply is at most this many times the size of its request,
// as in QUIC. A client gets a longer one by padding its request with spaces.
const max_growth = 3

const max_message_size = 300  // A message can quote the request.

const byte_order_mark: [u8] = [0xef, 0xbb, 0xbf]  // Some Windows tools add one unseen.

data BadRequest { message: Text }
data Padding { pad_to: Int }

type Outcome =
  | quoted(Quote)
  | not_quoted(NotQuoted)
  | bad_request(BadRequest)
  | needs_padding(Padding)

Outcome is Json { tag = :member("status") }

data Reply is Json { id: Id?, outcome: format.Flat<Outcome> }

// This can often be read even from a bad request, so that its refusal can be matched to it.
data Envelope is Json { id: Id? }

// Every reply begins with its status. Two servers that answered each other's would never stop.
fn is_request(datagram: [u8]) -> Bool {
  datagram.trim_start().starts_with("\{") and not datagram.starts_with(`{"status":`)
}

// White space may come before each of the symbols.
fn starts_with_symbols(text: [u8], symbols: [u8]) -> Bool {
  var rest = text
  for symbol in symbols {
    rest = rest.trim_start().strip_prefix([symbol]) else return false
  }

  true
}

// Whether the name comes in quotes before these symbols, even if the text isn't quite JSON.
fn has_field(text: Str, name: Str, symbols: Str) -> Bool {
  text.split_text(json.quote(name))[1..].any(after => starts_with_symbols(after, symbols))
}

// Returns none for what may be another server's error, since refusing it would draw one more.
fn outcome_of(tariff: Tariff, datagram: [u8]) -> Outcome? {
  request = json.decode_strict<Request>(datagram) catch e {
    text = datagram.utf8_lossy()
    if not has_field(text, "lines", `:[{`) and not has_field(text, "freight", `:{`) { return none }
    return :bad_request(BadRequest { message: e.public_message().first_bytes(max_message_size) })
  }

  :quoted(quote.quote(tariff, request) catch refusal { return :not_quoted(refusal) })
}

fn encode(id: Id?, outcome: Outcome) -> Text {
  json.encode(Reply { id, outcome: format.Flat(outcome) }) + "\n"
}

// Descriptions make room if need be. Nothing else does, since a quote has to show every surcharge.
fn encode_to_fit(id: Id?, take outcome: Outcome) -> Text {
  in_full = encode(id, outcome)
  if in_full.size <= max_datagram_size { return in_full }
  if edit outcome is :quoted(quoted) {
    for edit line in quoted.lines { line.entry.description = none }
  }

  shortened = encode(id, outcome)
  if shortened.size <= max_datagram_size { return shortened }

  // json.encode claims nothing about its size, so the proof needs this test.
  refusal = encode(id, :not_quoted(NotQuoted { problems: [Problem.on_request(:too_long)] }))
  if refusal.size > max_datagram_size { panic("one problem fits in a datagram") }
  refusal
}

// Returns none if the datagram should get no reply.
pub fn reply_to(tariff: Tariff, datagram: [u8]) -> Text? {
  claim if result is some(sent) { sent.size <= min(3 * datagram.size, 65_507) }

  // If the padding were read, it could lengthen the message about JSON that breaks off.
  unpadded = datagram.trim_end_chars(" ")
  content = unpadded.strip_prefix(byte_order_mark) else unpadded
  if not is_request(content) { return none }
  id = json.try_decode<Envelope>(content.utf8_lossy())?.id
  reply = encode_to_fit(id, try outcome_of(tariff, content))
  allowance = max_growth * datagram.size
  if reply.size <= allowance { return reply }
  notice = encode(id, :needs_padding(Padding { pad_to: reply.size.ceil_div(max_growth) }))
  if notice.size <= allowance { notice } else { none }
}
