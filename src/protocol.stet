// A request is one JSON object in one datagram, and so is its reply. Nothing is remembered between
// them, so a client whose datagram is lost just sends it again.
import json { Json }
import ./problem { NotQuoted }
import ./quote { Quote }
import ./request { Request }
import ./tariff { Tariff }

pub const max_datagram_size = 65_507  // the most that UDP carries over IPv4

data BadRequest { message: Text }

type Outcome = quoted(Quote) | not_quoted(NotQuoted) | bad_request(BadRequest)
Outcome is Json { tag = :member("status") }

fn outcome_of(tariff: Tariff, datagram: [u8]) -> Outcome {
  request = json.decode_strict<Request>(datagram) catch e {
    return :bad_request(BadRequest { message: e.public_message() })
  }

  :quoted(quote.quote(tariff, request) catch refusal { return :not_quoted(refusal) })
}

pub fn reply_to(tariff: Tariff, datagram: [u8]) -> Text {
  json.encode(outcome_of(tariff, datagram))
}
