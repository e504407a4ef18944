// Tries the built server on real sockets, with a tariff of national size and the largest requests.
// It runs in an empty folder, with the program's path in PROGRAM and a free port in PORT.
import exec
import io
import json
import net
import settings
import tasks
import unix

const code_count = 15_000
const namesake_count = 60_000
const max_datagram_size = 65_507

// The codes are spread over 97 chapters.
fn code_at(index: Int) -> Text { "{(index % 97 + 1).zero_pad(2)}{index.zero_pad(10)}" }

// India's goods are at 2% under a preference that lists every code, and each has a surcharge of 1%.
// Turkey's have twenty surcharges. Sri Lanka has 60,000 preferences of one name, each on its own
// code, and that name also covers all of Nepal's goods.
fn origin_lists() -> Text {
  codes = List.filled_by(code_count, index => json.quote(code_at(index)))
  var surcharges = List<Text>()
  for index, code in codes {
    surcharges.push(by_origin("dumping-{index}", "IN", [code], 1))
  }

  chapters = List.filled_by(97, index => json.quote((index + 1).zero_pad(2)))
  for index in 0..20 {
    surcharges.push(by_origin("safeguard-{index}", "TR", chapters, 1))
  }

  var preferences = List.filled_by(
    namesake_count,
    index => by_origin("asia", "LK", [json.quote(code_at(index))], 3),
  )
  preferences += [by_origin("asia", "NP", chapters, 4), by_origin("india", "IN", codes, 2)]
  "\"preferences\":[{preferences.join(",")}],\"surcharges\":[{surcharges.join(",")}]"
}

fn by_origin(name: Str, origin: Str, codes: [Text], percent: Int) -> Text {
  head = "\"name\":\"{name}\",\"from\":\"2020-01-01\",\"origins\":[\"{origin}\"]"
  "\{{head},\"codes\":[{codes.join(",")}],\"rate\":\{\"percent\":{percent}}}"
}

// Each code has three past rates, and is now at 5%.
fn large_tariff() -> Text {
  var entries = List<Text>()
  for index in 0..code_count {
    head = "\{\"code\":\"{code_at(index)}\",\"description\":\"{"goods ".repeat(30)}\""
    for year in 2024..2027 {
      dates = "\"from\":\"{year}-01-01\",\"through\":\"{year}-12-31\""
      entries.push("{head},{dates},\"rate\":\{\"percent\":9}}")
    }

    entries.push("{head},\"from\":\"2027-01-01\",\"rate\":\{\"percent\":5}}")
  }

  // A preference's code may end in 00 only if it has had an entry.
  lapsed = `"from":"2020-01-01","through":"2020-12-31","rate":{"percent":9}`
  for index in code_count..namesake_count by 100 {
    entries.push("\{\"code\":\"{code_at(index)}\",{lapsed}}")
  }

  "\{\"entries\":[{entries.join(",")}],{origin_lists()}}"
}

// A hundred lines of 999 dirhams, with a dirham of freight on each.
fn largest_request(id: Str, code: fn(Int) -> Text) -> Text {
  rest = `"value":{"amount":999,"currency":"AED"},"kg":1,"origin":"CN"`
  lines = List.filled_by(100, i => "\{\"code\":\"{code(i)}\",{rest}}").join(",")
  head = `"date":"2027-01-07","freight":{"amount":100,"currency":"AED"}`
  "\{\"id\":\"{id}\",{head},\"lines\":[{lines}]}".pad_end(max_datagram_size)
}

fn ask(port: net.Port, request: Str) -> Text {
  :ok(socket) = Udp.connect("127.0.0.1", port) else panic("no socket")
  if Udp.write(socket, request) is not :sent { panic("the request wasn't sent") }
  var reply = List<u8>()
  received = tasks.limit_waits(30s, () => Udp.receive(socket, edit reply, max_datagram_size))
  if received is not :ok(_, _) { panic("no reply") }
  reply.utf8_lossy()
}

fn main() {
  program = Env.get("PROGRAM") else panic("PROGRAM isn't set")
  port = settings.port("PORT") else panic("PORT isn't set")
  io.save("tariff.json", large_tariff())
  command = exec.any_program(program, ["--listen", "127.0.0.1:{port}", "--tariff", "tariff.json"])
  :started(server) = exec.start(command, exec.Start { output: :pipe, error: :inherit })
    else panic("the server didn't start")
  launched = Clock.monotonic()
  if Exec.stream(server, :output)?.next() is none { panic("the server didn't start") }
  if Clock.monotonic() - launched > 10s { panic("the server was slow to start") }

  // Two of the largest datagrams fit in the smallest usual socket buffer, so neither is lost.
  for round in 0..5 {
    _ = tasks.map_index(2, clerk => {
      id = "{round}-{clerk}"
      reply = ask(port, largest_request(id, i => code_at(i * 149 + round)))
      if not reply.starts_with("\{\"status\":\"quoted\",\"id\":\"{id}\",\"duty\":5000.00,") {
        panic("wrong quote")
      }
    })
  }

  from_china = largest_request("origin", i => code_at(i * 149))
  if not ask(port, from_china.replace("CN", "IN")).contains(`"id":"origin","duty":3000.00,`) {
    panic("wrong quote with a preference and a surcharge")
  }

  if not ask(port, from_china.replace("CN", "LK")).contains(`"id":"origin","duty":3000.00,`) {
    panic("wrong quote with many preferences of one name")
  }

  if not ask(port, from_china.replace("CN", "TR")).contains(`"problems":[{"problem":"too_long"}]`) {
    panic("a quote with 2,000 surcharges wasn't too long")
  }

  delivered =
    from_china.replace(`"kg"`, `"freight_included":true,"kg"`).first_bytes(max_datagram_size)
  if not ask(port, delivered).contains(`"problems":[{"problem":"no_line_for_freight"}]`) {
    panic("freight with no line to take it wasn't refused")
  }

  (before, after) = delivered.cut_text("true")
  all_but_first =
    "{before}false{after else panic("no line is marked")}".first_bytes(max_datagram_size)
  quoted = ask(port, all_but_first)
  if quoted.count(`"goods":999.00,"freight":100.00,`) != 1
      or quoted.count(`"freight":0.00,`) != 99 {
    panic("the one unmarked line didn't get all of the freight")
  }

  for chapter in ["01", "020000000000"] {
    asked = json.parse(ask(port, largest_request("short", _ => chapter)))
    last = asked.at("problems").item(99)
    if last.at("problem").text() != "code_too_short" or last.at("more").int() != 135 {
      panic("a chapter wasn't asked about")
    }
  }

  // On Windows, :term is a kill.
  stopped = exec.stop(server, :term, 10s)
  if stopped is not :exited(0) and Process.system() is not :windows {
    panic("the server didn't stop cleanly")
  }
}
