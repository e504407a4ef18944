// These tests run the real main on a simulated network and clock.
import tasks
import server/scenarios { checkpoint, run_command, send_sigterm, udp_connect_to, write_bytes }
import ./helpers/clerk { Shipment, goods }
import ./helpers/tariffs { tiles }

with scenarios

const tariff_file = `
  {"entries":[
    {"code":"84","from":"2020-01-01","rate":{"percent":5}},
    {"code":"8471","from":"2020-01-01","rate":{"percent":0}}
  ]}
  `

fn with_server(scenario: fn()) {
  scenarios.run(
    main,
    settings: ["--listen", "127.0.0.1:8090", "--tariff", "tariff.json"],
    files: [("tariff.json", tariff_file)],
    scenario,
  )
}

// Sends one datagram, and returns the reply, or an empty text if there's none within a second.
fn send(client: Str, datagram: Str) -> Text {
  udp_connect_to(client, 8090)
  write_bytes(client, datagram, 1s).bytes().utf8_lossy()
}

fn ask(client: Str, code: Str, dirhams: Int = 1000) -> Text {
  send(client, Shipment { lines: [goods(code, dirhams: dirhams)] }.json())
}

test "a request gets a quote" {
  with_server(() => {
    expect ask("clerk", "8450").starts_with(`{"status":"quoted","duty":50.00,`)
  })
}

test "goods that the tariff doesn't list get no quote" {
  with_server(() => {
    expect ask("clerk", "0803")
      == `{"status":"not_quoted","problems":[{"problem":"no_entry","line":1}]}` + "\n"
  })
}

test "the server asks for a more detailed code" {
  with_server(() => {
    expect ask("clerk", "84")
      .ends_with(`[{"problem":"code_too_short","line":1,"longer_codes":["8471"],"more":0}]}` + "\n")
  })
}

test "a bad request is refused, and the server carries on" {
  with_server(() => {
    expect ask("clerk", "803").starts_with(`{"status":"bad_request"`)
    expect ask("clerk", "8450").starts_with(`{"status":"quoted"`)
  })
}

test "a stray datagram gets no reply" {
  with_server(() => { expect send("stranger", "hello".repeat(100)) == "" })
}

test "a small datagram gets a small reply, even after a large one from the same sender" {
  with_server(() => {
    small = `{"lines":[{}]}  `
    expect send("victim", small.pad_end(5000)).size > 3 * small.size
    notice = send("victim", small)
    expect notice.starts_with(`{"status":"needs_padding"`) and notice.size <= 3 * small.size
  })
}

test "the limit on a reply goes by the bytes that were sent, and not one more or fewer" {
  with_server(() => {
    small = `{"lines":[{}]}`
    size = send("clerk", small.pad_end(5000)).size.ceil_div(3)
    expect send("clerk", small.pad_end(size)).starts_with(`{"status":"bad_request"`)
    expect send("clerk", small.pad_end(size - 1)).starts_with(`{"status":"needs_padding"`)
  })
}

test "clerks who ask at the same time each get their own quote, and the same one again" {
  with_server(() => {
    replies = simulate(only: [], () => {
      tasks.map_index(3, i => ask("clerk-{i}", "8450", 100 * (i + 1)))
    })

    for i, reply in replies {
      expect reply.starts_with("\{\"status\":\"quoted\",\"duty\":{5 * (i + 1)}.00,")
      expect ask("clerk-{i}", "8450", 100 * (i + 1)) == reply
    }
  })
}

test "the server doesn't start without a tariff that it can read" {
  scenarios.run(main, autostart: false, files: [("bad.json", `{"entry":[]}`)], () => {
    ended = run_command("--listen 127.0.0.1:8090 --tariff {each("bad.json", "missing.json")}")
    expect ended.exit_code == 2 and ended.stderr.contains("can't use the tariff")
  })
}

test "the server doesn't start with an exemption, a preference or a surcharge that's unclear" {
  raised = tiles.replace("2020-01-01", "2027-01-07").replace("23.5", "30")
  gulf = `{"name":"gulf","from":"2020-01-01"}`
  (list, items, told): (Str, Text, Str) = each(
    ("surcharges", "{tiles},{raised}", "tiles"),
    ("surcharges", tiles.replace(`"origins":["CN","IN"],`, ""), "origins"),
    ("surcharges", tiles.replace(`"rate"`, `"documents":["permit"],"rate"`), "surcharges[0]"),
    ("surcharges", tiles.replace("6907", "6907.00"), "tiles lists 690700"),
    ("preferences", "{tiles},{raised}", "two preferences named tiles"),
    ("preferences", `{"name":"india","from":"2020-01-01","rate":{"percent":2}}`, "no conditions"),
    ("surcharges", tiles.replace(`"codes":["6907"],`, ""), `"surcharges[0].codes": is needed`),
    ("exemptions", tiles, "exemptions[0]"),
    ("exemptions", gulf, "the exemption gulf has no conditions, so nothing would pay duty\n"),
    (
      "preferences",
      gulf.replace("}", `,"rate":{"percent":2}}`),
      "the preference gulf has no conditions\n",
    ),
  )
  unclear = "\{\"entries\":[],\"{list}\":[{items}]}"
  scenarios.run(main, autostart: false, files: [("unclear.json", unclear)], () => {
    ended = run_command("--listen 127.0.0.1:8090 --tariff unclear.json")
    expect ended.exit_code == 2 and ended.stderr.contains(told)
  })
}

test "the server stops when it's told to" {
  with_server(() => {
    since = checkpoint()
    send_sigterm()
    expect since.exit_codes() == [0]
  })
}
