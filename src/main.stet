// duty-quote --listen HOST:PORT --tariff FILE
//
// A UDP server that estimates the customs duty on goods leaving a free zone.

must only panic explicitly

import cli
import io
import net
import serving
import tasks
import ./protocol
import ./tariff { Tariff }

// Nobody can use the server to flood someone else: all that it sends is an answer to a datagram.
claim never uses network except [net.listen_udp, Udp.receive, Udp.reply]
claim never uses Udp.reply except [answer]
claim never uses answer except [serve]

data Options is cli.Cli {
  listen: net.Address,  // where clerks send their requests
  tariff: cli.File,     // the desk's tariff, in JSON
}

data Datagram { sender: net.Peer, bytes: List<u8> }

fn next_datagram(socket: net.Socket) -> tasks.Next<Datagram> {
  claim before Udp.receive(_, into, _) { into.is_empty() }
  claim if result is :ok(_) { Udp.receive returned :ok(_, _) }
  claim every Udp.receive(_, received, _) returned outcome {
    if outcome is :ok(_, from) {
      result is :ok(datagram) and datagram.sender == from and datagram.bytes == received
    }
  }

  var bytes = List<u8>()
  match Udp.receive(socket, edit bytes, protocol.max_datagram_size) {
    :ok(_, sender) => :ok(Datagram { sender, bytes })
    :refused | :timed_out => :not_yet
    :closed | :canceled | :malformed => :done
  }
}

fn answer(socket: net.Socket, tariff: Tariff, datagram: Datagram) {
  claim Udp.reply.calls.size <= 1
  claim before Udp.reply(_, to, sent) {
    to == datagram.sender and sent.size <= min(3 * datagram.bytes.size, 65_507)
  }

  claim if protocol.reply_to(tariff, datagram.bytes) is some(due) {
    Udp.reply(socket, datagram.sender, due.bytes) called
  }

  reply = protocol.reply_to(tariff, datagram.bytes) else return
  _ = Udp.reply(socket, datagram.sender, reply)  // If it's lost, the client asks again.
}

// Gives each datagram a task of its own. Returns true if it was canceled, and false if the socket
// failed.
fn serve(socket: net.Socket, tariff: Tariff) -> Bool {
  tasks.workers<Datagram>(
    limits: tasks.request_limits,
    () => {
      claim answer never called

      next_datagram(socket)
    },
    datagram => {
      claim answer.calls.size == 1
      claim before answer(_, _, answered) { identical(answered, datagram) }

      answer(socket, tariff, datagram)
    },
  )
  tasks.is_canceled()
}

// The exit code is 2 for a bad option or tariff, and 1 if the socket fails.
fn main() -> u8 {
  options = cli.read<Options>("duty-quote") catch e { return cli.report(e) }
  desk_tariff = tariff.parse(io.read(options.tariff.path())) catch e {
    return io.report(2, "duty-quote: can't use the tariff: {e}")
  }

  _serving = serving.begin()
  address = options.listen
  socket = net.listen_udp(address.host, address.port) catch e {
    return io.report(1, "duty-quote: {e}")
  }

  Console.line("listening on {address}")
  was_told_to_stop =
    tasks.cancel_when(() => serve(socket, desk_tariff), () => { _ = Signal.wait_for_term() })
  if was_told_to_stop { 0 } else { io.report(1, "duty-quote: the socket failed") }
}
