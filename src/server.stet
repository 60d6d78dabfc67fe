// Receives datagrams, and sends the reply to each.
import error
import net
import serving
import tasks
import ./answer { answer }
import ./logbook { Logbook }
import ./record { Interval, Record }
import ./wire

data Datagram { sender: net.Peer, bytes: List<u8> }

// Serves the log until SIGTERM.
pub fn run(address: net.Address, log: Path, interval: Interval) {
  var book = Logbook(interval)
  book.read(log)

  _serving = serving.begin()
  socket = net.listen_udp(address.host, address.port)
  Console.line("listening on {address}")
  was_told_to_stop =
    tasks.cancel_when(() => serve(socket, book.record), () => { _ = Signal.wait_for_term() })
  if not was_told_to_stop { fail error.other("the socket failed") }
}

// Gives each datagram a task of its own. Returns true if it was canceled, and false if the socket
// failed.
fn serve(socket: net.Socket, record: read Record?) -> Bool {
  tasks.workers<Datagram>(
    limits: tasks.request_limits,
    () => next_datagram(socket),
    datagram => handle(socket, record, datagram),
  )
  tasks.is_canceled()
}

fn next_datagram(socket: net.Socket) -> tasks.Next<Datagram> {
  var bytes = List<u8>()
  match Udp.receive(socket, edit bytes, wire.max_datagram_size) {
    :ok(_, sender) => :ok(Datagram { sender, bytes })
    :refused | :timed_out => :not_yet
    :closed | :canceled | :malformed => :done
  }
}

fn handle(socket: net.Socket, record: read Record?, datagram: Datagram) {
  request = wire.decode_request(datagram.bytes) else return
  reply = answer(record, request) else return
  _ = Udp.reply(socket, datagram.sender, reply)  // If it's lost, the caller asks again.
}
