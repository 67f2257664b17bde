// Receives reports over UDP, and acknowledges each once it's on disk.
import net
import tasks
import server/rules
import server/saved_state
import ./state { State, database }
import ./wire

// A datagram that's over the protocol's limit is still received, so that its sender can be told.
const max_udp_size = 65_535
const save_timeout = 3s

data Datagram { sender: net.Peer, arrived: Moment, bytes: List<u8> }

// Gives each datagram a task of its own, so that a slow save doesn't make the next one look late.
// Returns when it's canceled, or if the socket fails.
pub fn collect(socket: net.Socket) {
  claim never uses Udp.reply except [handle_datagram]

  tasks.workers<Datagram>(
    limits: tasks.request_limits,
    () => next_datagram(socket),
    datagram => handle_datagram(socket, datagram),
  )
}

fn next_datagram(socket: net.Socket) -> tasks.Next<Datagram> {
  var bytes = List<u8>()
  match Udp.receive(socket, edit bytes, max_udp_size) {
    :ok(_, sender) => :ok(Datagram { sender, arrived: Clock.now(), bytes })
    :refused | :timed_out => :not_yet
    :closed | :canceled | :malformed => :done
  }
}

fn handle_datagram(socket: net.Socket, datagram: Datagram) {
  // **No early receipt.** An "ok" isn't sent until this datagram's report has been recorded, and
  // the store has said that the change is on disk.
  claim before Udp.reply(_, _, line) {
    if line.starts_with("ok") {
      saved_state.Database.change returned _ and any wire.parse(bytes, arrived) returned parsed {
        bytes == datagram.bytes
          and arrived == datagram.arrived
          and any State.record(_, origin, report) returned _ { (origin, report) == parsed }
      }
    }
  }

  // **No amplifying.** A reply goes to the datagram's sender, and is never longer than it was.
  claim before Udp.reply(_, peer, line) {
    peer == datagram.sender and line.size <= datagram.bytes.size
  }

  // Other traffic gets no reply, or two servers could answer each other forever.
  if not datagram.bytes.trim_start().starts_with("\{") { return }

  // A report describes something that has already happened, so a shutdown waits for its save.
  reply = tasks.uncanceled(save_timeout, () => save(datagram))

  // A sender's address can be forged, so a reply is never longer than what it answers.
  line = "{reply.first_bytes(datagram.bytes.size - 1)}\n"
  _ = as_cleanup(() => Udp.reply(socket, datagram.sender, line))
}

// Returns the reply.
fn save(datagram: Datagram) -> Text {
  (origin, report) = wire.parse(datagram.bytes, datagram.arrived) catch e {
    Log.line("refused a report: {e.reason}")
    return "bad {e.reason}"
  }

  database.change(rules.no_caller(), (state, _) => state.record(origin, report)) catch e {
    Log.line("can't save a report: {e}")
    return "retry {origin.sequence}"
  }

  "ok {origin.sequence}"
}
