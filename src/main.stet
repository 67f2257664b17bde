import cli
import net
import system
import tasks
import zone
import server/listener
import server/saved_state
import server/saved_state_disk
import ./collector
import ./commands { Waits }
import ./diary { Settings }
import ./reader
import ./state { database }
import ./struggles

// The limit keeps these well inside the margin that's read around a period.
type Wait = Duration where 0s < it <= 10m, "must be over 0s, and 10m at most"

const usual_waits = Waits {}

// Keeps a diary of which voice commands fail, and at what stage.
data Options is cli.Cli {
  reports: net.Address,  // where to receive reports over UDP
  port: net.Port,  // where to answer questions over TCP, on this machine only
  data: cli.File?,  // the folder that holds the reports (data by default)
  hub_wait: Wait = usual_waits.hub,  // how long the hub has to send an order
  device_wait: Wait = usual_waits.device,  // how long a device has to report the new state
  retry_gap: Wait = struggles.default_retry_gap,  // the longest pause between tries at one task
}

// The exit code is 2 for a bad setting, 3 if the data is in use, 4 if it's damaged, and 1 for any
// other failure.
fn main() {
  system.private_file_modes()  // so that this machine's other users can't read what it saves
  options = cli.read<Options>("voice-diary")
  settings = Settings {
    waits: Waits { hub: options.hub_wait, device: options.device_wait },
    retry_gap: options.retry_gap,
    zone: zone.local(system.time_zone()),
  }

  data: Path = options.data?.path() else "data"
  with saved_state.Store = saved_state_disk.open_in(database, data) {
    socket = net.listen_udp(options.reports.host, options.reports.port)
    database.upkeep().run(() => serve(socket, options.port, settings))
  }
}

fn serve(socket: net.Socket, port: net.Port, settings: Settings) {
  has_listened = listener.serve(
    "127.0.0.1",
    port,
    reader.options,
    number => Console.line("ready {number}"),
    connection => reader.handle_connection(edit connection, settings),
    reader.send_goodbye,
    background: () => collect(socket),
  )
  if not has_listened { tasks.quit(1) }
}

// A diary that went on answering without collecting would look as if all were well.
fn collect(socket: net.Socket) {
  collector.collect(socket)
  if not tasks.is_canceled() {
    Log.line("the socket for reports failed")
    tasks.quit(1)
  }
}
