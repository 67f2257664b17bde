import cli
import net
import serving
import system
import tasks
import server/saved_state
import server/saved_state_disk
import ./collector
import ./state { database }

// Keeps a diary of which voice commands fail, and at what stage.
data Options is cli.Cli {
  reports: net.Address,  // where to receive reports over UDP
  data: cli.File?,       // the folder that holds the reports (data by default)
}

// The exit code is 2 for a bad setting, 3 if the data is in use, 4 if it's damaged, and 1 for any
// other failure.
fn main() {
  system.private_file_modes()  // so that this machine's other users can't read what it saves
  options = cli.read<Options>("voice-diary")
  data: Path = options.data?.path() else "data"
  with saved_state.Store = saved_state_disk.open_in(database, data) {
    _serving = serving.begin()
    socket = net.listen_udp(options.reports.host, options.reports.port)
    Console.line("ready")
    database.upkeep().run(() => {
      tasks.cancel_when(() => collector.collect(socket), () => { _ = Signal.wait_for_term() })
    })
  }
}
