// flasher --listen HOST:PORT --image FOLDER
//
// Fits a firmware image around the bad blocks of each board that connects, and downloads it.

import cli
import net
import tasks
import server/config
import server/listener
import ./capacity
import ./image { Image }
import ./ledger { Failures, Ledger }
import ./manifest
import ./roster { Arrival, Arrivals, Roster }
import ./talk

data Options is cli.Cli {
  listen: net.Address,  // where boards connect
  image: cli.File,      // the folder that holds image.json and the sections' files
}

// The exit code is 2 for a bad option or image, and 1 for any other failure.
fn main() {
  Options { listen: address, image: folder } = cli.read<Options>("flasher")
  firmware = Image(manifest.load(folder.path())) catch e { fail config.exit_error(2, e.reason) }
  options =
    capacity.listener_options(firmware) else fail config.exit_error(2, manifest.too_large().reason)
  with Failures = Ledger(), Arrivals = Roster() {
    has_listened = listener.serve(
      address.host,
      address.port,
      options,
      port => Console.line("listening on {address.line_with_port(port)}"),
      connection => talk.handle_connection(edit connection, firmware, Arrival()),
      talk.send_goodbye,
      background: ledger.keep_sweeping,
    )
    if not has_listened { tasks.quit(1) }
  }
}
