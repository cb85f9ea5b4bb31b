// citations --listen HOST:PORT [--data DIR]
//
// Resolves a thesis's rough citations against its reference list. README.md gives the protocol.
import cli
import net
import tasks
import server/listener
import ./holds { Holds }
import ./talk
import ./thesis_file

data Options is cli.Cli {
  listen: net.Address,  // where clients connect
  data: cli.File?,      // the folder for saved theses
}

// The exit code is 2 for a bad option, and 1 for any other failure.
fn main() {
  Options { listen: address, data } = cli.read<Options>("citations")
  folder = data?.path()
  _lock = if folder is some(path) { thesis_file.take_folder(path) } else { none }
  with Holds = holds.Register() {
    has_listened = listener.serve(
      address.host,
      address.port,
      listener.Options { ..talk.options, files_per_connection: Int(folder is not none) },
      port => Console.line("listening on {address.line_with_port(port)}"),
      connection => talk.handle_connection(edit connection, folder),
      talk.send_goodbye,
    )
    if not has_listened { tasks.quit(1) }
  }
}
