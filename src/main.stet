// sectors --listen HOST:PORT --images FOLDER
//
// Feeds floppy disk images to old computers, in the order in which the sectors pass under the head.

import cli
import io
import net
import tasks
import server/config
import server/listener
import ./talk

data Options is cli.Cli {
  listen: net.Address,  // where callers connect
  images: cli.File,     // the folder of disk images
}

// The exit code is 2 for a bad option, and 1 for any other failure.
fn main() {
  // Only these two talk to callers, and they claim what they send.
  claim never uses network.io except [listener.serve, talk.handle_connection, talk.send_goodbye]

  Options { listen: address, images } = cli.read<Options>("sectors")
  folder = images.path()
  _ = io.list_names(folder) catch e { fail config.exit_error(2, "--images: {e}") }
  has_listened = listener.serve(
    address.host,
    address.port,
    talk.options,
    port => Console.line("listening on {address.line_with_port(port)}"),
    connection => talk.handle_connection(edit connection, folder),
    talk.send_goodbye,
  )
  if not has_listened { tasks.quit(1) }
}
