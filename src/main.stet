// TOKENS=name:token,… chat --listen HOST:PORT [--data DIR]
//
// A chat server whose clients can resume where they left off. README.md has the protocol.
must only panic explicitly

import cli
import net { LocalPort, Signal }
import serving
import system
import tasks
import server/config { Tokens }
import server/wal
import ./erasing
import ./history { History, Rooms }
import ./log_limit
import ./marks
import ./members
import ./server

data Options is cli.Cli {
  listen: net.Address,  // where clients connect
  data: cli.File?,      // the folder that holds the history (data by default)
}

// The exit code is 2 for a bad option or setting, 3 if the data is in use or there's no descriptor
// left to listen with, 4 if the data is damaged, and 1 for any other failure.
fn main() {
  system.private_file_modes()
  options = cli.read<Options>("chat")
  tokens = members.read_tokens()
  var rooms = Rooms.new(marks.draw())
  var log = history.open_log(options.data?.path() else "data", edit rooms)
  with wal.Wal = edit log {
    with History = take rooms {
      // These stop from the inside out. `serve` ends first, so that log_limit's last counts cover
      // every client. The writer ends last, since the last round waits for it to sync.
      tasks.cancel_when(
        () => tasks.cancel_when(() => serve(options.listen, tokens), log_limit.run),
        history.run_log_writer,
      )
    }
  }
}

// Serves until SIGTERM or SIGINT.
fn serve(address: net.Address, tokens: Tokens) {
  _ = History.save_mark() catch _ {}   // It's tried again at each MARK and each change.
  first_attempt = erasing.erase_now()  // The last run may have left old text on the disk.
  max_clients = server.clients_that_fit()
  _serving = serving.begin()
  listener = net.listen(address.host, address.port)
  port = LocalPort.of_conn(listener) else address.port.number()
  Console.line("listening on {address.line_with_port(port)}")

  // The signal stops the erasing, and then the event loop, which finishes its round and says
  // goodbye before this returns. Both need the log's writer, which `main` keeps running until then.
  tasks.cancel_when(
    () => server.run(listener.id(), tokens, max_clients),
    () => tasks.cancel_when(
      () => _ = Signal.wait_for_term(),
      () => erasing.keep_erasing(first_attempt),
    ),
  )
}
