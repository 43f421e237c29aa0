// TOKENS=name:token,… chat --listen HOST:PORT
//
// A chat server whose clients can resume where they left off. README.md has the protocol.
import cli
import net { LocalPort, Signal }
import serving
import tasks
import server/config { Tokens }
import ./history { History, Rooms }
import ./protocol
import ./server

data Options is cli.Cli {
  listen: net.Address,  // where clients connect
}

// The exit code is 2 for a bad option or setting, and 1 for any other failure.
fn main() {
  options = cli.read<Options>("chat")
  tokens = read_tokens()
  with History = Rooms.new() { serve(options.listen, tokens) }
}

fn read_tokens() -> Tokens {
  tokens = config.tokens_from_env("TOKENS")
  if not tokens.names().all(name => protocol.is_member_name(name)) {
    fail config.invalid("TOKENS", "has a name that's empty, or has a space or a control character")
  }

  tokens
}

// Serves until SIGTERM or SIGINT.
fn serve(address: net.Address, tokens: Tokens) {
  _serving = serving.begin()
  listener = net.listen(address.host, address.port)
  port = LocalPort.of_conn(listener) else address.port.number()
  Console.line("listening on {address.line_with_port(port)}")
  tasks.cancel_when(() => server.run(listener.id(), tokens), () => _ = Signal.wait_for_term())
}
