// The event loop that holds every connection. Each round waits for input, runs all of it, waits for
// the disk, and only then queues what each client is owed. So a round's changes share one sync, and
// nobody sees an id that a crash could take back.
import conns { Conns }
import logging
import net
import tasks
import server/config { Tokens }
import ./history
import ./session { Session }

const limits = conns.Limits {
  max_unsent_bytes: 32 << 10,
  max_connections: 2_048,
  idle_timeout: forever,  // A member may only listen. TCP keepalive drops a dead connection.
  write_timeout: 60s,
}

const goodbye_timeout = 2s

type Client {
  session: Session,
  held: Text = "",  // Output that didn't fit in the socket's buffer. It waits for :writable.
  is_blocked: Bool = false,
}

type Server {
  tokens: Tokens,
  sockets: Conns<Int> = Conns.new(limits),
  clients: Map<Int, Client> = Map(),
  last_number: Int = 0,
}

// Serves the clients of `listener` until the task is canceled.
pub fn run(listener: net.ConnId, tokens: Tokens) {
  var server = Server { tokens }
  while tasks.yield_now() {
    server.sockets.wait_and_accept([listener])
    while server.sockets.next() is some(event) { server.handle(event) }
    if history.wait_until_saved() {
      server.send_output()
    } else {
      // What any client is owed may depend on an unsaved change. Each finds out when it resumes.
      logging.error("can't sync the history, so every client is disconnected")
      server.dismiss_everyone("storage")
    }
  }

  server.dismiss_everyone("shutdown")
  tasks.uncanceled(goodbye_timeout, () => server.wait_for_closes())
}

fn Server.handle(edit self, take event: conns.Event<Int>) {
  match take event {
    :accepted(socket, _) => @admit(socket)
    :data(number, bytes) => if edit @clients.get(number) is some(client) {
      client.session.receive(bytes, @tokens)
    }
    :read_closed(number) => if edit @clients.get(number) is some(client) {
      client.session.end_input()
    }
    :writable(number) => if edit @clients.get(number) is some(client) { client.is_blocked = false }
    :closed(number, _) => _ = @clients.swap_remove(number)
  }
}

fn Server.admit(edit self, take socket: net.Conn) {
  @last_number += 1
  client = Client { session: Session.new(@last_number, socket.id()) }
  if @sockets.add(@last_number, socket) { @clients[@last_number] = client }
}

fn Server.send_output(edit self) {
  for number, edit client in @clients {
    client.send_output(edit @sockets, number)

    // Waiting changes cost nothing, since they stay in their rooms, but replies would pile up.
    @sockets.pause(number, client.session.has_many_replies())
  }
}

// Fills the socket's buffer, and closes a finished session once it's owed nothing more.
fn Client.send_output(edit self, edit sockets: Conns<Int>, number: Int) {
  while not @is_blocked {
    if @held.is_empty() { @held = @session.take_output() }
    if @held.is_empty() {
      if @session.is_ending { sockets.close(number) }
      return
    }

    match sockets.send(number, @held) {
      :queued => @held = ""
      :full => @is_blocked = true
      :closed => return
    }
  }
}

fn Server.dismiss_everyone(edit self, reason: Str) {
  for number in @clients.keys() { @dismiss(number, reason) }
}

// Closes a connection, and drops any output that isn't in its buffer yet. A client that's behind
// doesn't get the last line, which would have to follow what was dropped.
fn Server.dismiss(edit self, number: Int, reason: Str) {
  client = @clients.swap_remove(number) else return
  if client.held.is_empty() { _ = @sockets.send(number, "BYE {reason}\n") }
  @sockets.close(number)
}

fn Server.wait_for_closes(edit self) {
  while not @sockets.is_empty() and tasks.yield_now() {
    @sockets.wait()
    while @sockets.next() is not none {}
  }
}
