// The event loop that holds every connection. Each round waits for input, runs it, waits for the
// disk, and only then queues what each client is owed. So a round's changes share one sync, and
// nobody sees an id that a crash could take back.
import conns { Conns }
import logging
import net
import tasks
import server/auth_throttle
import server/config { Tokens }
import server/listener { Options }
import server/wal
import ./history { History }
import ./log_limit { Source }
import ./seats { Seats }
import ./session { Session }

const wanted_clients = 2_048
const goodbye_timeout = 2s

// The most that a connection holds is a 64 KB read and several batches of output.
const memory_per_client = 256 << 10

type Client {
  session: Session,
  unread: List<u8> = [],  // Input that the session hasn't taken, since many replies were waiting.
  has_sent_all: Bool = false,
  held: Text = "",  // Output that didn't fit in the socket's buffer. It waits for :writable.
  is_blocked: Bool = false,
}

type Server {
  tokens: Tokens,
  max_clients: u16,
  sockets: Conns<Int>,
  clients: Map<Int, Client> = Map(),
  last_number: Int = 0,
  seats: Seats = Seats.new(),
}

// How many connections the process's limits have room for. Strangers are only dropped once the
// server is full, so it has to be full before it runs out of anything.
pub fn clients_that_fit() -> u16 {
  options = Options {
    max_connections: wanted_clients,
    files_per_connection: 0,
    memory_per_connection: memory_per_client,
  }

  count = options.effective_max_connections()
  if count < wanted_clients {
    logging.log(:warn, "the process's limits allow fewer connections", [], [("max", count)])
  }

  u16.of(count) else panic("no more fit than were asked for")
}

// Serves the clients of `listener` until the task is canceled.
pub fn run(listener: net.ConnId, tokens: Tokens, max_clients: u16) {
  // Nothing is taken for sending until every change, cancel and mark before it is on disk.
  claim before Session.take_output(_) {
    after History.commit(_, _, _, _) returned _ { wal.wait_synced returned true }
  }

  claim before Session.take_output(_) {
    after History.save_mark() returned _ { wal.wait_synced returned true }
  }

  claim before Session.take_output(_) {
    after History.cancel(_, _, _) returned _ { wal.wait_synced returned true }
  }

  // There's no way round that wait, or round the claims on a session's commands.
  claim never uses Conns.send except [Client.send_output, Server.dismiss]
  claim never uses wal.wait_synced except [history.wait_until_saved]
  claim never uses History.commit except [Session.run]
  claim never uses History.cancel except [Session.run]
  claim never uses Session.run except [Session.answer]
  claim never uses Session.answer except [Session.receive]

  // Nothing that a client does is logged outside the limit. The token check and the
  // write-ahead log only tell of their own troubles, and not of each call.
  claim never uses Log except [log_limit.log, auth_throttle.verify_token_text, wal.Wal]

  limits = conns.Limits {
    max_unsent_bytes: 32 << 10,
    max_connections: Int(max_clients) + 64,  // A newcomer is accepted before room is made for it.
    idle_timeout: forever,  // A member may only listen. TCP keepalive drops a dead connection.
    write_timeout: 60s,
  }

  var server = Server { tokens, max_clients, sockets: Conns.new(limits) }
  while tasks.yield_now() {
    // No event comes for input that has already been read, so that can't wait for one.
    ready = server.ready_clients()
    patience = if ready.is_empty() { forever } else { 1ms }
    tasks.limit_waits(patience, () => server.sockets.wait_and_accept([listener]))
    for number in ready { server.run_input(number) }

    server.handle_events()
    if history.wait_until_saved() {
      server.send_output()
    } else {
      // What any client is owed may depend on an unsaved change. Each finds out when it resumes.
      log_limit.log(:disk_syncs, :error, "can't sync the history, so every client is disconnected")
      server.dismiss_everyone("storage")
    }
  }

  server.dismiss_everyone("shutdown")
  tasks.uncanceled(goodbye_timeout, () => server.wait_for_closes())
}

// Seats are given out once all of the round's lines have been handled, or a line that came along
// with a HELLO wouldn't count. That's so by the first new connection, since `Conns.next` gives
// those after all other events. It's done before any is admitted, as it may make room for them.
fn Server.handle_events(edit self) {
  var arrival = @next_arrival()
  for number in @seats.end_round() { @drop(number, "member_limit") }

  while take arrival is some(socket) {
    @admit(socket)
    arrival = @next_arrival()
  }
}

// Handles events until one brings a new connection, and returns that.
fn Server.next_arrival(edit self) -> net.Conn? {
  loop {
    match try @sockets.next() {
      :accepted(socket, _) => return socket
      :data(number, bytes) => if edit @clients.get(number) is some(client) {
        if bytes.has('\n') { @seats.note_line(number) }
        client.unread.append(bytes)
        @run_input(number)
      }
      :read_closed(number) => if edit @clients.get(number) is some(client) {
        client.has_sent_all = true
        @run_input(number)
      }
      :writable(number) => if edit @clients.get(number) is some(client) {
        client.is_blocked = false
      }
      :closed(number, _) => _ = @remove(number)
    }
  }
}

fn Server.admit(edit self, take socket: net.Conn) {
  @last_number += 1
  client = Client { session: Session.new(@last_number, socket.id()) }
  if @sockets.add(@last_number, socket) { @clients[@last_number] = client }

  // Strangers can't keep members out. If every other client is a member, the newcomer goes.
  if @clients.size > @max_clients and @strangers().min() is some(oldest) {
    @drop(oldest, "server_full")
  }
}

// Returns the connections whose unread input can be run now.
fn Server.ready_clients(self) -> List<Int> {
  @clients.filter_map((number, client) => {
    if client.unread.is_empty() or client.session.has_many_replies() { none } else { number }
  })
}

fn Server.run_input(edit self, number: Int) {
  edit client = @clients.get(number) else return
  was_stranger = client.session.member is none
  client.run_input(@tokens)
  if was_stranger and client.session.member is some(member) { @seats.note_sign_in(number, member) }
}

fn Client.run_input(edit self, tokens: Tokens) {
  // What the session doesn't take is kept for it, and its input only ends after the last byte.
  claim if succeeds {
    any Session.receive(_, bytes, _) returned taken {
      bytes == old @unread and @unread == bytes[taken..]
    }
  }

  claim Session.receive.calls.size <= 1
  claim Session.end_input never called or (@has_sent_all and @unread.is_empty())

  taken = @session.receive(@unread, tokens)
  @unread = copy @unread[taken..]
  if @has_sent_all and @unread.is_empty() { @session.end_input() }
}

fn Server.strangers(self) -> List<Int> {
  @clients.filter_map((number, client) => if client.session.member is none { number } else { none })
}

// However a client goes, it has to go by this, or it would keep its seat.
fn Server.remove(edit self, number: Int) -> Client? {
  @seats.note_gone(number)
  @clients.swap_remove(number)
}

// Resets the connection, which frees its place at once.
fn Server.drop(edit self, number: Int, reason: LogLine) {
  client = @remove(number) else return
  source = Source.of_client(client.session.member)
  log_limit.log(
    source,
    :warn,
    "dropped a connection",
    [("reason", reason)],
    [("connection", number)],
  )
  @sockets.abort(number)
}

fn Server.send_output(edit self) {
  for number, edit client in @clients {
    client.send_output(edit @sockets, number)

    // Waiting changes cost nothing, since they stay in their rooms, but input would pile up.
    @sockets.pause(number, not client.unread.is_empty())
  }
}

// Fills the socket's buffer, and closes a finished session once it's owed nothing more.
fn Client.send_output(edit self, edit sockets: Conns<Int>, number: Int) {
  // A batch goes whole to this client's socket, and the next isn't taken until it's been queued.
  claim before Conns<Int>.send(_, key, bytes) {
    key == number
      and if Session.take_output called {
        last Session.take_output returned batch and bytes == batch
      } else {
        bytes == old @held
      }
  }

  claim before Session.take_output(_) {
    (old @held == "" or Conns<Int>.send returned :queued)
      and after Session.take_output(_) returned _ { Conns<Int>.send returned :queued }
  }

  // One that doesn't fit is kept for later, and one that was queued isn't sent again.
  claim if succeeds and last Conns<Int>.send returned :full {
    any Conns<Int>.send(_, _, bytes) returned :full { bytes == @held }
  }

  claim before Conns<Int>.send(_, _, _) {
    after Conns<Int>.send(_, _, _) returned _ { Session.take_output called }
  }

  while not @is_blocked {
    if @held.is_empty() { @held = @session.take_output() }
    if @held.is_empty() {
      if @session.is_ending { sockets.close(number) }
      return
    }

    match sockets.send(number, @held) {
      :queued => @held = ""
      :full => @is_blocked = true
      :closed => return
    }
  }
}

fn Server.dismiss_everyone(edit self, reason: Str) {
  for number in @clients.keys() { @dismiss(number, reason) }
}

// Closes a connection, and drops any output that isn't in its buffer yet. A client that's behind
// doesn't get the last line, which would have to follow what was dropped.
fn Server.dismiss(edit self, number: Int, reason: Str) {
  client = @remove(number) else return
  if client.held.is_empty() { _ = @sockets.send(number, "BYE {reason}\n") }
  @sockets.close(number)
}

fn Server.wait_for_closes(edit self) {
  while not @sockets.is_empty() and tasks.yield_now() {
    @sockets.wait()
    while @sockets.next() is not none {}
  }
}
