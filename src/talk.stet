// Handles one connection. A command gets its reply only once its edits are on disk.
//
// `serve` takes one line at a time. `admit` parses it and decides whether it's held, `carry_out`
// saves it, and `serve` sends the reply. If more of the team's SETs have arrived by then,
// `answer_updates` saves them as a group. They go through `admit` too, and the group stops short of
// any line that would be refused, so `serve` is the only place that refuses or starts a hold.
import error
import net
import tasks
import server/listener
import server/rules
import server/saved_state
import server/slots
import ./access { Accounts, Caller }
import ./commands
import ./protocol { Command, Request }
import ./refusal { Refusal }
import ./state { database }

const max_line_size = 1_024

// So that one partner can't take all of the listener's connections.
const partner_connections = slots.Limit { name: "partner connections", max_per_key: 64 }

pub const options: listener.Options = listener.Options {
  idle_timeout: 15m,  // A partner may be slow to apply a batch.
  request_read_timeout: 30s,
  shutdown_timeout: 4s,
}

pub fn handle_connection(edit connection: listener.Connection, accounts: Accounts) {
  // Every request is carried out as the caller that this connection signed in as.
  claim before commands.run(caller: who) { Accounts.sign_in returned who }
  claim before commands.status(caller: who) { Accounts.sign_in returned who }
  claim before commands.hotel_list(caller: who) { Accounts.sign_in returned who }
  claim before commands.visible_rates(caller: who) { Accounts.sign_in returned who }

  line = next_line(edit connection)
  caller = sign_in(line, accounts, connection.socket) catch refusal {
    return connection.send("ERR {refusal.name}\n")
  }

  serve_within_limit(edit connection, caller) catch error.Error(failure) {
    // The connection has to close, or a later reopening could get ahead of its price.
    Log.line("can't save a change: {failure}")
    connection.send("ERR down\n")
  }
}

fn sign_in(line: [u8], accounts: Accounts, socket: net.Conn) -> Caller {
  (role, token) = protocol.parse_sign_in(line)
  accounts.sign_in(socket, role, token)
}

fn serve_within_limit(edit connection: listener.Connection, caller: Caller) {
  match caller {
    :team => serve(edit connection, caller)
    :partner(name) => {
      served = slots.try_run(partner_connections, name, () => serve(edit connection, caller))
      if served is none { connection.send("ERR busy\n") }
    }
  }
}

// The listener calls this whenever a connection ends, unless handle_connection returned normally.
pub fn send_goodbye(socket: net.Conn, reason: listener.EndReason) {
  match reason {
    :full => _ = Net.write(socket, "ERR busy\n")
    :too_long => _ = Net.write(socket, "ERR long\n")
    :draining | :idle | :stopped(_) | :closed | :aborted => {}
  }
}

// ## One line at a time

spec fn is_reopening(command: Command) -> Bool {
  command is :contract(_, _, :granted) or (command is :set(_, change) and change.value is :open)
}

fn serve(edit connection: listener.Connection, caller: Caller) {
  // No reopening is run behind a refused update.
  claim before carry_out(next) {
    if is_reopening(next) {
      every respond(earlier) failed _ { not protocol.is_update(earlier) }
    }
  }

  claim before save_updates(holds_reopenings: holds) {
    holds or every respond(earlier) failed _ { not protocol.is_update(earlier) }
  }

  // Nor is anything held without one.
  claim before respond(holds_reopenings: holds) {
    if holds {
      any respond(earlier) failed _ { protocol.is_update(earlier) }
    }
  }

  connection.send("OK\n")
  var holds_reopenings = false
  loop {
    invariant holds_reopenings
      or every respond(earlier) failed _ { not protocol.is_update(earlier) }

    line = next_line(edit connection)
    reply = respond(line, caller, holds_reopenings) catch Refusal(refusal) {
      // The client may be out of step, so its later lines mustn't run as commands.
      if refusal is :unknown { return connection.send("ERR unknown\n") }

      // The update may have been the price that a later reopening was meant to have.
      if protocol.is_update(line) { holds_reopenings = true }
      "ERR {refusal.name}"
    }

    connection.send("{reply}\n")
    if caller is :team { answer_updates(edit connection, caller, holds_reopenings) }
  }
}

fn next_line(edit connection: listener.Connection) -> List<u8> {
  connection.mark_idle()  // A shutdown doesn't wait for a connection that is between requests.
  connection.read_line(max_line_size)
}

fn respond(line: [u8], caller: Caller, holds_reopenings: Bool) -> Text {
  // A change that the store didn't save is never passed off as a reply.
  claim if succeeds { saved_state.Database.change never failed }

  // A reopening is all that's ever held.
  claim after protocol.parse(_) returned request {
    if request is :command(command) {
      carry_out(command) called or (holds_reopenings and is_reopening(command))
    }
  }

  // A SHOW is always answered, and never changes the saved data.
  claim if protocol.parse returned :show(_, _) {
    succeeds and saved_state.Database.change never called
  }

  // No lookup skips the check on who may see a room.
  claim never uses state.State.latest_rates except [commands.visible_rates]

  match admit(line, holds_reopenings) {
    :status => commands.status(database.state(), caller)
    :hotels(partner) => commands.hotel_list(database.state(), caller, partner)
    :show(room, span) => commands.show(database.state(), caller, room, span)
    :command(command) => carry_out(command, caller)
  }
}

// Parses a line, and refuses it if it's held. No request is run without coming through here.
fn admit(line: [u8], holds_reopenings: Bool) -> Request {
  match protocol.parse(line) {
    :command(:set(_, change)) if holds_reopenings and change.value is :open => fail Refusal.held
    :command(:contract(_, _, :granted)) if holds_reopenings => fail Refusal.held
    request => request
  }
}

fn carry_out(command: Command, caller: Caller) -> Text {
  database.change(rules.no_caller(), (state, tx) => {
    // When memory runs short, it's collecting and forgetting that free it.
    if caller is :partner(_) or command is :forget(_) { tx.allow_when_full() }
    commands.run(edit state, caller, command, tx.now).text()
  })
}

// ## Updates that are sent without waiting

// The limits on one group.
const max_read_ahead = 1 << 20
const max_group_time = 500ms  // Other requests wait meanwhile.

// Answers as many of the next lines as can be saved together. The line that stops it, such as one
// that's refused, is left for `serve`.
fn answer_updates(edit connection: listener.Connection, caller: Caller, holds_reopenings: Bool) {
  // No OK is sent before the store has saved its update.
  claim before listener.Connection.send(_, _) { save_updates returned _ }

  if first_update(connection.buffered(), holds_reopenings) is none { return }
  read_ahead(edit connection)

  // The lines stay in the buffer for now, since only saving them tells how many are in the group.
  count = save_updates(connection.buffered(), caller, holds_reopenings)
  connection.send("OK\n".repeat(count))
  connection.flush()

  // Reading comes last because a shutdown may end the connection at any read, and the updates that
  // have been saved must have had their replies by then.
  for _ in 0..count { _ = next_line(edit connection) }
}

// `read_ahead` polls with a wait of no time, which asks for a Notify that could end it early.
// Nothing ever signals this one.
const no_wake = tasks.Notify.new()

// Adds whatever has arrived to the connection's buffer, without waiting for more.
fn read_ahead(edit connection: listener.Connection) {
  while connection.buffered_size() < max_read_ahead {
    // Once the buffered lines have had their replies, the next read finds that the input has ended.
    outcome = connection.wait_for_more_input_or(no_wake, 0s, () => false) catch _ { return }
    if outcome is not :input { return }
  }
}

// Returns how many of the first lines it has saved. That's one change, which writes each of their
// rooms once and not for every night.
fn save_updates(input: [u8], caller: Caller, holds_reopenings: Bool) -> Int {
  claim if succeeds { saved_state.Database.change never failed }
  claim before commands.run(caller: who, command: next) {
    who == caller and next is :set(_, _) and not (holds_reopenings and is_reopening(next))
  }

  database.change(rules.no_caller(), (state, tx) => {
    deadline = Clock.monotonic() + max_group_time
    var rest = input, count = 0
    while first_update(rest, holds_reopenings) is some((command, after)) {
      // A refused update changes nothing, so those before it can still be saved.
      _ = commands.run(edit state, caller, command, tx.now) catch _ { break }
      rest = after
      count += 1
      if Clock.monotonic() >= deadline { break }
    }

    count
  })
}

// If the first line is a whole SET that may run, returns it and the input after it.
fn first_update(input: [u8], holds_reopenings: Bool) -> (Command, [u8])? {
  (line, after) = input.cut('\n')
  if line.size > max_line_size { return none }
  request = admit(line, holds_reopenings) catch _ { return none }
  :command(command) = request else return none
  if command is :set(_, _) { (command, try after) } else { none }
}
