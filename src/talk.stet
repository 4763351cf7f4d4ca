// Handles one connection.
import net
import server/listener
import ./access { Accounts, Caller }
import ./protocol

const max_line_size = 1_024

pub const options: listener.Options = listener.Options {
  idle_timeout: 15m,  // A partner may be slow to apply a batch.
  request_read_timeout: 30s,
  shutdown_timeout: 4s,
}

pub fn handle_connection(edit connection: listener.Connection, accounts: Accounts) {
  line = next_line(edit connection)
  _ = sign_in(line, accounts, connection.socket) catch refusal {
    return connection.send("ERR {refusal.name}\n")
  }

  connection.send("OK\n")
}

fn next_line(edit connection: listener.Connection) -> List<u8> {
  connection.mark_idle()  // A shutdown doesn't wait for a connection that is between requests.
  connection.read_line(max_line_size)
}

fn sign_in(line: [u8], accounts: Accounts, socket: net.Conn) -> Caller {
  (role, token) = protocol.parse_sign_in(line)
  accounts.sign_in(socket, role, token)
}

// The listener calls this whenever a connection ends, unless handle_connection returned normally.
pub fn send_goodbye(socket: net.Conn, reason: listener.EndReason) {
  match reason {
    :full => _ = Net.write(socket, "ERR busy\n")
    :too_long => _ = Net.write(socket, "ERR long\n")
    :draining | :idle | :stopped(_) | :closed | :aborted => {}
  }
}
