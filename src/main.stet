// outbox --listen HOST:PORT [--data DIR]
//
// Keeps a backlog of hotel rate changes for each sales partner. README.md has the protocol.
import cli
import net
import system
import tasks
import server/listener
import server/rules
import server/saved_state
import ./access { Accounts }
import ./state { database }
import ./talk

// The saved data is changed only at startup and by requests.
claim never uses saved_state.Database.change except [enroll, talk.carry_out, talk.save_updates]

data Options is cli.Cli {
  listen: net.Address,  // where the team and the partners connect
  data: cli.File?,      // the folder that holds the backlogs (data by default)
}

// Makes the saved partners match those that have a token. Each is a change of its own.
fn enroll(partners: [Text]) {
  for saved in database.state().partner_names() {
    if partners.has(saved) { continue }
    database.change(rules.no_caller(), (state, _) => state.remove_partner(saved))
  }

  for partner in partners {
    database.change(rules.no_caller(), (state, _) => state.enroll(partner))
  }
}

fn listen(address: net.Address, accounts: Accounts) {
  has_listened = listener.serve(
    address.host,
    address.port,
    talk.options,
    port => Console.line("listening on {address.line_with_port(port)}"),
    connection => talk.handle_connection(edit connection, accounts),
    talk.send_goodbye,
  )
  if not has_listened { tasks.quit(1) }
}

// The exit code is 2 for a bad setting, 3 if the data is in use, 4 if it's damaged, and 1 for any
// other failure.
fn main() {
  system.private_file_modes()  // so that this machine's other users can't read the rates
  options = cli.read<Options>("outbox")
  accounts = Accounts.from_env()
  folder: Path = options.data?.path() else "data"

  // The quotas in state.stet bound a change. A lower limit here could refuse a FETCH for good.
  store_options = saved_state.Options { max_change_bytes: system.no_limit }
  with saved_state.Store = database.open_in(folder, store_options) {
    enroll(accounts.partner_names())
    database.upkeep().run(() => listen(options.listen, accounts))
  }
}
