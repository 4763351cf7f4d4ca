import ./protocol

// Handles a request as talk.stet does, but without a disk. `name` is "team" or a partner's.
fn State.ask(edit self, name: Str, line: Str) -> Text {
  caller: Caller = if name == "team" { :team } else { :partner(name) }
  var draft = copy self
  reply = respond(edit draft, caller, line) catch refusal { return "ERR {refusal.name}" }
  self = draft
  reply
}

fn respond(edit state: State, caller: Caller, line: Str) -> Text {
  match protocol.parse(line) {
    :status => status(state, caller)
    :command(command) => run(edit state, caller, command)
  }
}

fn State.update(edit self, change: Str) { expect @ask("team", "SET {change}") == "OK" }

// The partners are sky and sun.
fn state_after(changes: [Str]) -> State {
  var state = State.new()
  for partner in ["sky", "sun"] { state.add_partner(partner) }
  for change in changes { state.update(change) }
  state
}

test "a refused update is told why, and queues nothing" {
  var state = state_after([])
  for (line, refusal) in [
    ("", "unknown"),
    ("set a 2027-03-01 2027-03-31 MTWTFSS closed", "unknown"),
    ("STATUS sun", "args"),
    ("SET a 2027-03-01 2027-03-31 MTWTFSS", "args"),
    ("SET é 2027-03-01 2027-03-31 MTWTFSS closed", "bad"),
    ("SET a 2027-02-29 2027-03-31 MTWTFSS closed", "bad"),
    ("SET a 2027-03-01 2027-03-31 MTWTFS closed", "bad"),
    ("SET a 2027-03-01 2027-03-31 SMTWTFS closed", "bad"),
    ("SET a 2027-03-01 2027-03-31 MTWTFSS price", "bad"),
    ("SET a 2027-03-01 2027-03-31 MTWTFSS price -1", "bad"),
    ("SET a 2027-03-01 2027-03-31 MTWTFSS price 99.50", "bad"),
    ("SET a 2027-03-01 2027-03-31 MTWTFSS price 9223372036854775808", "bad"),
    ("SET a 2027-03-01 2027-03-31 MTWTFSS minstay 0", "bad"),
    ("SET a 2027-03-01 2027-03-31 MTWTFSS closed now", "bad"),
    ("SET a 2027-03-31 2027-03-01 MTWTFSS closed", "empty"),
    ("SET a 2027-03-01 2027-03-31 ------- closed", "empty"),
    ("SET a 2027-03-01 2027-03-05 -----SS closed", "empty"),
  ] {
    expect state.ask("team", line) == "ERR {refusal}"
  }

  expect state.ask("sun", "SET a 2027-03-01 2027-03-31 MTWTFSS closed") == "ERR denied"
  expect state.ask("team", "STATUS") == "OK 2\nsky 0 0 0\nsun 0 0 0"
}

test "an update is queued for every partner, and a partner sees only its own backlog" {
  var state = state_after([
    "a 2027-03-01 2027-03-31 MTWTFSS price 100",
    "a 2027-03-10 2027-03-11 MTWTFSS price 120",
    "b 2027-03-01 2027-03-31 MTWTFSS closed",
  ])
  expect state.ask("team", "STATUS") == "OK 2\nsky 4 0 0\nsun 4 0 0"
  expect state.ask("sun", "STATUS") == "OK 1\nsun 4 0 0"
}

test "a partner who joins later, or comes back, starts with all the latest values" {
  var state = state_after(["a 2027-03-01 2027-03-31 MTWTFSS price 100"])
  state.remove_partner("sun")
  expect state.backlogs_of("sun").count() == 0
  state.update("b 2027-03-01 2027-03-31 MTWTFSS closed")
  for partner in ["sea", "sun"] { state.add_partner(partner) }
  expect state.ask("team", "STATUS") == "OK 3\nsea 2 0 0\nsky 2 0 0\nsun 2 0 0"
}
