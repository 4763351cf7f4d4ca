// Starts the built server and talks to it, for the scripts here and in slow/. The program's path is
// in PROGRAM, and a free port in PORT.
import exec
import net
import settings
import time
import server/listener

fn port() -> net.Port { settings.port("PORT") else panic("PORT isn't set") }

// Starts the server, with ann as the team. Dropping the result kills it.
pub fn start_server(partners: [Str], folder: Str = "data", memory_mb: Int? = none) -> exec.Child {
  program = Env.get("PROGRAM") else panic("PROGRAM isn't set")
  tokens = partners.map(name => "{name}:{name}-0123456789abcdef").join(",")
  var words: List<Text> = [
    "TEAM_TOKENS=ann:ann-0123456789abcdef",
    "PARTNER_TOKENS={if partners.is_empty() { `{}` } else { tokens }}",
  ]
  if memory_mb is some(size) { words.push("STET_MEMORY={size}M") }
  words.extend([copy Str(program), "--listen", "127.0.0.1:{port()}", "--data", folder])
  command = exec.any_program("env", words)
  :started(server) = exec.start(command, exec.Start { output: :pipe, error: :inherit })
    else panic("the server didn't start")
  if Exec.stream(server, :output)?.next() is none { panic("the server didn't start") }
  server
}

pub fn with_server<E>(
  partners: [Str],
  folder: Str = "data",
  memory_mb: Int? = none,
  use: fn() fails E,
) {
  server = start_server(partners, folder, memory_mb)
  use()
  if exec.stop(server, :term, 10s) is not :exited(0) { panic("the server didn't stop cleanly") }
}

fn read_reply(edit client: listener.Connection) -> Text { client.read_line(1_024).utf8_lossy() }

pub fn check(edit client: listener.Connection, request: Str, expected: Str) {
  client.send("{request}\n")
  reply = read_reply(edit client)
  if reply != expected { panic("{request} got {reply}, and not {expected}") }
}

// Reads the next line of a listing.
pub fn check_line(edit client: listener.Connection, expected: Str) {
  line = read_reply(edit client)
  if line != expected { panic("the server listed {line}, and not {expected}") }
}

// Sends them all without waiting for a reply, and expects `OK` for each.
pub fn load(edit team: listener.Connection, requests: [Text]) {
  team.send_while_reading("{requests.join("\n")}\n", 16 << 20)
  for request in requests {
    reply = read_reply(edit team)
    if reply != "OK" { panic("{request} got {reply}") }
  }
}

pub fn fetch(edit client: listener.Connection, limits: Str) -> List<Text> {
  client.send("FETCH {limits}\n")
  count = read_reply(edit client).trim_prefix("OK ").to_int() else panic("FETCH was refused")
  var lines = List<Text>()
  for _ in 0..count { lines.push(read_reply(edit client)) }
  lines
}

pub fn check_backlog(edit partner: listener.Connection, name: Str, waiting: Int) {
  check(edit partner, "STATUS", "OK 1")
  check_line(edit partner, "{name} {waiting} 0 0")
}

// An answer repeats a range's first two words.
pub fn number_and_room(line: Str) -> Text { line.words().list()[..2].join(" ") }

pub fn as_client<E>(role: Str, name: Str, talk: fn(edit listener.Connection) fails E) {
  socket = net.connect("127.0.0.1", port())
  var client = listener.wrap_outgoing(socket.id(), 60s)
  check(edit client, "AUTH {role} {name}-0123456789abcdef", "OK")
  talk(edit client)
}

// Sends one request as the team, expects `OK`, and prints how long it took.
pub fn tell(request: Str) {
  as_client("team", "ann", team => {
    began = Clock.monotonic()
    check(edit team, request, "OK")
    Console.print("{request.first_bytes(40)} took {Clock.monotonic() - began}")
  })
}

pub fn night(index: Int) -> time.Date {
  time.Date { year: 2100, month: 1, day: 1 }.plus_days(index) else panic("the date is in range")
}

// Counts from 2000-01-01.
pub fn past_night(index: Int) -> time.Date { night(index - 36_525) }
