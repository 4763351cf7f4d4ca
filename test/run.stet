// Tries the built server over real sockets. It runs in an empty folder, with the program's path in
// PROGRAM and a free port in PORT.
import exec
import net
import settings
import server/listener

fn ask(edit client: listener.Connection, request: Str) -> Text {
  client.send("{request}\n")
  client.read_line(1_024).utf8_lossy()
}

fn main() {
  program = Env.get("PROGRAM") else panic("PROGRAM isn't set")
  port = settings.port("PORT") else panic("PORT isn't set")
  command = exec.any_program("env", [
    "TEAM_TOKENS=ann:ann-0123456789abcdef",
    "PARTNER_TOKENS=sun:sun-0123456789abcdef",
    copy Str(program),
    "--listen",
    "127.0.0.1:{port}",
  ])
  :started(server) = exec.start(command, exec.Start { output: :pipe, error: :inherit })
    else panic("the server didn't start")
  if Exec.stream(server, :output)?.next() is none { panic("the server didn't start") }

  socket = net.connect("127.0.0.1", port)
  var team = listener.wrap_outgoing(socket.id(), 60s)
  if ask(edit team, "AUTH team ann-0123456789abcdef") != "OK" { panic("the team was refused") }

  if exec.stop(server, :term, 10s) is not :exited(0) { panic("the server didn't stop cleanly") }
}
