// These tests run the real main on a simulated network, disk and clock.
import server/scenarios { checkpoint, power_loss, send_sigterm, start, stored_rows, write_bytes }

with scenarios

const team_tokens = "TEAM_TOKENS=ann:ann-0123456789abcdef"
const partner_tokens = "PARTNER_TOKENS=sun:sun-0123456789abcdef,sky:sky-0123456789abcdef"

fn with_server(scenario: fn()) {
  scenarios.run(
    main,
    settings: ["--listen", "127.0.0.1:8090", team_tokens, partner_tokens],
    scenario,
  )
}

// Sends a request on the named connection, which stays open. Returns the reply, which is empty if
// there wasn't one.
fn send(connection: Str, request: Str) -> Text {
  write_bytes(connection, "{request}\n", 10s).bytes().utf8_lossy().trim_end()
}

// Opens a connection with this name, for ann of the team or for a partner.
fn sign_in(connection: Str, name: Str) {
  role = if name == "ann" { "team" } else { "partner" }
  expect send(connection, "AUTH {role} {name}-0123456789abcdef") == "OK"
}

test "a token signs in only in its own role" {
  with_server(() => {
    expect send("ann", "AUTH team ann-0123456789abcdef") == "OK"
    expect send("sun", "AUTH partner sun-0123456789abcdef") == "OK"
    for index, line in [
      "AUTH team sun-0123456789abcdef",
      "AUTH partner ann-0123456789abcdef",
      "AUTH partner sun",
      "AUTH",
      "STATUS",
    ] {
      reply = write_bytes("stranger-{index}", "{line}\nAUTH team ann-0123456789abcdef\n", 1s)
      expect reply.bytes() == "ERR denied\n" and reply.is_closed()
    }
  })
}

test "a line that's too long closes the connection" {
  with_server(() => {
    reply = write_bytes("stranger", "x".repeat(2_000), 1s)
    expect reply.bytes() == "ERR long\n" and reply.is_closed()
  })
}

test "the server won't start if a partner has one of the team's tokens" {
  with_server(() => {
    send_sigterm()
    since = checkpoint()
    start(["PARTNER_TOKENS=sun:ann-0123456789abcdef"])
    expect since.exit_codes() == [2]
  })
}

test "the saved partners are those that have a token" {
  with_server(() => {
    expect stored_rows("partners").size == 2
    send_sigterm()
    start(["PARTNER_TOKENS=sea:sea-0123456789abcdef"])
    expect stored_rows("partners").size == 1
  })
}

test "an update survives a power failure, and reaches a partner who is added later" {
  with_server(() => {
    sign_in("before", "ann")
    expect send("before", "SET a 2027-03-01 2027-03-31 MTWTFSS closed") == "OK"
    power_loss()
    start(["PARTNER_TOKENS=sun:sun-0123456789abcdef,sea:sea-0123456789abcdef"])
    sign_in("after", "ann")
    expect send("after", "STATUS") == "OK 2\nsea 1 0 0\nsun 1 0 0"
  })
}
