// Runs the real main on a simulated network, disk and clock, for main.tests and talk.tests.
import time
import server/scenarios { write_bytes, write_bytes_until }
import ./helpers { march_rates }
import ./main

pub const team_tokens = "TEAM_TOKENS=ann:ann-0123456789abcdef"
pub const partner_tokens = "PARTNER_TOKENS=sun:sun-0123456789abcdef,sky:sky-0123456789abcdef"

pub fn with_server(scenario: fn()) {
  scenarios.run(
    main.main,
    settings: ["--listen", "127.0.0.1:8090", team_tokens, partner_tokens],
    scenario,
  )
}

// Sends a request on the named connection, which stays open. Returns the reply, which is empty if
// there wasn't one.
pub fn send(connection: Str, request: Str) -> Text {
  write_bytes(connection, "{request}\n", 10s).bytes().utf8_lossy().trim_end()
}

// Sends them all without waiting. Returns a line for each, unless the connection is closed first.
pub fn send_all(connection: Str, requests: [Text]) -> List<Text> {
  bytes = "{requests.join("\n")}\n"
  reply = write_bytes_until(connection, bytes, 10m, it => {
    it.bytes().count(byte => byte == '\n') >= requests.size
  })

  reply.bytes().utf8_lossy().lines().map(line => Text(line))
}

// Opens a connection with this name, and signs in as ann of the team or as a partner.
pub fn connect(connection: Str, name: Str) {
  role = if name == "ann" { "team" } else { "partner" }
  expect send(connection, "AUTH {role} {name}-0123456789abcdef") == "OK"
}

pub fn daily_price(room: Str, index: Int) -> Text {
  night = time.Date.from_day_number(time.Date { year: 2027, month: 2, day: 1 }.day_number() + index)
  "SET {room} {night} {night} MTWTFSS price {9_000 + index}"
}

// Signs in ann and sun, and sets a room's rates.
pub fn set_march_rates() {
  for name in ["ann", "sun"] { connect(name, name) }
  for line in march_rates { expect send("ann", line) == "OK" }
}

// The last night that `show_first_nights` lists.
pub const fourth = "alpina/double 2030-03-04 2030-03-04"
