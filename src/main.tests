// These tests run the real main on a simulated network, disk and clock.
import random
import tasks
import time
import server/scenarios {
  checkpoint, close, count_writes_containing, kill, move_clock, power_loss, send_sigterm,
  set_disk_fault, wait, start, stored_rows, write_bytes, write_bytes_until,
}
import ./helpers { first_nights, march, march_rates, show_first_nights }

with scenarios

const team_tokens = "TEAM_TOKENS=ann:ann-0123456789abcdef"
const partner_tokens = "PARTNER_TOKENS=sun:sun-0123456789abcdef,sky:sky-0123456789abcdef"

fn with_server(scenario: fn()) {
  scenarios.run(
    main,
    settings: ["--listen", "127.0.0.1:8090", team_tokens, partner_tokens],
    scenario,
  )
}

// Sends a request on the named connection, which stays open. Returns the reply, which is empty if
// there wasn't one.
fn send(connection: Str, request: Str) -> Text {
  write_bytes(connection, "{request}\n", 10s).bytes().utf8_lossy().trim_end()
}

// Opens a connection with this name, for ann of the team or for a partner.
fn sign_in(connection: Str, name: Str) {
  role = if name == "ann" { "team" } else { "partner" }
  expect send(connection, "AUTH {role} {name}-0123456789abcdef") == "OK"
}

test "a token signs in only in its own role" {
  with_server(() => {
    expect send("ann", "AUTH team ann-0123456789abcdef") == "OK"
    expect send("sun", "AUTH partner sun-0123456789abcdef") == "OK"
    for index, line in [
      "AUTH team sun-0123456789abcdef",
      "AUTH partner ann-0123456789abcdef",
      "AUTH partner sun",
      "AUTH",
      "STATUS",
    ] {
      reply = write_bytes("stranger-{index}", "{line}\nAUTH team ann-0123456789abcdef\n", 1s)
      expect reply.bytes() == "ERR denied\n" and reply.is_closed()
    }
  })
}

test "a line that's too long closes the connection" {
  with_server(() => {
    reply = write_bytes("stranger", "x".repeat(2_000), 1s)
    expect reply.bytes() == "ERR long\n" and reply.is_closed()
  })
}

test "a partner who opens all the connections that it can doesn't shut out anyone else" {
  with_server(() => {
    var count = 0
    while send("sun-{count}", "AUTH partner sun-0123456789abcdef") == "OK" { count += 1 }
    for name in ["ann", "sky"] { sign_in(name, name) }
  })
}

type Ending = hang_up | not_a_command | too_long | silence

test "a partner can have just 64 connections, whatever others hold and however its own ended" {
  (name, rival) = each(("sun", "sky"), ("sky", "sun"))
  ending = each(Ending.all)
  with_server(() => {
    sign_in("first", name)
    wait(10m)
    for index in 1..64 { sign_in("{name}-{index}", name) }
    expect_no_room("refused", name)
    for index in 0..64 { sign_in("{rival}-{index}", rival) }
    for index in 0..65 { sign_in("ann-{index}", "ann") }

    match ending {
      :hang_up => close("first")
      :not_a_command => expect send("first", "HELLO") == "ERR unknown"
      :too_long => expect send("first", "x".repeat(2_000)) == "ERR long"
      :silence => wait(5m)
    }

    wait(1s)
    sign_in("next", name)
    expect_no_room("refused-again", name)
    expect_no_room("refused-rival", rival)
  })
}

fn expect_no_room(connection: Str, name: Str) {
  reply = write_bytes(connection, "AUTH partner {name}-0123456789abcdef\nSTATUS\n", 1s)
  expect reply.bytes() == "ERR busy\n" and reply.is_closed()
}

test "the server won't start if a partner has one of the team's tokens" {
  with_server(() => {
    send_sigterm()
    since = checkpoint()
    start(["PARTNER_TOKENS=sun:ann-0123456789abcdef"])
    expect since.exit_codes() == [2]
  })
}

test "the saved partners are those that have a token" {
  with_server(() => {
    expect stored_rows("partners").size == 2
    send_sigterm()
    start(["PARTNER_TOKENS=sea:sea-0123456789abcdef"])
    expect stored_rows("partners").size == 1
  })
}

test "an update survives a power failure, and reaches a partner who is added later" {
  with_server(() => {
    sign_in("before", "ann")
    expect send("before", "SET a 2027-03-01 2027-03-31 MTWTFSS closed") == "OK"
    power_loss()
    start(["PARTNER_TOKENS=sun:sun-0123456789abcdef,sea:sea-0123456789abcdef"])
    sign_in("after", "ann")
    expect send("after", "STATUS") == "OK 2\nsea 1 0 0\nsun 1 0 0"
  })
}

test "a wrong separator in PARTNER_TOKENS stops the start, and no partner loses its backlog" {
  with_server(() => {
    for name in ["ann", "sky"] { sign_in(name, name) }
    expect send("ann", "SET a {march} price 9000") == "OK"
    expect send("sky", "FETCH 10") == "OK 1\n1 a {march} price 9000"
    send_sigterm()
    for separator in [";", " "] {
      pairs = "sun:sun-0123456789abcdef{separator}sky:sky-0123456789abcdef"
      expect_refused_start("PARTNER_TOKENS", pairs)
    }

    start([partner_tokens])
    sign_in("again", "ann")
    expect send("again", "STATUS") == "OK 2\nsky 0 1 0\nsun 1 0 0"
  })
}

test "so does one in TEAM_TOKENS" {
  with_server(() => {
    send_sigterm()
    expect_refused_start("TEAM_TOKENS", "ann:ann-0123456789abcdef;bob:bob-0123456789abcdef")
  })
}

// The lists may also be JSON objects, from each token to its name.
test "however a list is written, the server starts just if none of its tokens has a colon" {
  variable = each("TEAM_TOKENS", "PARTNER_TOKENS")
  (list, has_colon) = each(
    ("a:AAA,b:BBB,c:CCC", false),
    ("a:AAA;b:BBB,c:CCC", true),
    ("a:AAA,b:BBB c:CCC", true),
    ("a:AAA\tb:BBB", true),
    ("a:AAAb:BBB", true),
    ("a::AAA", true),
    ("a:AAA:", true),
    ("a:AAA; and more", false),
    (`{}`, false),
    (`{"AAA":"a","BBB":"b"}`, false),
    (` {"AAA,":"a:1", "BBB":"b:2"} `, false),
    (`{"AAA":"a","BBB;c:CCC":"b"}`, true),
    (` {"AAA\u003a":"a"}`, true),
  )
  var value = copy list
  for mark in ["AAA", "BBB", "CCC"] { value = value.replace(mark, "{mark}-0123456789abcdef") }
  with_server(() => {
    send_sigterm()
    if has_colon {
      rows = stored_rows()
      expect_refused_start(variable, value)
      start([team_tokens, partner_tokens])
      expect stored_rows() == rows
    } else {
      since = checkpoint()
      start(["{variable}={value}"])
      expect since.exit_codes().is_empty() and since.output().starts_with("listening")
    }
  })
}

fn expect_refused_start(variable: Str, value: Str) {
  since = checkpoint()
  start(["{variable}={value}"])
  expect since.exit_codes() == [2] and since.output().is_empty()
  expect since.was_logged(variable) and not since.was_logged("0123456789abcdef")
}

test "a line that isn't a command closes the connection, and the lines after it aren't run" {
  with_server(() => {
    for connection in ["first", "second"] { sign_in(connection, "ann") }
    reply = write_bytes("first", "STATUS now\nHELLO\nSET a {march} open\n", 1s)
    expect reply.bytes() == "ERR args\nERR unknown\n" and reply.is_closed()
    expect send("second", "STATUS") == "OK 2\nsky 0 0 0\nsun 0 0 0"
  })
}

test "if a price can't be saved, the reopening that was sent behind it isn't run" {
  with_server(() => {
    for connection in ["first", "second"] { sign_in(connection, "ann") }
    set_disk_fault(:full)
    reply = write_bytes("first", "SET a {march} price 100\nSET a {march} open\n", 10s)
    expect reply.bytes() == "ERR down\n" and reply.is_closed()

    set_disk_fault(:ok)
    expect send("second", "STATUS") == "OK 2\nsky 0 0 0\nsun 0 0 0"
  })
}

test "a mistyped price holds the reopening behind it, until the team connects again" {
  with_server(() => {
    nights = "alpina/double {march}"
    for name in ["ann", "sun"] { sign_in(name, name) }
    for value in ["price 5000", "closed"] { expect send("ann", "SET {nights} {value}") == "OK" }
    expect send("sun", "FETCH 10") == "OK 2\n1 {nights} closed\n2 {nights} price 5000"
    for number in 1..=2 { expect send("sun", "CONFIRM {number} alpina/double") == "OK" }

    expect send("ann", "SET {nights} price 99.50\nSET {nights} open") == "ERR bad\nERR held"
    expect send("sun", "FETCH 10") == "OK 0"

    sign_in("again", "ann")
    expect send("again", "SET {nights} price 9950\nSET {nights} open") == "OK\nOK"
    expect send("sun", "FETCH 10") == "OK 1\n3 {nights} price 9950"
    expect send("sun", "CONFIRM 3 alpina/double") == "OK"
    expect send("sun", "FETCH 10") == "OK 1\n4 {nights} open"
  })
}

test "a refused update holds any room's reopening, but no closure and no other connection" {
  with_server(() => {
    for connection in ["first", "second"] { sign_in(connection, "ann") }
    expect send("first", "SET a/d 2030-03-05 2030-03-01 MTWTFSS price 1") == "ERR empty"
    expect send("first", "SET b/d {march} closed") == "OK"
    expect send("first", "SET c/d {march} open") == "ERR held"
    expect send("second", "SET c/d {march} open") == "OK"
  })
}

test "a refused FORGET holds nothing, and a FORGET doesn't lift a hold" {
  with_server(() => {
    sign_in("ann", "ann")
    expect send("ann", "FORGET 2100-01-01\nSET a {march} open") == "ERR bad\nOK"
    expect send("ann", "SET\nFORGET 2020-01-01\nSET a {march} open") == "ERR args\nOK\nERR held"
  })
}

test "an update that's denied holds a reopening like any other" {
  with_server(() => {
    sign_in("sun", "sun")
    expect send("sun", "SET a {march} open\nSET a {march} open\nSET a {march} closed")
      == "ERR denied\nERR held\nERR denied"
    expect send("sun", "GRANT sun a\nWITHDRAW sun a") == "ERR held\nERR denied"
  })
}

test "a refused update holds a GRANT but no WITHDRAW, and neither holds anything itself" {
  with_server(() => {
    for name in ["ann", "sun"] { sign_in(name, name) }
    for (line, reply) in [
      ("GRANT sun alpina/double", "ERR bad"),
      ("GRANT sun", "ERR args"),
      ("WITHDRAW snu alpina", "ERR missing"),
      ("GRANT sun bella", "OK"),
      ("SET a {march} open", "OK"),
      ("SET bella/single {march} price 75.00", "ERR bad"),
      ("GRANT sky bella", "ERR held"),
      ("GRANT sky bella/single", "ERR bad"),
      ("HOTELS sky", "OK 1\n* granted"),
      ("WITHDRAW sky bella", "OK"),
      ("HOTELS sky", "OK 2\n* granted\nbella withdrawn"),
    ] {
      expect send("ann", line) == reply
    }

    for line in ["HOTELS sun", "GRANT sun alpina", "WITHDRAW snu alpina"] {
      expect send("sun", line) == "ERR denied"
    }

    sign_in("again", "ann")
    expect send("again", "GRANT sky bella") == "OK"
  })
}

// What the team may send, and the reply that it gets on a new connection.
table Line      | verb: Str | rest: Str                                 | reply: Str {
  price         | "SET"     | "2100-03-01 2100-03-31 MTWTFSS price 1"   | "OK"
  min_stay      | "SET"     | "2100-03-01 2100-03-31 MTWTFSS minstay 2" | "OK"
  closure       | "SET"     | "2100-03-01 2100-03-31 MTWTFSS closed"    | "OK"
  reopening     | "SET"     | "2100-03-01 2100-03-31 MTWTFSS open"      | "OK"
  bad_price     | "SET"     | "2100-03-01 2100-03-31 MTWTFSS price 1.5" | "ERR bad"
  bad_date      | "SET"     | "2100-03-01 2100-03-32 MTWTFSS open"      | "ERR bad"
  no_nights     | "SET"     | "2100-03-31 2100-03-01 MTWTFSS open"      | "ERR empty"
  no_value      | " \tSET"  | "2100-03-01 2100-03-31 MTWTFSS"           | "ERR args"
  not_an_update | "STATUS"  | "SET"                                     | "ERR args"
  lookup        | "SHOW"    | "2100-03-01 2100-03-31"                   | "OK 0"
  bad_lookup    | "SHOW"    | "2100-03-01 2100-03-32"                   | "ERR bad"
}

test "just the reopenings behind a connection's own refused update are held" (lines: [(u8, Line)]) {
  with_server(() => {
    for connection in ["ann-0", "ann-1", "ann-2"] { sign_in(connection, "ann") }
    var has_refusal = Set<Text>(), accepted = 0
    for index, (sender, line) in lines {
      connection = "ann-{sender % 3}"
      expected = if line is :reopening and has_refusal.has(connection) {
        "ERR held"
      } else {
        line.reply
      }

      expect send(connection, "{line.verb} room-{index} {line.rest}") == expected
      if expected == "OK" {
        accepted += 1
      } else if line is not (:not_an_update | :lookup | :bad_lookup) {
        has_refusal.add(connection)
      }
    }

    expect send("ann-0", "STATUS") == "OK 2\nsky {accepted} 0 0\nsun {accepted} 0 0"
  })
}

test "a batch can be answered after a restart, and a rejected range returns in its own time" {
  with_server(() => {
    for name in ["ann", "sun"] { sign_in(name, name) }
    for value in ["price 100", "open"] { expect send("ann", "SET a {march} {value}") == "OK" }
    expect send("sun", "FETCH 9") == "OK 1\n1 a {march} price 100"

    power_loss()
    start([])
    sign_in("again", "sun")
    expect send("again", "REJECT 1 a 30") == "OK"
    wait(25s)
    expect send("again", "FETCH 9") == "OK 0"
    wait(5s)
    expect send("again", "FETCH 9") == "OK 1\n2 a {march} price 100"
    expect send("again", "CONFIRM 2 a") == "OK"
    expect send("again", "FETCH 9") == "OK 1\n3 a {march} open"
  })
}

test "a partner who is left out at one start and is back at the next goes on from its last number" {
  with_server(() => {
    for name in ["ann", "sun"] { sign_in(name, name) }
    expect send("ann", "SET a {march} closed") == "OK"
    expect send("sun", "FETCH 9") == "OK 1\n1 a {march} closed"
    for tokens in ["PARTNER_TOKENS=sky:sky-0123456789abcdef", partner_tokens] {
      power_loss()
      start([tokens])
    }

    sign_in("again", "sun")
    expect send("again", "FETCH 9") == "OK 1\n2 a {march} closed"
  })
}

test "a price that changes just as the old one is confirmed isn't lost" {
  with_server(() => {
    for name in ["ann", "sun", "sky"] { sign_in(name, name) }
    expect send("ann", "SET a {march} price 100") == "OK"
    expect send("sun", "FETCH 9") == "OK 1\n1 a {march} price 100"
    expect send("sky", "FETCH 9") == "OK 1\n1 a {march} price 100"

    requests: List<(Text, Text)> = [
      ("ann", "SET a {march} price 120"),
      ("sun", "CONFIRM 1 a"),
      ("sky", "REJECT 1 a"),
    ]
    replies = simulate(only: [], () => tasks.map(requests, ((name, line)) => send(name, line)))
    expect replies == ["OK", "OK", "OK"]
    expect send("sun", "FETCH 9") == "OK 1\n2 a {march} price 120"
    expect send("sky", "FETCH 9") == "OK 1\n2 a {march} price 120"
  })
}

test "when a partner fetches on two connections at once, only the later batch counts" {
  with_server(() => {
    sign_in("ann", "ann")
    expect send("ann", "SET a {march} closed") == "OK"
    for index in 0..2 { sign_in("sun-{index}", "sun") }
    replies = simulate(only: [], () => tasks.map_index(2, index => send("sun-{index}", "FETCH 9")))
    expect replies.sorted() == ["OK 1\n1 a {march} closed", "OK 1\n2 a {march} closed"]
    expect send("sun-0", "CONFIRM 2 a") == "OK"
    expect send("sun-1", "CONFIRM 1 a") == "OK late"
    expect send("sun-0", "STATUS") == "OK 1\nsun 1 0 0"
  })
}

const january = "a/d 2020-01-01 2020-01-31 MTWTFSS price 9000"
const late_january = "a/d 2020-01-15 2020-01-31 MTWTFSS price 9000"

test "neither a restart nor a new partner brings a forgotten night back" {
  with_server(() => {
    sign_in("ann", "ann")
    expect send("ann", "SET {january}\nFORGET 2020-01-15") == "OK\nOK"
    kill()
    start(["PARTNER_TOKENS=sun:sun-0123456789abcdef,sea:sea-0123456789abcdef"])
    for name in ["sun", "sea"] {
      sign_in(name, name)
      expect send(name, "FETCH 10") == "OK 1\n1 {late_january}"
    }
  })
}

test "a FORGET that races with answers leaves just the later nights" {
  with_server(() => {
    for name in ["ann", "sun", "sky"] { sign_in(name, name) }
    expect send("ann", "SET {january}") == "OK"
    expect send("sun", "FETCH 9\nFETCH 9") == "OK 1\n1 {january}\nOK 1\n2 {january}"
    expect send("sky", "FETCH 9") == "OK 1\n1 {january}"

    requests: List<(Text, Text)> = [
      ("ann", "FORGET 2020-01-15"),
      ("sun", "CONFIRM 1 a/d"),
      ("sky", "REJECT 1 a/d 0"),
    ]
    replies = simulate(only: [], () => tasks.map(requests, ((name, line)) => send(name, line)))
    expect replies == ["OK", "OK late", "OK"]
    expect send("sun", "FETCH 9") == "OK 1\n3 {late_january}"
    expect send("sky", "FETCH 9") == "OK 1\n2 {late_january}"
  })
}

test "a FORGET with nothing left to drop waits for the one that's still being saved" {
  with_server(() => {
    for connection in ["first", "second"] { sign_in(connection, "ann") }
    expect send("first", "SET {january}") == "OK"
    set_disk_fault(:slow(2s))
    expect write_bytes("first", "FORGET 2021-01-01\n", 100ms).bytes().is_empty()
    expect send("second", "FORGET 2021-01-01") == "OK"

    power_loss()
    set_disk_fault(:ok)
    start([])
    sign_in("reader", "ann")
    expect send("reader", "STATUS") == "OK 2\nsky 0 0 0\nsun 0 0 0"
  })
}

// Signs in ann and sun, sets two hotels' rates, and has sun confirm them as ranges 1 to 3.
fn collect_two_hotels() {
  for name in ["ann", "sun"] { sign_in(name, name) }
  for change in [
    "alpina/double {march} price 9000",
    "alpina/double {march} open",
    "bella/single {march} price 7000",
  ] {
    expect send("ann", "SET {change}") == "OK"
  }

  expect send("sun", "FETCH 10")
    == "OK 2\n1 alpina/double {march} price 9000\n2 bella/single {march} price 7000"
  expect send("sun", "CONFIRM 1 alpina/double\nCONFIRM 2 bella/single") == "OK\nOK"
  expect send("sun", "FETCH 10") == "OK 1\n3 alpina/double {march} open"
  expect send("sun", "CONFIRM 3 alpina/double") == "OK"
}

test "a partner who comes back keeps its list, and begins with its own values and closures" {
  with_server(() => {
    collect_two_hotels()
    april = "alpina/double 2030-04-01 2030-04-30 MTWTFSS"
    for line in [
      "SET alpina/double {march} price 9500",
      "WITHDRAW sun alpina",
      "SET {april} price 8000",
    ] {
      expect send("ann", line) == "OK"
    }

    expect send("sun", "FETCH 10") == "OK 1\n4 alpina/double {march} closed"
    expect send("sun", "CONFIRM 4 alpina/double") == "OK"
    for tokens in ["PARTNER_TOKENS=sky:sky-0123456789abcdef", partner_tokens] {
      kill()
      start([tokens])
    }

    sign_in("reader", "ann")
    sign_in("again", "sun")
    expect send("reader", "HOTELS sun") == "OK 2\n* granted\nalpina withdrawn"
    expect send("again", "FETCH 10")
      == "OK 2\n5 alpina/double {march} closed\n6 bella/single {march} price 7000"
  })
}

test "a withdrawal that races with a price and an answer leaves just the closure" {
  with_server(() => {
    collect_two_hotels()
    sign_in("other", "ann")
    expect send("ann", "SET alpina/double {march} price 9500") == "OK"
    expect send("sun", "FETCH 10") == "OK 1\n4 alpina/double {march} price 9500"

    requests: List<(Text, Text)> = [
      ("ann", "WITHDRAW sun alpina"),
      ("other", "SET alpina/double {march} price 9900"),
      ("sun", each("CONFIRM 4 alpina/double", "REJECT 4 alpina/double")),
    ]
    replies = simulate(only: [], () => tasks.map(requests, ((name, line)) => send(name, line)))
    expect replies == ["OK", "OK", "OK"]
    expect send("sun", "FETCH 10") == "OK 1\n5 alpina/double {march} closed"
  })
}

test "a grant that races with a price and the closure's answer sends that price before it reopens" {
  with_server(() => {
    collect_two_hotels()
    sign_in("other", "ann")
    expect send("ann", "WITHDRAW sun bella") == "OK"
    expect send("sun", "FETCH 10") == "OK 1\n4 bella/single {march} closed"

    requests: List<(Text, Text)> = [
      ("ann", "GRANT sun bella"),
      ("other", "SET bella/single {march} price 7500"),
      ("sun", "CONFIRM 4 bella/single"),
    ]
    replies = simulate(only: [], () => tasks.map(requests, ((name, line)) => send(name, line)))
    expect replies == ["OK", "OK", "OK"]
    expect send("sun", "FETCH 10") == "OK 1\n5 bella/single {march} price 7500"
    expect send("sun", "CONFIRM 5 bella/single\nFETCH 10")
      == "OK\nOK 1\n6 bella/single {march} open"
  })
}

// Signs in ann and sun, and sets a room's rates.
fn set_march_rates() {
  for name in ["ann", "sun"] { sign_in(name, name) }
  for line in march_rates { expect send("ann", line) == "OK" }
}

const fourth = "alpina/double 2030-03-04 2030-03-04"

test "a SHOW lists the same values after a restart" {
  with_server(() => {
    set_march_rates()
    expect send("ann", show_first_nights) == first_nights
    kill()
    start([])
    sign_in("again", "ann")
    expect send("again", show_first_nights) == first_nights
  })
}

test "a partner's SHOW leaves its batch alone, and needs no write" {
  with_server(() => {
    set_march_rates()
    expect send("sun", "FETCH 1") == "OK 1\n1 alpina/double 2030-03-03 2030-03-03 ------S closed"
    expect send("sun", "STATUS") == "OK 1\nsun 3 1 0"
    set_disk_fault(:full, optional: true)  // Nothing should run into it.
    expect send("sun", show_first_nights) == first_nights
    set_disk_fault(:ok)
    expect send("sun", "STATUS") == "OK 1\nsun 3 1 0"
    expect send("sun", "CONFIRM 1 alpina/double") == "OK"
  })
}

test "a refused SHOW holds nothing" {
  with_server(() => {
    set_march_rates()
    expect send("ann", "SHOW alpina/double 2030-03-01 2032-11-24").starts_with("OK 31\n")
    for (line, reply) in [
      ("SHOW alpina/double 2030-03-01 2032-11-25", "ERR bad"),
      ("SHOW alpina/double", "ERR args"),
      ("SHOW alpina/double 2030-02-30 2030-03-01", "ERR bad"),
      ("SHOW alpina/double 2030-03-02 2030-03-01", "ERR empty"),
      ("SET alpina/double 2030-03-03 2030-03-03 MTWTFSS open", "OK"),
      ("GRANT sun alpina", "OK"),
    ] {
      expect send("ann", line) == reply
    }
  })
}

test "a SHOW isn't held behind a refused update, and doesn't lift the hold" {
  with_server(() => {
    set_march_rates()
    expect send("ann", "SET {fourth} MTWTFSS price 95.00") == "ERR bad"
    expect send("ann", "SHOW {fourth}") == "OK 1\n2030-03-04 price 9000"
    expect send("ann", "SET {fourth} MTWTFSS open") == "ERR held"
    expect send("ann", "SHOW {fourth}") == "OK 1\n2030-03-04 price 9000"
  })
}

test "a value shows once it has been saved, and not before" {
  with_server(() => {
    set_march_rates()
    set_disk_fault(:slow(2s))
    expect write_bytes("ann", "SET {fourth} MTWTFSS price 1\n", 100ms).bytes().is_empty()
    expect send("sun", "SHOW {fourth}") == "OK 1\n2030-03-04 price 9000"
    wait(10s)
    expect send("sun", "SHOW {fourth}") == "OK 1\n2030-03-04 price 1"
  })
}

test "a SHOW that races with a withdrawal never lists a price that was set after it" {
  with_server(() => {
    set_march_rates()
    replies = simulate(only: [], () => tasks.map_index(2, index => {
      if index == 0 { return send("sun", "SHOW {fourth}") }
      expect send("ann", "WITHDRAW sun alpina") == "OK"
      expect send("ann", "SET {fourth} MTWTFSS price 1") == "OK"
      send("ann", "SHOW {fourth}")
    }))

    expect replies[0] is "OK 0" | "OK 1\n2030-03-04 price 9000"
    expect replies[1] == "OK 1\n2030-03-04 price 1"
    expect send("sun", "SHOW {fourth}") == "OK 0"
  })
}

// ## Lines that are sent without waiting

// Returns a line for each of them, unless the connection is closed first.
fn send_all(connection: Str, requests: [Text]) -> List<Text> {
  bytes = "{requests.join("\n")}\n"
  reply = write_bytes_until(connection, bytes, 10m, it => {
    it.bytes().count(byte => byte == '\n') >= requests.size
  })

  reply.bytes().utf8_lossy().lines().map(line => Text(line))
}

fn daily_price(room: Str, index: Int) -> Text {
  night = time.Date.from_day_number(time.Date { year: 2027, month: 2, day: 1 }.day_number() + index)
  "SET {room} {night} {night} MTWTFSS price {9_000 + index}"
}

test "two years of daily prices don't have their room written again for each night" {
  with_server(() => {
    sign_in("ann", "ann")
    replies = send_all("ann", List.filled_by(730, index => daily_price("alpina/double", index)))
    expect replies == List.filled(730, "OK")
    expect count_writes_containing("alpina/double") <= 10

    power_loss()
    start([])
    sign_in("again", "ann")
    expect send("again", "STATUS") == "OK 2\nsky 730 0 0\nsun 730 0 0"
  })
}

// What may follow an update on its connection. Few rooms and nights, so that the lines often meet.
fn any_team_line(edit rng: random.Rng) -> Text {
  first = 10 + rng.below(5)
  nights = "{["a", "b"][rng.below(2)]} 2020-01-{first} 2020-01-{first + rng.below(5)}"
  value = ["price 1", "price 2", "minstay 2", "closed", "open", "open\r"][rng.below(6)]
  match rng.below(40) {
    0 => "SET {nights} MTWTFSS price 1.5"
    1 => "SET {nights} MTWTFSS closed".pad_end(1_023 + rng.below(3))
    2 => "FORGET 2020-01-{first}"
    3 => "GRANT sun a"
    4 => "WITHDRAW sun a"
    5 => "STATUS"
    6 => "SHOW {nights}"
    else => "SET {nights} MTWTFSS {value}"
  }
}

// Returns all that the server sends, and then its rows after a power failure.
fn outcome_of(writes: [Text]) -> (Text, List<scenarios.StoredRow>) {
  var output = "", rows = List<scenarios.StoredRow>()
  with_server(() => {
    sign_in("ann", "ann")
    for text in writes {
      reply = write_bytes("ann", text, 1s)
      output.add(reply.bytes().utf8_lossy())
      if reply.is_closed() { break }
    }

    power_loss()
    start([])
    rows = stored_rows("calendars") + stored_rows("backlogs")
  })

  (output, rows)
}

test "lines that arrive together get the same replies and rows as they would one by one" (
  seed: u32,
) {
  var rng = random.new(seed)
  lines = List.filled_by(30, _ => "{any_team_line(edit rng)}\n")
  whole = lines.join("")
  cut = rng.below(whole.size)
  expect outcome_of([whole[..cut], whole[cut..]]) == outcome_of(lines)
}

test "an update that's over a quota is refused by itself, and holds the reopenings behind it" {
  set_time_limit(120s)
  with_server(() => {
    sign_in("ann", "ann")
    lines = List.filled_by(5_001, index => daily_price("full", index)) + [
      "SET a {march} price 1",
      "SET a {march} open",
      daily_price("full", 0),
      "SET a {march} closed",
    ]
    expect send_all("ann", lines)
      == List<Text>.filled(5_000, "OK") + ["ERR full", "OK", "ERR held", "OK", "OK"]
    expect send("ann", "STATUS") == "OK 2\nsky 5002 0 0\nsun 5002 0 0"
  })
}

test "updates that are sent together wait for a slow disk, and so does a line that's cut short" {
  with_server(() => {
    for name in ["ann", "sun"] { sign_in(name, name) }
    set_disk_fault(:slow(4s))
    lines = List.filled_by(4, index => daily_price("a", index)).join("\n")
    expect write_bytes("ann", lines, 6s).bytes() == "OK\n"
    expect send("sun", "STATUS") == "OK 1\nsun 1 0 0"
    expect write_bytes("ann", "", 6s).bytes() == "OK\nOK\n"
    expect send("sun", "STATUS") == "OK 1\nsun 3 0 0"
    expect send("ann", "0") == "OK"
    expect send("sun", "SHOW a 2027-02-04 2027-02-04") == "OK 1\n2027-02-04 price 90030"
  })
}

test "lines that have been read ahead don't time out, however long those before them take" {
  with_server(() => {
    sign_in("ann", "ann")
    set_disk_fault(:slow(4s))
    var lines = List<Text>()
    for index in 0..20 {
      lines.extend([daily_price("a", index), "GRANT sun h{index}"])
    }

    expect send_all("ann", lines) == List.filled(40, "OK")
    expect send("ann", "SHOW b 2030-01-01 2030-01-01") == "OK 0"
  })
}

test "if a group can't be saved, its first update gets ERR down and nothing more is run" {
  with_server(() => {
    for connection in ["first", "second"] { sign_in(connection, "ann") }
    set_disk_fault(:full)
    reply =
      write_bytes("first", "SET\nSET a {march} price 100\nSET a {march} closed\nSTATUS\n", 10s)
    expect reply.bytes() == "ERR args\nERR down\n" and reply.is_closed()

    set_disk_fault(:ok)
    expect send("second", "STATUS") == "OK 2\nsky 0 0 0\nsun 0 0 0"
  })
}

test "updates from two connections race with each other and a partner, and none is lost" {
  with_server(() => {
    for (connection, name) in [("ann-0", "ann"), ("ann-1", "ann"), ("sun", "sun")] {
      sign_in(connection, name)
    }

    simulate(only: [], () => _ = tasks.map_index(3, writer => {
      if writer == 2 {
        expect send("sun", "FETCH 3").starts_with("OK ")
      } else {
        lines = List.filled_by(10, index => daily_price("a", 2 * index + writer))
        expect send_all("ann-{writer}", lines) == List.filled(10, "OK")
      }
    }))

    sign_in("sky", "sky")
    for name in ["sun", "sky"] { expect send(name, "FETCH 99").starts_with("OK 20\n") }
  })
}

const century = 24h * 36_525

test "a closure goes first again once a clock that was ahead is put right" {
  with_server(() => {
    for name in ["ann", "sun"] { sign_in(name, name) }
    closure = "b 2100-08-02 2100-08-08 MTWTFSS closed"
    earlier = "c 2100-07-05 2100-07-11 MTWTFSS closed"
    for change in [closure, earlier] { expect send("ann", "SET {change}") == "OK" }

    move_clock(century * 2)
    expect send("sun", "FETCH 1") == "OK 1\n1 {earlier}"
    expect send("sun", "CONFIRM 1 c") == "OK"
    move_clock(century * -2)

    expect send("ann", "SET a {march} price 100") == "OK"
    expect send("sun", "FETCH 1") == "OK 1\n2 {closure}"
  })
}

test "a range that was rejected while the clock was ahead returns once it's put right" {
  with_server(() => {
    for name in ["ann", "sun"] { sign_in(name, name) }
    for value in ["price 100", "open"] { expect send("ann", "SET a {march} {value}") == "OK" }
    expect send("sun", "FETCH 9") == "OK 1\n1 a {march} price 100"

    move_clock(century)
    expect send("sun", "REJECT 1 a") == "OK"
    expect send("sun", "FETCH 9") == "OK 0"
    move_clock(-century)

    wait(1m)
    expect send("sun", "FETCH 9") == "OK 1\n2 a {march} price 100"
  })
}

// Each of these runs many times, with a crash, a power loss or a bad disk at each write in turn.

test "whatever fails, an update reaches every partner or none, and one that got OK is kept" {
  with_server(() => {
    sign_in("writer", "ann")
    reply = simulate(() => send("writer", "SET a {march} closed"))

    sign_in("reader", "ann")
    status = send("reader", "STATUS")
    was_saved = status == "OK 2\nsky 1 0 0\nsun 1 0 0"
    was_dropped = status == "OK 2\nsky 0 0 0\nsun 0 0 0"
    expect was_saved or (was_dropped and reply != "OK")
  })
}

test "whatever fails, updates that were sent together are kept in order, up to the last OK" {
  with_server(() => {
    sign_in("writer", "ann")
    replies =
      simulate(() => send_all("writer", List.filled_by(4, index => daily_price("a", index))))

    sign_in("reader", "ann")
    shown = send("reader", "SHOW a 2027-02-01 2027-02-04").lines()[1..].map(line => Text(line))
    expect shown.size >= replies.count(reply => reply == "OK")
    expect shown == List.filled_by(shown.size, at => "2027-02-0{at + 1} price {9_000 + at}")
    expect send("reader", "STATUS") == "OK 2\nsky {shown.size} 0 0\nsun {shown.size} 0 0"
  })
}

test "whatever fails, nights are forgotten everywhere or nowhere, and stay so after an OK" {
  with_server(() => {
    sign_in("writer", "ann")
    expect send("writer", "SET {january}") == "OK"
    reply = simulate(() => send("writer", "FORGET 2021-01-01"))

    sign_in("reader", "ann")
    status = send("reader", "STATUS")
    rooms = stored_rows("calendars").size
    was_saved = rooms == 0 and status == "OK 2\nsky 0 0 0\nsun 0 0 0"
    was_dropped = rooms == 1 and status == "OK 2\nsky 1 0 0\nsun 1 0 0"
    expect was_saved or (was_dropped and reply != "OK")
  })
}

test "whatever fails, a list and its backlog change together, and stay so after an OK" {
  with_server(() => {
    collect_two_hotels()
    reply = simulate(() => send("ann", "WITHDRAW sun bella"))

    sign_in("reader", "ann")
    sign_in("again", "sun")
    found = (send("reader", "HOTELS sun"), send("again", "FETCH 10"))
    was_saved = found == ("OK 2\n* granted\nbella withdrawn", "OK 1\n4 bella/single {march} closed")
    was_dropped = found == ("OK 1\n* granted", "OK 0")
    expect was_saved or (was_dropped and reply != "OK")
  })
}

test "whatever fails, a range that isn't confirmed is sent again, under a higher number" {
  with_server(() => {
    for name in ["ann", "sun"] { sign_in(name, name) }
    for value in ["price 100", "open"] { expect send("ann", "SET a {march} {value}") == "OK" }
    reply = simulate(() => send("sun", "FETCH 9"))

    sign_in("again", "sun")
    retry = send("again", "FETCH 9")
    was_saved = retry == "OK 1\n2 a {march} price 100"
    was_dropped = retry == "OK 1\n1 a {march} price 100"
    expect was_saved or (was_dropped and not reply.starts_with("OK"))
  })
}

test "whatever fails, a confirmation that got OK is kept" {
  with_server(() => {
    for name in ["ann", "sun"] { sign_in(name, name) }
    for value in ["price 100", "open"] { expect send("ann", "SET a {march} {value}") == "OK" }
    expect send("sun", "FETCH 9") == "OK 1\n1 a {march} price 100"
    reply = simulate(() => send("sun", "CONFIRM 1 a"))

    sign_in("again", "sun")
    next = send("again", "FETCH 9")
    was_saved = next == "OK 1\n2 a {march} open"
    was_dropped = next == "OK 1\n2 a {march} price 100"
    expect was_saved or (was_dropped and reply != "OK")
  })
}
