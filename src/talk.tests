// What happens on one connection to the whole server.
import random
import server/scenarios {
  close, count_writes_containing, power_loss, set_disk_fault, wait, start, stored_rows, write_bytes,
}
import ./helpers { march }
import ./scenes { connect, daily_price, fourth, send, send_all, set_march_rates, with_server }

with scenarios

// ## Signing in, and being cut off

test "a token signs in only in its own role" {
  with_server(() => {
    expect send("ann", "AUTH team ann-0123456789abcdef") == "OK"
    expect send("sun", "AUTH partner sun-0123456789abcdef") == "OK"
    for index, line in [
      "AUTH team sun-0123456789abcdef",
      "AUTH partner ann-0123456789abcdef",
      "AUTH partner sun",
      "AUTH",
      "STATUS",
    ] {
      reply = write_bytes("stranger-{index}", "{line}\nAUTH team ann-0123456789abcdef\n", 1s)
      expect reply.bytes() == "ERR denied\n" and reply.is_closed()
    }
  })
}

test "a line that's too long closes the connection" {
  with_server(() => {
    reply = write_bytes("stranger", "x".repeat(2_000), 1s)
    expect reply.bytes() == "ERR long\n" and reply.is_closed()
  })
}

test "a line that isn't a command closes the connection, and the lines after it aren't run" {
  with_server(() => {
    for connection in ["first", "second"] { connect(connection, "ann") }
    reply = write_bytes("first", "STATUS now\nHELLO\nSET a {march} open\n", 1s)
    expect reply.bytes() == "ERR args\nERR unknown\n" and reply.is_closed()
    expect send("second", "STATUS") == "OK 2\nsky 0 0 0\nsun 0 0 0"
  })
}

test "a partner's request that can't be saved gets ERR down, and closes the connection too" {
  with_server(() => {
    for name in ["ann", "sun"] { connect(name, name) }
    expect send("ann", "SET a {march} closed") == "OK"
    set_disk_fault(:full)
    reply = write_bytes("sun", "FETCH 1\nSTATUS\n", 10s)
    expect reply.bytes() == "ERR down\n" and reply.is_closed()
  })
}

test "a partner who opens all the connections that it can doesn't shut out anyone else" {
  with_server(() => {
    var count = 0
    while send("sun-{count}", "AUTH partner sun-0123456789abcdef") == "OK" { count += 1 }
    for name in ["ann", "sky"] { connect(name, name) }
  })
}

type Ending = hang_up | not_a_command | too_long | silence

test "a partner can have just 64 connections, whatever others hold and however its own ended" {
  (name, rival) = each(("sun", "sky"), ("sky", "sun"))
  ending = each(Ending.all)
  with_server(() => {
    connect("first", name)
    wait(10m)
    for index in 1..64 { connect("{name}-{index}", name) }
    expect_no_room("refused", name)
    for index in 0..64 { connect("{rival}-{index}", rival) }
    for index in 0..65 { connect("ann-{index}", "ann") }

    match ending {
      :hang_up => close("first")
      :not_a_command => expect send("first", "HELLO") == "ERR unknown"
      :too_long => expect send("first", "x".repeat(2_000)) == "ERR long"
      :silence => wait(5m)
    }

    wait(1s)
    connect("next", name)
    expect_no_room("refused-again", name)
    expect_no_room("refused-rival", rival)
  })
}

fn expect_no_room(connection: Str, name: Str) {
  reply = write_bytes(connection, "AUTH partner {name}-0123456789abcdef\nSTATUS\n", 1s)
  expect reply.bytes() == "ERR busy\n" and reply.is_closed()
}

// ## Reopenings that are held

test "a mistyped price holds the reopening behind it, until the team connects again" {
  with_server(() => {
    nights = "alpina/double {march}"
    for name in ["ann", "sun"] { connect(name, name) }
    for value in ["price 5000", "closed"] { expect send("ann", "SET {nights} {value}") == "OK" }
    expect send("sun", "FETCH 10") == "OK 2\n1 {nights} closed\n2 {nights} price 5000"
    for number in 1..=2 { expect send("sun", "CONFIRM {number} alpina/double") == "OK" }

    expect send("ann", "SET {nights} price 99.50\nSET {nights} open") == "ERR bad\nERR held"
    expect send("sun", "FETCH 10") == "OK 0"

    connect("again", "ann")
    expect send("again", "SET {nights} price 9950\nSET {nights} open") == "OK\nOK"
    expect send("sun", "FETCH 10") == "OK 1\n3 {nights} price 9950"
    expect send("sun", "CONFIRM 3 alpina/double") == "OK"
    expect send("sun", "FETCH 10") == "OK 1\n4 {nights} open"
  })
}

test "a refused update holds any room's reopening, but no closure and no other connection" {
  with_server(() => {
    for connection in ["first", "second"] { connect(connection, "ann") }
    expect send("first", "SET a/d 2030-03-05 2030-03-01 MTWTFSS price 1") == "ERR empty"
    expect send("first", "SET b/d {march} closed") == "OK"
    expect send("first", "SET c/d {march} open") == "ERR held"
    expect send("second", "SET c/d {march} open") == "OK"
  })
}

test "an update that's denied holds a reopening like any other" {
  with_server(() => {
    connect("sun", "sun")
    expect send("sun", "SET a {march} open\nSET a {march} open\nSET a {march} closed")
      == "ERR denied\nERR held\nERR denied"
    expect send("sun", "GRANT sun a\nWITHDRAW sun a") == "ERR held\nERR denied"
  })
}

test "a refused update holds a GRANT but no WITHDRAW, and neither holds anything itself" {
  with_server(() => {
    for name in ["ann", "sun"] { connect(name, name) }
    for (line, reply) in [
      ("GRANT sun alpina/double", "ERR bad"),
      ("GRANT sun", "ERR args"),
      ("WITHDRAW snu alpina", "ERR missing"),
      ("GRANT sun bella", "OK"),
      ("SET a {march} open", "OK"),
      ("SET bella/single {march} price 75.00", "ERR bad"),
      ("GRANT sky bella", "ERR held"),
      ("GRANT sky bella/single", "ERR bad"),
      ("HOTELS sky", "OK 1\n* granted"),
      ("WITHDRAW sky bella", "OK"),
      ("HOTELS sky", "OK 2\n* granted\nbella withdrawn"),
    ] {
      expect send("ann", line) == reply
    }

    for line in ["HOTELS sun", "GRANT sun alpina", "WITHDRAW snu alpina"] {
      expect send("sun", line) == "ERR denied"
    }

    connect("again", "ann")
    expect send("again", "GRANT sky bella") == "OK"
  })
}

test "a WITHDRAW runs behind a refused GRANT, and closes a room that the partner was never sent" {
  with_server(() => {
    for name in ["ann", "sun"] { connect(name, name) }
    expect send("ann", "SET a/d {march} price 100") == "OK"
    expect send("sun", "FETCH 10\nCONFIRM 1 a/d") == "OK 1\n1 a/d {march} price 100\nOK"
    expect send_all("ann", ["SET b/d {march} price 200", "GRANT sun a/d", "WITHDRAW sun *"])
      == ["OK", "ERR bad", "OK"]
    expect send("sun", "FETCH 10") == "OK 2\n2 a/d {march} closed\n3 b/d {march} closed"
  })
}

test "a refused FORGET holds nothing, and a FORGET doesn't lift a hold" {
  with_server(() => {
    connect("ann", "ann")
    expect send("ann", "FORGET 2100-01-01\nSET a {march} open") == "ERR bad\nOK"
    expect send("ann", "SET\nFORGET 2020-01-01\nSET a {march} open") == "ERR args\nOK\nERR held"
  })
}

test "a refused SHOW holds nothing" {
  with_server(() => {
    set_march_rates()
    expect send("ann", "SHOW alpina/double 2030-03-01 2032-11-24").starts_with("OK 31\n")
    for (line, reply) in [
      ("SHOW alpina/double 2030-03-01 2032-11-25", "ERR bad"),
      ("SHOW alpina/double", "ERR args"),
      ("SHOW alpina/double 2030-02-30 2030-03-01", "ERR bad"),
      ("SHOW alpina/double 2030-03-02 2030-03-01", "ERR empty"),
      ("SET alpina/double 2030-03-03 2030-03-03 MTWTFSS open", "OK"),
      ("GRANT sun alpina", "OK"),
    ] {
      expect send("ann", line) == reply
    }
  })
}

test "a SHOW isn't held behind a refused update, and doesn't lift the hold" {
  with_server(() => {
    set_march_rates()
    expect send("ann", "SET {fourth} MTWTFSS price 95.00") == "ERR bad"
    expect send("ann", "SHOW {fourth}") == "OK 1\n2030-03-04 price 9000"
    expect send("ann", "SET {fourth} MTWTFSS open") == "ERR held"
    expect send("ann", "SHOW {fourth}") == "OK 1\n2030-03-04 price 9000"
  })
}

// What the team may send, and the reply that it gets on a new connection.
table Line      | verb: Str | rest: Str                                 | reply: Str {
  price         | "SET"     | "2100-03-01 2100-03-31 MTWTFSS price 1"   | "OK"
  min_stay      | "SET"     | "2100-03-01 2100-03-31 MTWTFSS minstay 2" | "OK"
  closure       | "SET"     | "2100-03-01 2100-03-31 MTWTFSS closed"    | "OK"
  reopening     | "SET"     | "2100-03-01 2100-03-31 MTWTFSS open"      | "OK"
  bad_price     | "SET"     | "2100-03-01 2100-03-31 MTWTFSS price 1.5" | "ERR bad"
  bad_date      | "SET"     | "2100-03-01 2100-03-32 MTWTFSS open"      | "ERR bad"
  no_nights     | "SET"     | "2100-03-31 2100-03-01 MTWTFSS open"      | "ERR empty"
  no_value      | " \tSET"  | "2100-03-01 2100-03-31 MTWTFSS"           | "ERR args"
  not_an_update | "STATUS"  | "SET"                                     | "ERR args"
  lookup        | "SHOW"    | "2100-03-01 2100-03-31"                   | "OK 0"
  bad_lookup    | "SHOW"    | "2100-03-01 2100-03-32"                   | "ERR bad"
}

test "just the reopenings behind a connection's own refused update are held" (lines: [(u8, Line)]) {
  with_server(() => {
    for connection in ["ann-0", "ann-1", "ann-2"] { connect(connection, "ann") }
    var has_refusal = Set<Text>(), accepted = 0
    for index, (sender, line) in lines {
      connection = "ann-{sender % 3}"
      expected = if line is :reopening and has_refusal.has(connection) {
        "ERR held"
      } else {
        line.reply
      }

      expect send(connection, "{line.verb} room-{index} {line.rest}") == expected
      if expected == "OK" {
        accepted += 1
      } else if line is not (:not_an_update | :lookup | :bad_lookup) {
        has_refusal.add(connection)
      }
    }

    expect send("ann-0", "STATUS") == "OK 2\nsky {accepted} 0 0\nsun {accepted} 0 0"
  })
}

test "if a price can't be saved, the reopening that was sent behind it isn't run" {
  with_server(() => {
    for connection in ["first", "second"] { connect(connection, "ann") }
    set_disk_fault(:full)
    reply = write_bytes("first", "SET a {march} price 100\nSET a {march} open\n", 10s)
    expect reply.bytes() == "ERR down\n" and reply.is_closed()

    set_disk_fault(:ok)
    expect send("second", "STATUS") == "OK 2\nsky 0 0 0\nsun 0 0 0"
  })
}

// ## Lines that are sent without waiting

test "two years of daily prices don't have their room written again for each night" {
  with_server(() => {
    connect("ann", "ann")
    replies = send_all("ann", List.filled_by(730, index => daily_price("alpina/double", index)))
    expect replies == List.filled(730, "OK")
    expect count_writes_containing("alpina/double") <= 10

    power_loss()
    start([])
    connect("again", "ann")
    expect send("again", "STATUS") == "OK 2\nsky 730 0 0\nsun 730 0 0"
  })
}

// What may follow an update on its connection. Few rooms and nights, so that the lines often meet.
fn any_team_line(edit rng: random.Rng) -> Text {
  first = 10 + rng.below(5)
  nights = "{["a", "b"][rng.below(2)]} 2020-01-{first} 2020-01-{first + rng.below(5)}"
  value = ["price 1", "price 2", "minstay 2", "closed", "open", "open\r"][rng.below(6)]
  match rng.below(40) {
    0 => "SET {nights} MTWTFSS price 1.5"
    1 => "SET {nights} MTWTFSS closed".pad_end(1_023 + rng.below(3))
    2 => "FORGET 2020-01-{first}"
    3 => "GRANT sun a"
    4 => "WITHDRAW sun a"
    5 => "STATUS"
    6 => "SHOW {nights}"
    else => "SET {nights} MTWTFSS {value}"
  }
}

// Returns all that the server sends, and then its rows after a power failure.
fn outcome_of(writes: [Text]) -> (Text, List<scenarios.StoredRow>) {
  var output = "", rows = List<scenarios.StoredRow>()
  with_server(() => {
    connect("ann", "ann")
    for text in writes {
      reply = write_bytes("ann", text, 1s)
      output.add(reply.bytes().utf8_lossy())
      if reply.is_closed() { break }
    }

    power_loss()
    start([])
    rows = stored_rows("calendars") + stored_rows("backlogs")
  })

  (output, rows)
}

test "lines that arrive together get the same replies and rows as they would one by one" (
  seed: u32,
) {
  var rng = random.new(seed)
  lines = List.filled_by(30, _ => "{any_team_line(edit rng)}\n")
  whole = lines.join("")
  cut = rng.below(whole.size)
  expect outcome_of([whole[..cut], whole[cut..]]) == outcome_of(lines)
}

test "an update that's over a quota is refused by itself, and holds the reopenings behind it" {
  set_time_limit(120s)
  with_server(() => {
    connect("ann", "ann")
    lines = List.filled_by(5_001, index => daily_price("full", index)) + [
      "SET a {march} price 1",
      "SET a {march} open",
      daily_price("full", 0),
      "SET a {march} closed",
    ]
    expect send_all("ann", lines)
      == List<Text>.filled(5_000, "OK") + ["ERR full", "OK", "ERR held", "OK", "OK"]
    expect send("ann", "STATUS") == "OK 2\nsky 5002 0 0\nsun 5002 0 0"
  })
}

test "a line that isn't UTF-8 closes the connection, once the updates before it are saved" {
  with_server(() => {
    for name in ["ann", "sun"] { connect(name, name) }
    rest = "/d {march} price 100\n"
    bytes = concat(["SET a{rest}SET b{rest}SET caf", [0xE9], "{rest}SET c{rest}"])
    reply = write_bytes("ann", bytes, 10s)
    expect reply.bytes() == "OK\nOK\nERR unknown\n" and reply.is_closed()
    expect send("sun", "STATUS") == "OK 1\nsun 2 0 0"
  })
}

test "updates that are sent together wait for a slow disk, and so does a line that's cut short" {
  with_server(() => {
    for name in ["ann", "sun"] { connect(name, name) }
    set_disk_fault(:slow(4s))
    lines = List.filled_by(4, index => daily_price("a", index)).join("\n")
    expect write_bytes("ann", lines, 6s).bytes() == "OK\n"
    expect send("sun", "STATUS") == "OK 1\nsun 1 0 0"
    expect write_bytes("ann", "", 6s).bytes() == "OK\nOK\n"
    expect send("sun", "STATUS") == "OK 1\nsun 3 0 0"
    expect send("ann", "0") == "OK"
    expect send("sun", "SHOW a 2027-02-04 2027-02-04") == "OK 1\n2027-02-04 price 90030"
  })
}

test "lines that have been read ahead don't time out, however long those before them take" {
  with_server(() => {
    connect("ann", "ann")
    set_disk_fault(:slow(4s))
    var lines = List<Text>()
    for index in 0..20 {
      lines.extend([daily_price("a", index), "GRANT sun h{index}"])
    }

    expect send_all("ann", lines) == List.filled(40, "OK")
    expect send("ann", "SHOW b 2030-01-01 2030-01-01") == "OK 0"
  })
}

test "if a group can't be saved, its first update gets ERR down and nothing more is run" {
  with_server(() => {
    for connection in ["first", "second"] { connect(connection, "ann") }
    set_disk_fault(:full)
    reply =
      write_bytes("first", "SET\nSET a {march} price 100\nSET a {march} closed\nSTATUS\n", 10s)
    expect reply.bytes() == "ERR args\nERR down\n" and reply.is_closed()

    set_disk_fault(:ok)
    expect send("second", "STATUS") == "OK 2\nsky 0 0 0\nsun 0 0 0"
  })
}
