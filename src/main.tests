// The whole server through starts, races and failures. talk.tests has what one connection does.
import tasks
import server/scenarios {
  checkpoint, kill, move_clock, power_loss, send_sigterm, set_disk_fault, wait, start, stored_rows,
  write_bytes,
}
import ./helpers { first_nights, march, show_first_nights }
import ./scenes {
  connect, daily_price, fourth, partner_tokens, send, send_all, set_march_rates, team_tokens,
  with_server,
}

with scenarios

const january = "a/d 2020-01-01 2020-01-31 MTWTFSS price 9000"
const late_january = "a/d 2020-01-15 2020-01-31 MTWTFSS price 9000"

// Signs in ann and sun, sets two hotels' rates, and has sun confirm them as ranges 1 to 3.
fn collect_two_hotels() {
  for name in ["ann", "sun"] { connect(name, name) }
  for change in [
    "alpina/double {march} price 9000",
    "alpina/double {march} open",
    "bella/single {march} price 7000",
  ] {
    expect send("ann", "SET {change}") == "OK"
  }

  expect send("sun", "FETCH 10")
    == "OK 2\n1 alpina/double {march} price 9000\n2 bella/single {march} price 7000"
  expect send("sun", "CONFIRM 1 alpina/double\nCONFIRM 2 bella/single") == "OK\nOK"
  expect send("sun", "FETCH 10") == "OK 1\n3 alpina/double {march} open"
  expect send("sun", "CONFIRM 3 alpina/double") == "OK"
}

// ## Tokens at startup

test "the saved partners are those that have a token" {
  with_server(() => {
    expect stored_rows("partners").size == 2
    send_sigterm()
    start(["PARTNER_TOKENS=sea:sea-0123456789abcdef"])
    expect stored_rows("partners").size == 1
  })
}

test "the server won't start if a partner has one of the team's tokens" {
  with_server(() => {
    send_sigterm()
    since = checkpoint()
    start(["PARTNER_TOKENS=sun:ann-0123456789abcdef"])
    expect since.exit_codes() == [2]
  })
}

test "a wrong separator in PARTNER_TOKENS stops the start, and no partner loses its backlog" {
  with_server(() => {
    for name in ["ann", "sky"] { connect(name, name) }
    expect send("ann", "SET a {march} price 9000") == "OK"
    expect send("sky", "FETCH 10") == "OK 1\n1 a {march} price 9000"
    send_sigterm()
    for separator in [";", " "] {
      pairs = "sun:sun-0123456789abcdef{separator}sky:sky-0123456789abcdef"
      expect_refused_start("PARTNER_TOKENS", pairs)
    }

    start([partner_tokens])
    connect("again", "ann")
    expect send("again", "STATUS") == "OK 2\nsky 0 1 0\nsun 1 0 0"
  })
}

test "so does one in TEAM_TOKENS" {
  with_server(() => {
    send_sigterm()
    expect_refused_start("TEAM_TOKENS", "ann:ann-0123456789abcdef;bob:bob-0123456789abcdef")
  })
}

// The lists may also be JSON objects, from each token to its name.
test "however a list is written, the server starts just if none of its tokens has a colon" {
  variable = each("TEAM_TOKENS", "PARTNER_TOKENS")
  (list, has_colon) = each(
    ("a:AAA,b:BBB,c:CCC", false),
    ("a:AAA;b:BBB,c:CCC", true),
    ("a:AAA,b:BBB c:CCC", true),
    ("a:AAA\tb:BBB", true),
    ("a:AAAb:BBB", true),
    ("a::AAA", true),
    ("a:AAA:", true),
    ("a:AAA; and more", false),
    (`{}`, false),
    (`{"AAA":"a","BBB":"b"}`, false),
    (` {"AAA,":"a:1", "BBB":"b:2"} `, false),
    (`{"AAA":"a","BBB;c:CCC":"b"}`, true),
    (` {"AAA\u003a":"a"}`, true),
  )
  var value = copy list
  for mark in ["AAA", "BBB", "CCC"] { value = value.replace(mark, "{mark}-0123456789abcdef") }
  with_server(() => {
    send_sigterm()
    if has_colon {
      rows = stored_rows()
      expect_refused_start(variable, value)
      start([team_tokens, partner_tokens])
      expect stored_rows() == rows
    } else {
      since = checkpoint()
      start(["{variable}={value}"])
      expect since.exit_codes().is_empty() and since.output().starts_with("listening")
    }
  })
}

fn expect_refused_start(variable: Str, value: Str) {
  since = checkpoint()
  start(["{variable}={value}"])
  expect since.exit_codes() == [2] and since.output().is_empty()
  expect since.was_logged(variable) and not since.was_logged("0123456789abcdef")
}

// ## Restarts

test "an update survives a power failure, and reaches a partner who is added later" {
  with_server(() => {
    connect("before", "ann")
    expect send("before", "SET a 2027-03-01 2027-03-31 MTWTFSS closed") == "OK"
    power_loss()
    start(["PARTNER_TOKENS=sun:sun-0123456789abcdef,sea:sea-0123456789abcdef"])
    connect("after", "ann")
    expect send("after", "STATUS") == "OK 2\nsea 1 0 0\nsun 1 0 0"
  })
}

test "a batch can be answered after a restart, and a rejected range returns in its own time" {
  with_server(() => {
    for name in ["ann", "sun"] { connect(name, name) }
    for value in ["price 100", "open"] { expect send("ann", "SET a {march} {value}") == "OK" }
    expect send("sun", "FETCH 9") == "OK 1\n1 a {march} price 100"

    power_loss()
    start([])
    connect("again", "sun")
    expect send("again", "REJECT 1 a 30") == "OK"
    wait(25s)
    expect send("again", "FETCH 9") == "OK 0"
    wait(5s)
    expect send("again", "FETCH 9") == "OK 1\n2 a {march} price 100"
    expect send("again", "CONFIRM 2 a") == "OK"
    expect send("again", "FETCH 9") == "OK 1\n3 a {march} open"
  })
}

test "a partner who is left out at one start and is back at the next goes on from its last number" {
  with_server(() => {
    for name in ["ann", "sun"] { connect(name, name) }
    expect send("ann", "SET a {march} closed") == "OK"
    expect send("sun", "FETCH 9") == "OK 1\n1 a {march} closed"
    for tokens in ["PARTNER_TOKENS=sky:sky-0123456789abcdef", partner_tokens] {
      power_loss()
      start([tokens])
    }

    connect("again", "sun")
    expect send("again", "FETCH 9") == "OK 1\n2 a {march} closed"
  })
}

test "a partner who comes back keeps its list, and begins with its own values and closures" {
  with_server(() => {
    collect_two_hotels()
    april = "alpina/double 2030-04-01 2030-04-30 MTWTFSS"
    for line in [
      "SET alpina/double {march} price 9500",
      "WITHDRAW sun alpina",
      "SET {april} price 8000",
    ] {
      expect send("ann", line) == "OK"
    }

    expect send("sun", "FETCH 10") == "OK 1\n4 alpina/double {march} closed"
    expect send("sun", "CONFIRM 4 alpina/double") == "OK"
    for tokens in ["PARTNER_TOKENS=sky:sky-0123456789abcdef", partner_tokens] {
      kill()
      start([tokens])
    }

    connect("reader", "ann")
    connect("again", "sun")
    expect send("reader", "HOTELS sun") == "OK 2\n* granted\nalpina withdrawn"
    expect send("again", "FETCH 10")
      == "OK 2\n5 alpina/double {march} closed\n6 bella/single {march} price 7000"
  })
}

test "neither a restart nor a new partner brings a forgotten night back" {
  with_server(() => {
    connect("ann", "ann")
    expect send("ann", "SET {january}\nFORGET 2020-01-15") == "OK\nOK"
    kill()
    start(["PARTNER_TOKENS=sun:sun-0123456789abcdef,sea:sea-0123456789abcdef"])
    for name in ["sun", "sea"] {
      connect(name, name)
      expect send(name, "FETCH 10") == "OK 1\n1 {late_january}"
    }
  })
}

test "a SHOW lists the same values after a restart" {
  with_server(() => {
    set_march_rates()
    expect send("ann", show_first_nights) == first_nights
    kill()
    start([])
    connect("again", "ann")
    expect send("again", show_first_nights) == first_nights
  })
}

// ## Races

test "a price that changes just as the old one is confirmed isn't lost" {
  with_server(() => {
    for name in ["ann", "sun", "sky"] { connect(name, name) }
    expect send("ann", "SET a {march} price 100") == "OK"
    expect send("sun", "FETCH 9") == "OK 1\n1 a {march} price 100"
    expect send("sky", "FETCH 9") == "OK 1\n1 a {march} price 100"

    requests: List<(Text, Text)> = [
      ("ann", "SET a {march} price 120"),
      ("sun", "CONFIRM 1 a"),
      ("sky", "REJECT 1 a"),
    ]
    replies = simulate(only: [], () => tasks.map(requests, ((name, line)) => send(name, line)))
    expect replies == ["OK", "OK", "OK"]
    expect send("sun", "FETCH 9") == "OK 1\n2 a {march} price 120"
    expect send("sky", "FETCH 9") == "OK 1\n2 a {march} price 120"
  })
}

test "when a partner fetches on two connections at once, only the later batch counts" {
  with_server(() => {
    connect("ann", "ann")
    expect send("ann", "SET a {march} closed") == "OK"
    for index in 0..2 { connect("sun-{index}", "sun") }
    replies = simulate(only: [], () => tasks.map_index(2, index => send("sun-{index}", "FETCH 9")))
    expect replies.sorted() == ["OK 1\n1 a {march} closed", "OK 1\n2 a {march} closed"]
    expect send("sun-0", "CONFIRM 2 a") == "OK"
    expect send("sun-1", "CONFIRM 1 a") == "OK late"
    expect send("sun-0", "STATUS") == "OK 1\nsun 1 0 0"
  })
}

test "updates from two connections race with each other and a partner, and none is lost" {
  with_server(() => {
    for (connection, name) in [("ann-0", "ann"), ("ann-1", "ann"), ("sun", "sun")] {
      connect(connection, name)
    }

    simulate(only: [], () => _ = tasks.map_index(3, writer => {
      if writer == 2 {
        expect send("sun", "FETCH 3").starts_with("OK ")
      } else {
        lines = List.filled_by(10, index => daily_price("a", 2 * index + writer))
        expect send_all("ann-{writer}", lines) == List.filled(10, "OK")
      }
    }))

    connect("sky", "sky")
    for name in ["sun", "sky"] { expect send(name, "FETCH 99").starts_with("OK 20\n") }
  })
}

test "a FORGET that races with answers leaves just the later nights" {
  with_server(() => {
    for name in ["ann", "sun", "sky"] { connect(name, name) }
    expect send("ann", "SET {january}") == "OK"
    expect send("sun", "FETCH 9\nFETCH 9") == "OK 1\n1 {january}\nOK 1\n2 {january}"
    expect send("sky", "FETCH 9") == "OK 1\n1 {january}"

    requests: List<(Text, Text)> = [
      ("ann", "FORGET 2020-01-15"),
      ("sun", "CONFIRM 1 a/d"),
      ("sky", "REJECT 1 a/d 0"),
    ]
    replies = simulate(only: [], () => tasks.map(requests, ((name, line)) => send(name, line)))
    expect replies == ["OK", "OK late", "OK"]
    expect send("sun", "FETCH 9") == "OK 1\n3 {late_january}"
    expect send("sky", "FETCH 9") == "OK 1\n2 {late_january}"
  })
}

test "a withdrawal that races with a price and an answer leaves just the closure" {
  with_server(() => {
    collect_two_hotels()
    connect("other", "ann")
    expect send("ann", "SET alpina/double {march} price 9500") == "OK"
    expect send("sun", "FETCH 10") == "OK 1\n4 alpina/double {march} price 9500"

    requests: List<(Text, Text)> = [
      ("ann", "WITHDRAW sun alpina"),
      ("other", "SET alpina/double {march} price 9900"),
      ("sun", each("CONFIRM 4 alpina/double", "REJECT 4 alpina/double")),
    ]
    replies = simulate(only: [], () => tasks.map(requests, ((name, line)) => send(name, line)))
    expect replies == ["OK", "OK", "OK"]
    expect send("sun", "FETCH 10") == "OK 1\n5 alpina/double {march} closed"
  })
}

test "a grant that races with a price and the closure's answer sends that price before it reopens" {
  with_server(() => {
    collect_two_hotels()
    connect("other", "ann")
    expect send("ann", "WITHDRAW sun bella") == "OK"
    expect send("sun", "FETCH 10") == "OK 1\n4 bella/single {march} closed"

    requests: List<(Text, Text)> = [
      ("ann", "GRANT sun bella"),
      ("other", "SET bella/single {march} price 7500"),
      ("sun", "CONFIRM 4 bella/single"),
    ]
    replies = simulate(only: [], () => tasks.map(requests, ((name, line)) => send(name, line)))
    expect replies == ["OK", "OK", "OK"]
    expect send("sun", "FETCH 10") == "OK 1\n5 bella/single {march} price 7500"
    expect send("sun", "CONFIRM 5 bella/single\nFETCH 10")
      == "OK\nOK 1\n6 bella/single {march} open"
  })
}

test "a SHOW that races with a withdrawal never lists a price that was set after it" {
  with_server(() => {
    set_march_rates()
    replies = simulate(only: [], () => tasks.map_index(2, index => {
      if index == 0 { return send("sun", "SHOW {fourth}") }
      expect send("ann", "WITHDRAW sun alpina") == "OK"
      expect send("ann", "SET {fourth} MTWTFSS price 1") == "OK"
      send("ann", "SHOW {fourth}")
    }))

    expect replies[0] is "OK 0" | "OK 1\n2030-03-04 price 9000"
    expect replies[1] == "OK 1\n2030-03-04 price 1"
    expect send("sun", "SHOW {fourth}") == "OK 0"
  })
}

// ## Slow and full disks

test "a value shows once it has been saved, and not before" {
  with_server(() => {
    set_march_rates()
    set_disk_fault(:slow(2s))
    expect write_bytes("ann", "SET {fourth} MTWTFSS price 1\n", 100ms).bytes().is_empty()
    expect send("sun", "SHOW {fourth}") == "OK 1\n2030-03-04 price 9000"
    wait(10s)
    expect send("sun", "SHOW {fourth}") == "OK 1\n2030-03-04 price 1"
  })
}

test "a FORGET with nothing left to drop waits for the one that's still being saved" {
  with_server(() => {
    for connection in ["first", "second"] { connect(connection, "ann") }
    expect send("first", "SET {january}") == "OK"
    set_disk_fault(:slow(2s))
    expect write_bytes("first", "FORGET 2021-01-01\n", 100ms).bytes().is_empty()
    expect send("second", "FORGET 2021-01-01") == "OK"

    power_loss()
    set_disk_fault(:ok)
    start([])
    connect("reader", "ann")
    expect send("reader", "STATUS") == "OK 2\nsky 0 0 0\nsun 0 0 0"
  })
}

test "a partner's SHOW leaves its batch alone, and needs no write" {
  with_server(() => {
    set_march_rates()
    expect send("sun", "FETCH 1") == "OK 1\n1 alpina/double 2030-03-03 2030-03-03 ------S closed"
    expect send("sun", "STATUS") == "OK 1\nsun 3 1 0"
    set_disk_fault(:full, optional: true)  // Nothing should run into it.
    expect send("sun", show_first_nights) == first_nights
    set_disk_fault(:ok)
    expect send("sun", "STATUS") == "OK 1\nsun 3 1 0"
    expect send("sun", "CONFIRM 1 alpina/double") == "OK"
  })
}

// ## Clocks that are wrong

const century = 24h * 36_525

test "a closure goes first again once a clock that was ahead is put right" {
  with_server(() => {
    for name in ["ann", "sun"] { connect(name, name) }
    closure = "b 2100-08-02 2100-08-08 MTWTFSS closed"
    earlier = "c 2100-07-05 2100-07-11 MTWTFSS closed"
    for change in [closure, earlier] { expect send("ann", "SET {change}") == "OK" }

    move_clock(century * 2)
    expect send("sun", "FETCH 1") == "OK 1\n1 {earlier}"
    expect send("sun", "CONFIRM 1 c") == "OK"
    move_clock(century * -2)

    expect send("ann", "SET a {march} price 100") == "OK"
    expect send("sun", "FETCH 1") == "OK 1\n2 {closure}"
  })
}

test "a range that was rejected while the clock was ahead returns once it's put right" {
  with_server(() => {
    for name in ["ann", "sun"] { connect(name, name) }
    for value in ["price 100", "open"] { expect send("ann", "SET a {march} {value}") == "OK" }
    expect send("sun", "FETCH 9") == "OK 1\n1 a {march} price 100"

    move_clock(century)
    expect send("sun", "REJECT 1 a") == "OK"
    expect send("sun", "FETCH 9") == "OK 0"
    move_clock(-century)

    wait(1m)
    expect send("sun", "FETCH 9") == "OK 1\n2 a {march} price 100"
  })
}

// ## Crashes
// Each of these runs many times, with a crash, a power loss or a bad disk at each write in turn.

test "whatever fails, an update reaches every partner or none, and one that got OK is kept" {
  with_server(() => {
    connect("writer", "ann")
    reply = simulate(() => send("writer", "SET a {march} closed"))

    connect("reader", "ann")
    status = send("reader", "STATUS")
    was_saved = status == "OK 2\nsky 1 0 0\nsun 1 0 0"
    was_dropped = status == "OK 2\nsky 0 0 0\nsun 0 0 0"
    expect was_saved or (was_dropped and reply != "OK")
  })
}

test "whatever fails, updates that were sent together are kept in order, up to the last OK" {
  with_server(() => {
    connect("writer", "ann")
    replies =
      simulate(() => send_all("writer", List.filled_by(4, index => daily_price("a", index))))

    connect("reader", "ann")
    shown = send("reader", "SHOW a 2027-02-01 2027-02-04").lines()[1..].map(line => Text(line))
    expect shown.size >= replies.count(reply => reply == "OK")
    expect shown == List.filled_by(shown.size, at => "2027-02-0{at + 1} price {9_000 + at}")
    expect send("reader", "STATUS") == "OK 2\nsky {shown.size} 0 0\nsun {shown.size} 0 0"
  })
}

test "whatever fails, nights are forgotten everywhere or nowhere, and stay so after an OK" {
  with_server(() => {
    connect("writer", "ann")
    expect send("writer", "SET {january}") == "OK"
    reply = simulate(() => send("writer", "FORGET 2021-01-01"))

    connect("reader", "ann")
    status = send("reader", "STATUS")
    rooms = stored_rows("calendars").size
    was_saved = rooms == 0 and status == "OK 2\nsky 0 0 0\nsun 0 0 0"
    was_dropped = rooms == 1 and status == "OK 2\nsky 1 0 0\nsun 1 0 0"
    expect was_saved or (was_dropped and reply != "OK")
  })
}

test "whatever fails, a list and its backlog change together, and stay so after an OK" {
  with_server(() => {
    collect_two_hotels()
    reply = simulate(() => send("ann", "WITHDRAW sun bella"))

    connect("reader", "ann")
    connect("again", "sun")
    found = (send("reader", "HOTELS sun"), send("again", "FETCH 10"))
    was_saved = found == ("OK 2\n* granted\nbella withdrawn", "OK 1\n4 bella/single {march} closed")
    was_dropped = found == ("OK 1\n* granted", "OK 0")
    expect was_saved or (was_dropped and reply != "OK")
  })
}

test "whatever fails, a range that isn't confirmed is sent again, under a higher number" {
  with_server(() => {
    for name in ["ann", "sun"] { connect(name, name) }
    for value in ["price 100", "open"] { expect send("ann", "SET a {march} {value}") == "OK" }
    reply = simulate(() => send("sun", "FETCH 9"))

    connect("again", "sun")
    retry = send("again", "FETCH 9")
    was_saved = retry == "OK 1\n2 a {march} price 100"
    was_dropped = retry == "OK 1\n1 a {march} price 100"
    expect was_saved or (was_dropped and not reply.starts_with("OK"))
  })
}

test "whatever fails, a confirmation that got OK is kept" {
  with_server(() => {
    for name in ["ann", "sun"] { connect(name, name) }
    for value in ["price 100", "open"] { expect send("ann", "SET a {march} {value}") == "OK" }
    expect send("sun", "FETCH 9") == "OK 1\n1 a {march} price 100"
    reply = simulate(() => send("sun", "CONFIRM 1 a"))

    connect("again", "sun")
    next = send("again", "FETCH 9")
    was_saved = next == "OK 1\n2 a {march} open"
    was_dropped = next == "OK 1\n2 a {march} price 100"
    expect was_saved or (was_dropped and reply != "OK")
  })
}
