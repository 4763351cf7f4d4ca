import random
import sim
import time
import ./helpers { first_nights, march, march_rates, show_first_nights }
import ./protocol

const start = time.Date { year: 2027, month: 1, day: 6 }.start_of_day()

// Handles a request as talk.stet does, but without a disk. `name` is "team" or a partner's.
fn State.ask(edit self, name: Str, line: Str, now: Moment = start) -> Text {
  caller: Caller = if name == "team" { :team } else { :partner(name) }
  var draft = copy self
  reply = respond(edit draft, caller, line, now) catch refusal { return "ERR {refusal.name}" }
  self = draft
  reply
}

fn respond(edit state: State, caller: Caller, line: Str, now: Moment) -> Text {
  match protocol.parse(line) {
    :status => status(state, caller)
    :hotels(partner) => hotel_list(state, caller, partner)
    :show(room, span) => show(state, caller, room, span)
    :command(command) => run(edit state, caller, command, now).text()
  }
}

// Sends these lines as the team, and expects OK for each.
fn State.tell(edit self, lines: [Str]) {
  for line in lines { expect @ask("team", line) == "OK" }
}

// The partners are sky and sun.
fn state_after(changes: [Str]) -> State {
  var state = State.new()
  for partner in ["sky", "sun"] { state.add_partner(partner) }
  for change in changes { state.tell(["SET {change}"]) }
  state
}

// A FETCH of single nights that the partner confirms, with the numbers left off.
fn State.collect(edit self, name: Str, now: Moment) -> List<Text> {
  lines =
    @ask(name, "FETCH 1000 1", now).lines()[1..].map(line => line.words().list().map(it => copy it))
  for words in lines {
    expect @ask(name, "CONFIRM {words[0]} {words[1]}", now) == "OK"
  }

  lines.map(words => words[1..].join(" "))
}

// Expects sun's next batch to be just these ranges, and confirms them.
fn State.deliver(edit self, lines: [Str]) {
  expect @ask("sun", "FETCH 10").lines()[1..] == lines
  for line in lines {
    expect @ask("sun", "CONFIRM {line.words().list()[..2].join(" ")}") == "OK"
  }
}

// ## Setting rates

test "a refused update is told why, and queues nothing" {
  var state = state_after([])
  for (line, refusal) in [
    ("", "unknown"),
    ("set a 2027-03-01 2027-03-31 MTWTFSS closed", "unknown"),
    ("STATUS sun", "args"),
    ("SET a 2027-03-01 2027-03-31 MTWTFSS", "args"),
    ("SET é 2027-03-01 2027-03-31 MTWTFSS closed", "bad"),
    ("SET a 2027-02-29 2027-03-31 MTWTFSS closed", "bad"),
    ("SET a 2027-03-01 2027-03-31 MTWTFS closed", "bad"),
    ("SET a 2027-03-01 2027-03-31 SMTWTFS closed", "bad"),
    ("SET a 2027-03-01 2027-03-31 MTWTFSS price", "bad"),
    ("SET a 2027-03-01 2027-03-31 MTWTFSS price -1", "bad"),
    ("SET a 2027-03-01 2027-03-31 MTWTFSS price 99.50", "bad"),
    ("SET a 2027-03-01 2027-03-31 MTWTFSS price 9223372036854775808", "bad"),
    ("SET a 2027-03-01 2027-03-31 MTWTFSS minstay 0", "bad"),
    ("SET a 2027-03-01 2027-03-31 MTWTFSS closed now", "bad"),
    ("SET a 2027-03-31 2027-03-01 MTWTFSS closed", "empty"),
    ("SET a 2027-03-01 2027-03-31 ------- closed", "empty"),
    ("SET a 2027-03-01 2027-03-05 -----SS closed", "empty"),
  ] {
    expect state.ask("team", line) == "ERR {refusal}"
  }

  expect state.ask("sun", "SET a 2027-03-01 2027-03-31 MTWTFSS closed") == "ERR denied"
  expect state.ask("team", "STATUS") == "OK 2\nsky 0 0 0\nsun 0 0 0"
}

test "an update is queued for every partner, and a partner sees only its own backlog" {
  var state = state_after([
    "a 2027-03-01 2027-03-31 MTWTFSS price 100",
    "a 2027-03-10 2027-03-11 MTWTFSS price 120",
    "b 2027-03-01 2027-03-31 MTWTFSS closed",
  ])
  expect state.ask("team", "STATUS") == "OK 2\nsky 4 0 0\nsun 4 0 0"
  expect state.ask("sun", "STATUS") == "OK 1\nsun 4 0 0"
}

test "closures that fill three weeks between them are counted and sent as one" {
  var state = state_after([])
  for (first, last) in [(17, 21), (10, 14), (5, 7), (1, 4), (15, 16), (8, 9)] {
    state.tell(["SET j 2030-03-{first.zero_pad(2)} 2030-03-{last.zero_pad(2)} MTWTFSS closed"])
  }

  expect state.ask("sun", "STATUS") == "OK 1\nsun 1 0 0"
  expect state.ask("sun", "FETCH 10") == "OK 1\n1 j 2030-03-01 2030-03-21 MTWTFSS closed"
  expect state.ask("sky", "FETCH 10 7").lines() == [
    "OK 3",
    "1 j 2030-03-01 2030-03-07 MTWTFSS closed",
    "2 j 2030-03-08 2030-03-14 MTWTFSS closed",
    "3 j 2030-03-15 2030-03-21 MTWTFSS closed",
  ]
}

test "a year with a gap, priced night by night in any order, is two ranges" (seed: u32) {
  new_year = time.Date { year: 2030, month: 1, day: 1 }.day_number()
  var nights = List.filled_by(365, index => time.Date.from_day_number(new_year + index))
  nights.retain(night => night.month != 7 or night.day > 14)
  var rng = random.new(seed), state = state_after([])
  rng.shuffle(edit nights)
  for night in nights { state.tell(["SET y {night} {night} MTWTFSS price 9000"]) }

  expect state.ask("sun", "STATUS") == "OK 1\nsun 2 0 0"
  expect state.ask("sun", "FETCH 10").lines() == [
    "OK 2",
    "1 y 2030-01-01 2030-06-30 MTWTFSS price 9000",
    "2 y 2030-07-15 2030-12-31 MTWTFSS price 9000",
  ]
}

// ## Fetching and answering

test "a refused FETCH or answer is told why, and leaves the batch alone" {
  var state = state_after(["a 2027-03-01 2027-03-31 MTWTFSS closed"])
  expect state.ask("sun", "FETCH 9") == "OK 1\n1 a 2027-03-01 2027-03-31 MTWTFSS closed"
  for (name, line, refusal) in [
    ("team", "FETCH 9", "denied"),
    ("team", "CONFIRM 1 a", "denied"),
    ("team", "REJECT 1 a", "denied"),
    ("sun", "FETCH", "args"),
    ("sun", "CONFIRM 1", "args"),
    ("sun", "FETCH 0", "bad"),
    ("sun", "FETCH 9 0", "bad"),
    ("sun", "REJECT 1 a 86401", "bad"),
    ("sun", "REJECT 1 a 9223372036854775807", "bad"),
    ("sun", "CONFIRM 2 a", "missing"),
    ("sun", "CONFIRM 1 b", "missing"),
    ("sun", "REJECT 9223372036854775807 a", "missing"),
    ("sky", "CONFIRM 1 a", "missing"),
  ] {
    expect state.ask(name, line) == "ERR {refusal}"
  }

  expect state.ask("team", "STATUS") == "OK 2\nsky 1 0 0\nsun 0 1 0"
}

test "a partner collects within its limits, and a repeated answer does nothing" {
  var state = state_after([
    "a 2027-03-01 2027-03-31 ----FS- minstay 2",
    "b 2027-08-02 2027-08-03 MTWTFSS closed",
  ])
  expect state.ask("sun", "FETCH 2 14")
    == "OK 2\n1 b 2027-08-02 2027-08-03 MT----- closed\n2 a 2027-03-05 2027-03-13 ----FS- minstay 2"
  for line in ["CONFIRM 2 a", "CONFIRM 2 a", "REJECT 2 a", "REJECT 1 b", "CONFIRM 1 b"] {
    expect state.ask("sun", line) == "OK"
  }

  expect state.ask("team", "STATUS") == "OK 2\nsky 2 0 0\nsun 1 0 1"
  expect state.ask("sun", "FETCH 9") == "OK 1\n3 a 2027-03-19 2027-03-27 ----FS- minstay 2"
}

test "a batch has 1,000 ranges at most" {
  var state = state_after(["a 2027-03-01 2037-03-01 MTWTFSS closed"])
  expect state.ask("sun", "FETCH 5000 1").starts_with("OK 1000\n")
}

test "ranges that tie go by their rooms, and then by availability, price and minimum stay" {
  var state = state_after([
    "b/d {march} open",
    "b/d {march} minstay 2",
    "a/d {march} minstay 2",
    "a/d {march} price 100",
  ])
  state.deliver([
    "1 a/d {march} price 100",
    "2 a/d {march} minstay 2",
    "3 b/d {march} open",
    "4 b/d {march} minstay 2",
  ])
}

test "a range that's rejected with no delay fills the next batch, and a long delay lets others by" {
  var state = state_after(["a/d {march} closed", "b/d {march} closed"])
  expect state.ask("sun", "FETCH 1") == "OK 1\n1 a/d {march} closed"
  expect state.ask("sun", "REJECT 1 a/d 0") == "OK"
  expect state.ask("sun", "FETCH 1") == "OK 1\n2 a/d {march} closed"
  expect state.ask("sun", "REJECT 2 a/d 86400") == "OK"
  expect state.ask("sun", "FETCH 1") == "OK 1\n3 b/d {march} closed"
  expect state.ask("sun", "STATUS") == "OK 1\nsun 0 1 1"
}

test "a rejected range waits without holding up others, and returns with the latest values" {
  var state = state_after([
    "a 2027-03-01 2027-03-31 MTWTFSS price 100",
    "b 2027-04-01 2027-04-30 MTWTFSS price 200",
  ])
  expect state.ask("sun", "FETCH 1") == "OK 1\n1 a 2027-03-01 2027-03-31 MTWTFSS price 100"
  state.tell(["SET a 2027-03-15 2027-03-31 MTWTFSS price 120"])
  expect state.ask("sun", "REJECT 1 a") == "OK"
  expect state.ask("sun", "FETCH 9")
    == "OK 2\n2 a 2027-03-15 2027-03-31 MTWTFSS price 120\n3 b 2027-04-01 2027-04-30 MTWTFSS price 200"
  for line in ["CONFIRM 2 a", "CONFIRM 3 b"] { expect state.ask("sun", line) == "OK" }

  expect state.ask("sun", "FETCH 9", start + 59s) == "OK 0"
  expect state.ask("sun", "FETCH 9", start + 1m)
    == "OK 1\n4 a 2027-03-01 2027-03-14 MTWTFSS price 100"
}

test "a reopening that wasn't answered is held if the price has changed since" {
  var state = state_after(["a 2027-03-01 2027-03-31 MTWTFSS open"])
  expect state.ask("sun", "FETCH 9") == "OK 1\n1 a 2027-03-01 2027-03-31 MTWTFSS open"
  state.tell(["SET a 2027-03-01 2027-03-31 MTWTFSS price 100"])
  expect state.ask("sun", "FETCH 9") == "OK 1\n2 a 2027-03-01 2027-03-31 MTWTFSS price 100"

  // Confirming a price that has changed again doesn't release the reopening.
  state.tell(["SET a 2027-03-01 2027-03-31 MTWTFSS price 120"])
  expect state.ask("sun", "CONFIRM 2 a") == "OK"
  expect state.ask("sun", "FETCH 9") == "OK 1\n3 a 2027-03-01 2027-03-31 MTWTFSS price 120"
  expect state.ask("sun", "CONFIRM 3 a") == "OK"
  expect state.ask("sun", "FETCH 9") == "OK 1\n4 a 2027-03-01 2027-03-31 MTWTFSS open"
}

test "a closure that's lifted before it's fetched isn't sent, and SHOW is ahead of the reopening" {
  var state = state_after(["a/d {march} price 100"])
  state.deliver(["1 a/d {march} price 100"])
  state.tell(["SET a/d {march} closed", "SET a/d {march} price 120", "SET a/d {march} open"])
  expect state.ask("sun", "SHOW a/d 2030-03-01 2030-03-01") == "OK 1\n2030-03-01 price 120 open"
  state.deliver(["2 a/d {march} price 120"])
  state.deliver(["3 a/d {march} open"])
}

test "a room loses its place when its night passes" {
  var state = state_after([
    "a 2027-01-07 2027-01-07 MTWTFSS price 1",
    "b 2027-03-01 2027-03-31 MTWTFSS price 2",
    "c 2027-03-01 2027-03-31 MTWTFSS closed",
  ])
  expect state.ask("sun", "FETCH 1") == "OK 1\n1 c 2027-03-01 2027-03-31 MTWTFSS closed"
  expect state.ask("sun", "CONFIRM 1 c") == "OK"
  expect state.ask("sun", "FETCH 1", start + 72h)
    == "OK 1\n2 b 2027-03-01 2027-03-31 MTWTFSS price 2"
}

test "a range that's confirmed after a newer batch may have overwritten it, so its room is sent again" {
  var state = state_after(["a 2027-03-01 2027-03-31 MTWTFSS price 100"])
  expect state.ask("sun", "FETCH 9") == "OK 1\n1 a 2027-03-01 2027-03-31 MTWTFSS price 100"
  state.tell(["SET a 2027-03-01 2027-03-31 MTWTFSS price 120"])
  expect state.ask("sun", "FETCH 9") == "OK 1\n2 a 2027-03-01 2027-03-31 MTWTFSS price 120"
  expect state.ask("sun", "REJECT 1 a") == "OK late"
  expect state.ask("sun", "CONFIRM 1 b") == "ERR missing"
  expect state.ask("sun", "STATUS") == "OK 1\nsun 0 1 0"

  // Range 2 may have been applied before range 1, so confirming it no longer clears its nights.
  expect state.ask("sun", "CONFIRM 1 a") == "OK late"
  expect state.ask("sun", "CONFIRM 2 a") == "OK"
  expect state.ask("sun", "FETCH 9") == "OK 1\n3 a 2027-03-01 2027-03-31 MTWTFSS price 120"
}

test "a repeated CONFIRM is late once there's a newer batch, and an empty one doesn't count" {
  var state = state_after(["a/d {march} price 100"])
  state.deliver(["1 a/d {march} price 100"])
  expect state.ask("sun", "FETCH 10") == "OK 0"
  expect state.ask("sun", "CONFIRM 1 a/d") == "OK"

  state.tell(["SET a/d {march} price 100"])
  state.deliver(["2 a/d {march} price 100"])
  expect state.ask("sun", "CONFIRM 1 a/d") == "OK late"
  expect state.ask("sun", "STATUS") == "OK 1\nsun 1 0 0"
}

// ## Partners who come and go

test "a partner who joins later, or comes back, starts with all the latest values" {
  var state = state_after(["a 2027-03-01 2027-03-31 MTWTFSS price 100"])
  state.remove_partner("sun")
  expect state.backlogs_of("sun").count() == 0
  state.tell(["SET b 2027-03-01 2027-03-31 MTWTFSS closed"])
  for partner in ["sea", "sun"] { state.add_partner(partner) }
  expect state.ask("team", "STATUS") == "OK 3\nsea 2 0 0\nsky 2 0 0\nsun 2 0 0"
}

test "a partner who comes back goes on from its own last number" {
  var state = state_after(["w 2027-03-01 2027-03-04 MTWTFSS closed"])
  expect state.ask("sun", "FETCH 2 1").starts_with("OK 2\n1 w ")
  expect state.ask("sky", "FETCH 4 1").starts_with("OK 4\n1 w ")
  state.remove_partner("sun")
  state.add_partner("sun")
  expect state.ask("sun", "CONFIRM 2 w") == "OK late"
  expect state.ask("sun", "CONFIRM 3 w") == "ERR missing"
  expect state.ask("sun", "FETCH 1") == "OK 1\n3 w 2027-03-01 2027-03-04 MTWT--- closed"
}

// ## Past nights

test "a room that's full of past nights can be closed once they're forgotten" {
  var state = State.new()
  for index in 0..5_000 {
    night =
      time.Date.from_day_number(time.Date { year: 2010, month: 1, day: 1 }.day_number() + index)
    state.tell(["SET old/d {night} {night} MTWTFSS price {index}"])
  }

  state.add_partner("sun")
  closure = "SET old/d 2030-03-01 2030-03-01 MTWTFSS closed"
  expect state.ask("team", closure) == "ERR full"
  expect state.ask("team", "FORGET 2024-01-01") == "OK"
  expect state.ask("team", "STATUS") == "OK 1\nsun 0 0 0"
  expect state.ask("team", closure) == "OK"
}

test "only the team may FORGET, and only nights that are past" {
  now = each(start, start + 24h - 1us)
  var state = state_after(["a 2027-01-01 2027-01-31 MTWTFSS closed"])
  for (name, line, refusal) in [
    ("team", "FORGET 2027-01-06", "bad"),
    ("team", "FORGET 9999-12-31", "bad"),
    ("team", "FORGET 2021-02-29", "bad"),
    ("team", "FORGET", "args"),
    ("team", "FORGET a 2020-01-01", "args"),
    ("sun", "FORGET 2020-01-01", "denied"),
    ("sun", "FORGET 2027-01-06", "denied"),
  ] {
    expect state.ask(name, line, now) == "ERR {refusal}"
  }

  for date in ["0000-01-01", "2027-01-05", "2027-01-05"] {
    expect state.ask("team", "FORGET {date}", now) == "OK"
  }

  expect state.ask("sun", "FETCH 9", now) == "OK 1\n1 a 2027-01-05 2027-01-31 MTWTFSS closed"
}

test "a range of the latest batch can be answered once its room is forgotten" {
  var state = state_after(["a/d 2020-01-01 2020-01-31 MTWTFSS price 9000"])
  expect state.ask("sun", "FETCH 10") == "OK 1\n1 a/d 2020-01-01 2020-01-31 MTWTFSS price 9000"
  expect state.ask("team", "FORGET 2021-01-01") == "OK"
  expect state.ask("sun", each("REJECT 1 a/d 0", "CONFIRM 1 a/d")) == "OK"
  expect state.ask("sun", "STATUS") == "OK 1\nsun 0 0 0"
  expect state.ask("sun", "FETCH 10") == "OK 0"
}

test "a forgotten night can be set again, and no older answer clears it or adds to it" {
  var state = state_after(["a 2020-01-01 2020-01-31 MTWTFSS price 9000"])
  expect state.ask("sun", "FETCH 9") == "OK 1\n1 a 2020-01-01 2020-01-31 MTWTFSS price 9000"
  expect state.ask("team", "FORGET 2021-01-01") == "OK"
  again = "a 2020-01-06 2020-01-12 MTWTFSS price 9000"
  state.tell(["SET {again}"])
  expect state.ask("sun", "CONFIRM 1 a") == "OK"
  expect state.ask("sun", "FETCH 9") == "OK 1\n2 {again}"
  expect state.ask("sun", "CONFIRM 1 a") == "OK late"
  expect state.ask("sun", "FETCH 9") == "OK 1\n3 {again}"

  expect state.ask("team", "FORGET 2021-01-01") == "OK"
  expect state.ask("sun", "CONFIRM 2 a") == "ERR missing"
}

// ## Lists of hotels

test "a partner's list has `*` first, and then the hotels that were named for it in byte order" {
  var state = state_after([])
  state.add_partner("sunny")
  state.tell(["GRANT sun b", "WITHDRAW sun a", "GRANT sun !", "GRANT sun Z", "WITHDRAW sunny c"])
  expect state.ask("team", "HOTELS sun")
    == "OK 5\n* granted\n! granted\nZ granted\na withdrawn\nb granted"
  state.tell(["WITHDRAW sun *", "GRANT sun a"])
  expect state.ask("team", "HOTELS sun")
    == "OK 5\n* withdrawn\n! granted\nZ granted\na granted\nb granted"
  expect state.ask("team", "HOTELS sky") == "OK 1\n* granted"
}

test "a refused GRANT, WITHDRAW or HOTELS is told why, and changes no list" {
  verb = each("GRANT", "WITHDRAW")
  var state = state_after([])
  state.remove_partner("sky")
  for (name, line, refusal) in [
    ("team", "{verb} sun alpina/double", "bad"),
    ("team", "{verb} sun /", "bad"),
    ("team", "{verb} sun é", "bad"),
    ("team", "{verb} sun {"a".repeat(129)}", "bad"),
    ("team", "{verb} sun", "args"),
    ("team", "{verb} sun alpina bella", "args"),
    ("team", "HOTELS", "args"),
    ("team", "HOTELS sun sky", "args"),
    ("team", "{verb} snu alpina", "missing"),
    ("team", "{verb} sky *", "missing"),
    ("team", "HOTELS sky", "missing"),
    ("sun", "{verb} sun alpina", "denied"),
    ("sun", "{verb} snu alpina", "denied"),
    ("sun", "HOTELS sun", "denied"),
    ("sun", "HOTELS snu", "denied"),
    ("sun", "{verb} sun alpina/double", "bad"),
  ] {
    expect state.ask(name, line) == "ERR {refusal}"
  }

  expect state.ask("team", "HOTELS sun") == "OK 1\n* granted"
  state.tell(["{verb} sun {"a".repeat(128)}"])
}

test "a partner can have 50,000 hotels named, besides `*`" {
  var state = state_after([])
  if each(false, true) { state.tell(["WITHDRAW sun *"]) }
  for index in 1..50_000 { state.set_contract("sun", "hotel-{index}", :granted) }
  state.tell(["WITHDRAW sun last"])
  for verb in ["GRANT", "WITHDRAW"] {
    expect state.ask("team", "{verb} sun another") == "ERR full"
    state.tell(["{verb} sun last", "{verb} sun *", "{verb} sky another"])
  }
}

test "a hotel has just the rooms whose names have it before the first slash" {
  var state = state_after([])
  rooms: List<Text> = ["*", "*/x", "/a", "a", "a-b/x", "a/", "a/x/y", "ab", "b/a"]
  for room in rooms { state.tell(["SET {room} {march} closed"]) }
  state.tell(["WITHDRAW sun a", "WITHDRAW sky *", "GRANT sky a"])
  for (name, sold) in [("sun", "* */x /a a-b/x ab b/a"), ("sky", "a a/ a/x/y")] {
    lines = state.ask(name, "FETCH 10").lines()[1..].map(line => Text(line.words().list()[1]))
    expect lines.join(" ") == sold
  }
}

// ## Losing and regaining a hotel

// The partners are sea and sun.
fn two_hotels() -> State {
  var state = State.new()
  for partner in ["sea", "sun"] { state.add_partner(partner) }
  state.tell([
    "SET alpina/double {march} price 9000",
    "SET alpina/double {march} open",
    "SET bella/single {march} price 7000",
  ])
  state
}

// Sun has confirmed everything, as ranges 1 to 3.
fn all_collected() -> State {
  var state = two_hotels()
  state.deliver(["1 alpina/double {march} price 9000", "2 bella/single {march} price 7000"])
  state.deliver(["3 alpina/double {march} open"])
  state
}

// Sun has then lost alpina, and confirmed its closure as range 4.
fn alpina_closed() -> State {
  var state = all_collected()
  state.tell(["SET alpina/double {march} price 9500"])
  state.tell(["WITHDRAW sun alpina"])
  state.tell(["SET alpina/double 2030-04-01 2030-04-30 MTWTFSS price 8000"])
  state.deliver(["4 alpina/double {march} closed"])
  state
}

test "a partner that's set up before it collects gets just its own hotels" {
  var state = two_hotels()
  state.tell(["GRANT sun alpina", "WITHDRAW sun *"])
  expect state.ask("team", "HOTELS sun") == "OK 2\n* withdrawn\nalpina granted"
  expect state.ask("team", "HOTELS sea") == "OK 1\n* granted"
  expect state.ask("team", "STATUS") == "OK 2\nsea 3 0 0\nsun 2 0 0"
  state.deliver(["1 alpina/double {march} price 9000"])
  state.deliver(["2 alpina/double {march} open"])
  state.tell(["SET alpinahof/double {march} closed"])
  expect state.ask("sun", "STATUS") == "OK 1\nsun 0 0 0"
  for line in ["CONFIRM 1 bella/single", "CONFIRM 1 nowhere/single", "REJECT 1 bella/single"] {
    expect state.ask("sun", line) == "ERR missing"
  }
}

test "a GRANT or WITHDRAW leaves alone the hotels that a partner goes on selling" {
  var state = two_hotels()
  expect state.ask("sun", "FETCH 10").starts_with("OK 2\n")
  expect state.ask("sun", "REJECT 2 bella/single") == "OK"
  state.tell(["GRANT sun *", "GRANT sun alpina", "GRANT sun bella", "WITHDRAW sun *"])
  state.tell(["GRANT sun alpina", "GRANT sun *", "WITHDRAW sun alp"])
  expect state.ask("team", "STATUS") == "OK 2\nsea 3 0 0\nsun 1 1 1"
}

test "a withdrawal closes the nights that then have a value, and a second one closes no more" {
  var state = alpina_closed()
  state.tell(["WITHDRAW sun alpina"])
  expect state.ask("team", "STATUS") == "OK 2\nsea 4 0 0\nsun 0 0 0"

  state.tell(["WITHDRAW sun *"])
  state.deliver(["5 bella/single {march} closed"])
}

test "a late CONFIRM for a withdrawn room queues the same closures again" {
  var state = alpina_closed()
  expect state.ask("sun", "REJECT 3 alpina/double") == "OK late"
  expect state.ask("sun", "STATUS") == "OK 1\nsun 0 0 0"
  expect state.ask("sun", "CONFIRM 3 alpina/double") == "OK late"
  state.deliver(["5 alpina/double {march} closed"])

  state.tell(["SET alpina/suite {march} price 1"])
  expect state.ask("sun", "CONFIRM 3 alpina/suite") == "ERR missing"
}

test "an answer to the latest batch doesn't touch the closure that has replaced its range" {
  var state = two_hotels()
  expect state.ask("sun", "FETCH 10")
    == "OK 2\n1 alpina/double {march} price 9000\n2 bella/single {march} price 7000"
  state.tell(["WITHDRAW sun alpina"])
  expect state.ask("sun", each("CONFIRM 1 alpina/double", "REJECT 1 alpina/double")) == "OK"
  expect state.ask("sun", "CONFIRM 2 bella/single") == "OK"
  state.deliver(["3 alpina/double {march} closed"])
}

test "a partner is closed only once it has been sent a range, even if it was away in between" {
  var state = two_hotels()
  expect state.ask("sea", "FETCH 1") == "OK 1\n1 alpina/double {march} price 9000"
  for name in ["sea", "sun"] {
    state.remove_partner(name)
    state.add_partner(name)
    state.tell(["WITHDRAW {name} *"])
  }

  expect state.ask("sun", "FETCH 10") == "OK 0"
  expect state.ask("sea", "FETCH 10")
    == "OK 2\n2 alpina/double {march} closed\n3 bella/single {march} closed"
}

test "a new partner gets no closures, whatever other partners have been sent" {
  var state = all_collected()
  state.add_partner("sky")
  state.tell(["WITHDRAW sky alpina", "WITHDRAW sky bella"])
  expect state.ask("sky", "FETCH 10") == "OK 0"
}

test "a hotel that's granted again is reopened for that partner alone, once it has the price" {
  var state = all_collected()
  state.tell(["WITHDRAW sun bella"])
  state.deliver(["4 bella/single {march} closed"])
  state.tell(["SET bella/single {march} price 7500", "GRANT sun bella"])
  expect state.ask("sun", "FETCH 10") == "OK 1\n5 bella/single {march} price 7500"
  expect state.ask("sun", "REJECT 5 bella/single 0") == "OK"
  state.deliver(["6 bella/single {march} price 7500"])
  state.deliver(["7 bella/single {march} open"])

  expect state.collect("sea", start).filter(line => line.starts_with("bella")).size == 31
  expect state.collect("sea", start).all(line => line.starts_with("alpina"))
  expect state.ask("team", "STATUS") == "OK 2\nsea 0 0 0\nsun 0 0 0"
}

test "a reopening comes with its room each time, for the closed nights that the team left unset" {
  var state = all_collected()
  april = "2030-04-01 2030-04-30 MTWTFSS"
  state.tell([
    "WITHDRAW sun bella",
    "SET bella/single {april} minstay 2",
    "SET bella/single 2030-03-01 2030-03-10 MTWTFSS closed",
    "GRANT sun bella",
    "SET bella/single 2030-03-21 2030-03-31 MTWTFSS closed",
  ])
  for next in [4, 9, 14] {
    state.deliver([
      "{next} bella/single 2030-03-01 2030-03-10 MTWTFSS closed",
      "{next + 1} bella/single 2030-03-21 2030-03-31 MTWTFSS closed",
      "{next + 2} bella/single {march} price 7000",
      "{next + 3} bella/single {april} minstay 2",
    ])
    state.deliver(["{next + 4} bella/single 2030-03-11 2030-03-20 MTWTFSS open"])
    expect state.ask("sun", "CONFIRM 2 bella/single") == "OK late"
  }
}

const old_january = "old 2020-01-01 2020-01-31 MTWTFSS"
const old_late_january = "old 2020-01-15 2020-01-31 MTWTFSS"

test "FORGET drops the past nights of a withdrawal's closures, even while the partner is away" {
  is_away = each(false, true)
  var state = all_collected()
  state.tell(["SET {old_january} minstay 2", "WITHDRAW sun old"])
  if is_away { state.remove_partner("sun") }
  state.tell(["FORGET 2020-01-15"])
  state.add_partner("sun")
  if is_away {
    expect state.ask("sun", "FETCH 10").ends_with("\n6 {old_late_january} closed")
  } else {
    state.deliver(["4 {old_late_january} closed"])
  }
}

test "a closed night that's forgotten is as if it had never been closed" {
  var state = all_collected()
  state.tell(["SET {old_january} minstay 2", "WITHDRAW sun old", "FORGET 2020-01-15"])
  state.tell(["SET {old_january} minstay 3", "GRANT sun old"])
  state.deliver(["4 {old_january} minstay 3", "5 {old_late_january} open"])

  state.tell(["WITHDRAW sun old", "FORGET 2020-02-01", "SET {old_january} minstay 4"])
  expect state.ask("sun", "CONFIRM 1 old") == "ERR missing"
  state.tell(["GRANT sun old"])
  state.deliver(["6 {old_january} minstay 4"])
}

// ## Looking up rates

fn with_march_rates() -> State {
  var state = state_after([])
  state.tell(march_rates)
  state
}

test "the team and a partner see the latest values, whether or not they've been collected" {
  name = each("team", "sun")
  var state = with_march_rates()
  expect state.ask(name, show_first_nights) == first_nights
  _ = state.collect("sun", start)
  expect state.ask("sun", "STATUS") == "OK 1\nsun 0 0 0"
  expect state.ask(name, show_first_nights) == first_nights
}

test "a night's line has just the kinds of value that it has" {
  var state = with_march_rates()
  state.tell(["SET alpina/double 2030-03-31 2030-04-01 MTWTFSS open"])
  expect state.ask(each("team", "sun"), "SHOW alpina/double 2030-03-30 2030-04-02")
    == "OK 3\n2030-03-30 price 12000\n2030-03-31 price 9000 open\n2030-04-01 open"
}

test "past nights show until they're forgotten" {
  var state = with_march_rates()
  state.tell(["SET old 2020-01-01 2020-01-03 MTWTFSS minstay 7"])
  expect state.ask("team", "SHOW old 2020-01-01 2020-12-31")
    == "OK 3\n2020-01-01 minstay 7\n2020-01-02 minstay 7\n2020-01-03 minstay 7"
  state.tell(["FORGET 2020-01-03"])
  expect state.ask("team", "SHOW old 2020-01-01 2020-12-31") == "OK 1\n2020-01-03 minstay 7"
}

test "a SHOW of unset nights, of a hotel or of no such room lists nothing" {
  var state = with_march_rates()
  line = each(
    "SHOW alpina/double 2030-05-01 2030-05-31",
    "SHOW alpina 2030-03-01 2030-03-31",
    "SHOW nowhere/single 2030-03-01 2030-03-31",
  )
  expect state.ask(each("team", "sun"), line) == "OK 0"
}

test "a SHOW may span 1,000 nights, from the first date that there is to the last" {
  var state = state_after(["a 0000-01-01 9999-12-31 MTWTFSS price 0"])
  (first, last) = each(("0000-01-01", "0002-09-26"), ("9997-04-06", "9999-12-31"))
  reply = state.ask("team", "SHOW a {first} {last}")
  expect reply.starts_with("OK 1000\n{first} price 0\n") and reply.ends_with("\n{last} price 0")
}

test "a refused SHOW is told why, whoever sends it and whatever they sell" {
  var state = with_march_rates()
  state.tell(["WITHDRAW sky *"])
  name = each("team", "sun", "sky")
  for (line, refusal) in [
    ("SHOW", "args"),
    ("SHOW alpina/double 2030-03-01", "args"),
    ("SHOW alpina/double {march}", "args"),
    ("SHOW é 2030-03-01 2030-03-01", "bad"),
    ("SHOW é 2030-03-02 2030-03-01", "bad"),
    ("SHOW {"a".repeat(129)} 2030-03-01 2030-03-01", "bad"),
    ("SHOW alpina/double 2030-02-30 2030-03-01", "bad"),
    ("SHOW alpina/double 2030-03-01 2030-3-2", "bad"),
    ("SHOW alpina/double 2030-03-01 2032-11-25", "bad"),
    ("SHOW nowhere 0000-01-01 9999-12-31", "bad"),
    ("SHOW alpina/double 2030-03-02 2030-03-01", "empty"),
    ("SHOW nowhere 9999-12-31 0000-01-01", "empty"),
  ] {
    expect state.ask(name, line) == "ERR {refusal}"
  }
}

test "a partner sees a hotel's rates only while it sells it, and only what the team has set" {
  var state = with_march_rates()
  _ = state.collect("sun", start)
  state.tell([each("WITHDRAW sun alpina", "WITHDRAW sun *")])
  expect state.ask("sun", show_first_nights) == "OK 0"
  for name in ["team", "sky"] { expect state.ask(name, show_first_nights) == first_nights }

  state.tell(["GRANT sun alpina"])
  expect state.ask("sun", show_first_nights) == first_nights
}

// ## Random requests

fn any_room() -> Text { sim.one_of<Text>(["a", "b", "c"]) }

fn any_update() -> Text {
  first = 10 + Sim.below(10)
  weekdays = sim.one_of<Text>(["MTWTFSS", "MTWTF--", "----FS-"])
  value = sim.one_of<Text>(["price 1", "price 2", "minstay 2", "closed", "open"])
  "SET {any_room()} 2027-01-{first} 2027-01-{first + Sim.below(10)} {weekdays} {value}"
}

fn any_contract(partner: Str) -> Text {
  "{sim.one_of<Text>(["GRANT", "WITHDRAW"])} {partner} {sim.one_of<Text>(["*", "a", "b"])}"
}

fn any_lookup() -> Text {
  first = 10 + Sim.below(10)
  "SHOW {any_room()} 2027-01-{first} 2027-01-{first + Sim.below(10)}"
}

// Answers name numbers on both sides of the highest that this partner has been sent.
fn any_request(highest: Int) -> Text {
  number = max(highest + 2 - Sim.below(8), 0)
  match Sim.below(11) {
    0..=2 => "FETCH {1 + Sim.below(4)} {1 + Sim.below(10)}"
    3..=5 => "CONFIRM {number} {any_room()}"
    6 | 7 => "REJECT {number} {any_room()} {43_200 * Sim.below(3)}"
    8 => "STATUS"
    9 => any_lookup()
    else => any_update()
  }
}

fn last_number(reply: Str) -> Int? { reply.lines().last()?.cut(' ').0.to_int() }

test "after a FORGET, partners get just what they would have got from its date on" {
  simulate(() => {
    var kept = state_after([]), highest = 0, now = start + 24h * 30
    for _ in 0..60 {
      line = if Sim.below(2) == 0 { any_update() } else { any_request(highest) }
      reply = kept.ask(if line.starts_with("SET") { "team" } else { "sun" }, line, now)
      if last_number(reply) is some(number) { highest = number }
      if Sim.below(10) == 0 { kept.tell([any_contract("sun")]) }
    }

    date = "2027-01-{10 + Sim.below(21)}"
    var trimmed = copy kept
    expect trimmed.ask("team", "FORGET {date}", now) == "OK"
    kept.add_partner("sea")
    trimmed.add_partner("sea")

    // An answer may be late, or for nights that have gone. Retries fall due over the next day.
    answer =
      "{sim.one_of<Text>(["CONFIRM", "REJECT"])} {max(highest - Sim.below(6), 0)} {any_room()}"
    _ = kept.ask("sun", answer, now)
    _ = trimmed.ask("sun", answer, now)
    for _ in 0..4 {
      for name in ["sea", "sky", "sun"] {
        expect trimmed.collect(name, now)
          == kept.collect(name, now).filter(line => line.words().list()[1] >= date)
      }

      now += 12h
    }

    expect trimmed.ask("team", "STATUS") == "OK 3\nsea 0 0 0\nsky 0 0 0\nsun 0 0 0"
  })
}

// ## What a partner can learn

test "each partner has its own numbers, and can't answer one that only another was sent" {
  var state = state_after(["w 2027-03-01 2027-03-04 MTWTFSS closed"])
  state.add_partner("sea")
  expect state.ask("sun", "FETCH 4 1").starts_with("OK 4\n1 w ")
  expect state.ask("sea", "FETCH 1") == "OK 1\n1 w 2027-03-01 2027-03-04 MTWT--- closed"
  for line in ["CONFIRM 2 w", "REJECT 2 w", "CONFIRM 0 w"] {
    expect state.ask("sea", line) == "ERR missing"
  }

  state.add_partner("sand")
  expect state.ask("sand", "CONFIRM 2 w") == "ERR missing"
}

// The rivals' names sort on both sides of sea's, and one begins with it.
test "a partner gets the same replies with rivals as it would alone" {
  simulate(() => {
    var alone = State.new(), crowded = State.new(), highest = Map<Text, Int>(), now = start
    alone.add_partner("sea")
    for name in ["se", "sea", "seal"] { crowded.add_partner(name) }

    for _ in 0..100 {
      now += 6h * Sim.below(2)
      name = sim.one_of<Text>(["team", "sea", "se", "seal"])
      line = if name == "team" { any_update() } else { any_request(highest.get(name) else 0) }
      reply = crowded.ask(name, line, now)
      if last_number(reply) is some(number) { highest[name] = number }
      if name is "team" | "sea" {
        expect alone.ask(name, line, now) == reply
      } else if Sim.below(10) == 0 {
        crowded.remove_partner(name)
        crowded.add_partner(name)
      }

      if name != "team" and Sim.below(8) == 0 {
        contract = any_contract(name)
        crowded.tell([contract])
        if name == "sea" { alone.tell([contract]) }
      }
    }
  })
}

test "a partner gets the same replies whatever the team sets in a hotel that it has lost" {
  simulate(() => {
    var quiet = state_after([]), busy = copy quiet, highest = 0, now = start + 24h * 30
    lost_at = Sim.below(40)
    for step in 0..100 {
      now += 6h * Sim.below(2)
      (name, line): (Text, Text) = match Sim.below(12) {
        _ if step == lost_at => ("team", "WITHDRAW sun c")
        0..=2 => ("team", any_update())
        3 => ("team", any_contract("sun"))
        4 => ("team", "FORGET 2027-01-{10 + Sim.below(21)}")
        else => ("sun", any_request(highest))
      }

      reply = busy.ask(name, line, now)
      if name == "team" and step > lost_at and line.starts_with("SET c ") { continue }
      expect quiet.ask(name, line, now) == reply
      if last_number(reply) is some(number) { highest = number }
      if Sim.below(20) == 0 {
        quiet.remove_partner("sun")
        quiet.add_partner("sun")
        busy.remove_partner("sun")
        busy.add_partner("sun")
      }
    }
  })
}
