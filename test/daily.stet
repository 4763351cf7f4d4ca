// Loads two years of daily prices for 100 rooms into the built server, with ten partners, and then
// reprices them in each order that a file might have. Every round has a limit on time and on bytes.
import exec
import io
import random
import time
import server/listener
import ./driver { as_client, check, check_backlog, check_line, load, start_server, with_server }

const rooms = 100
const nights = 730
const partners: List<Str> = ["p0", "p1", "p2", "p3", "p4", "p5", "p6", "p7", "p8", "p9"]

// As ten nights in each of 7,300 rooms, as many SETs once took 25 seconds and wrote under 1 GB.
const max_time = 3 * 25s
const max_bytes = 3_000_000_000

type Order = by_room | by_night | shuffled

fn set_price(room: Int, index: Int, lowest: Int) -> Text {
  night = time.Date.from_day_number(time.Date { year: 2027, month: 2, day: 1 }.day_number() + index)
  "SET h{room / 5}/r{room} {night} {night} MTWTFSS price {lowest + index}"
}

fn prices(order: Order, lowest: Int) -> List<Text> {
  var lines = List.filled_by(rooms * nights, at => match order {
    :by_room => set_price(at / nights, at % nights, lowest)
    :by_night | :shuffled => set_price(at % rooms, at / rooms, lowest)
  })

  var rng = random.new(1)
  if order is :shuffled { rng.shuffle(edit lines) }
  lines
}

fn bytes_written(server: exec.Child) -> Int {
  counters = io.read("/proc/{Exec.pid(server)}/io").utf8_lossy()
  line = counters.lines().first_where(it => it.starts_with("wchar: ")) else panic("no counter")
  line.trim_prefix("wchar: ").to_int() else panic("it isn't a number")
}

fn load_prices(edit team: listener.Connection, server: exec.Child, order: Order, lowest: Int) {
  (began, bytes_before) = (Clock.monotonic(), bytes_written(server))
  load(edit team, prices(order, lowest))
  (taken, bytes) = (Clock.monotonic() - began, bytes_written(server) - bytes_before)
  Console.print("{order.name} took {taken}, and wrote {bytes.with_commas()} bytes")
  if taken > max_time or bytes > max_bytes { panic("that's too much") }
}

fn main() {
  server = start_server(partners)
  as_client("team", "ann", team => {
    load_prices(edit team, server, :by_room, 9_000)
    load_prices(edit team, server, :by_night, 39_000)
    load_prices(edit team, server, :shuffled, 29_000)
    load_prices(edit team, server, :by_room, 19_000)
  })

  if exec.stop(server, :kill, 10s) is not :killed(_) { panic("the server wasn't killed") }
  with_server(partners, () => {
    for name in partners {
      as_client("partner", name, partner => check_backlog(edit partner, name, rooms * nights))
    }

    as_client("team", "ann", team => {
      check(edit team, "SHOW h19/r99 2029-01-30 2029-01-31", "OK 1")
      check_line(edit team, "2029-01-30 price 19729")
    })
  })
}
