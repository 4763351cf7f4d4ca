// Has the built server FORGET while its quotas on rooms and ranges are full, and every partner has
// yet to collect all of it. This needs a few minutes. Run it in an empty folder.
import tasks
import time
import server/listener
import ../test/driver { as_client, check, check_backlog, fetch, past_night, with_server }

const max_rooms = 50_000
const weeks = 1_000_000 / max_rooms
const writers = 50
const closure = "SET new 2100-01-01 2100-01-01 MTWTFSS closed"

fn fill_rooms(edit team: listener.Connection, writer: Int) {
  for room in writer..max_rooms by writers {
    for week in 0..weeks {
      dates = "{past_night(7 * week)} {past_night(7 * week + 6)}"
      check(edit team, "SET room-{room} {dates} MTWTFSS price {week}", "OK")
    }
  }
}

fn forget(edit team: listener.Connection, date: time.Date) {
  began = Clock.monotonic()
  check(edit team, "FORGET {date}", "OK")
  Console.print("FORGET {date} took {Clock.monotonic() - began}")
}

fn main() {
  with_server(["sky"], () => {
    _ = tasks.map_index(writers, writer => {
      as_client("team", "ann", team => fill_rooms(edit team, writer))
    })
  })

  // The most work is a date that drops a little from every room, so that each is written again.
  with_server(["sea", "sky", "sun"], () => as_client("team", "ann", team => {
    check(edit team, closure, "ERR full")
    forget(edit team, past_night(10))
  }))

  with_server(["sand", "sea", "sky", "sun"], () => {
    for name in ["sand", "sky"] {
      as_client("partner", name, partner => {
        check_backlog(edit partner, name, max_rooms * (weeks - 1))
        lines = fetch(edit partner, "1")
        if lines != ["1 room-0 2000-01-11 2000-01-14 -TWTF-- price 1"] { panic("it got {lines}") }
      })
    }

    as_client("team", "ann", team => {
      check(edit team, closure, "ERR full")
      forget(edit team, past_night(7 * weeks))
      check(edit team, closure, "OK")
    })

    as_client("partner", "sky", partner => check_backlog(edit partner, "sky", 1))
  })
}
