// Takes the built server to its other quotas, which needs a few minutes. Run it in an empty folder.
import server/listener
import ../test/driver { as_client, check, fetch, night, number_and_room, tell, with_server }
import ../test/quotas { fill_rooms, max_backlog_per_room, max_rooms, weeks }

// Rejects the widest range a night at a time, each for a different time, until the quota stops it.
fn splinter(edit partner: listener.Connection) {
  for round in 0..max_backlog_per_room / 1_000 - 1 {
    for index, line in fetch(edit partner, "1000 1") {
      check(edit partner, "REJECT {number_and_room(line)} {3_600 + round * 1_000 + index}", "OK")
    }
  }

  lines = fetch(edit partner, "1000 1")
  check(edit partner, "REJECT {number_and_room(lines[0])}", "ERR full")
  check(edit partner, "CONFIRM {number_and_room(lines[0])}", "OK")
}

fn set_week(room: Int, week: Int) -> Text {
  "SET room-{room} {night(7 * week)} {night(7 * week + 6)} MTWTFSS price {week}"
}

// room-0 already has one range, so it sets its first week twice in place of its last.
fn fill_calendars() {
  fill_rooms(
    :one_by_one,
    (room, week) => set_week(room, if room == 0 { week % (weeks - 1) } else { week }),
  )
  as_client("team", "ann", team => {
    check(edit team, set_week(1, weeks), "ERR full")
    check(edit team, set_week(max_rooms, 0), "ERR full")
  })
}

fn collect(edit partner: listener.Connection) {
  for _ in 0..3 {
    began = Clock.monotonic()
    lines = fetch(edit partner, "1000")
    Console.print("a FETCH took {Clock.monotonic() - began}")
    if lines.size != 1_000 { panic("the batch isn't full") }
    for line in lines { check(edit partner, "CONFIRM {number_and_room(line)}", "OK") }
  }

  check(edit partner, "STATUS", "OK 1")
}

fn main() {
  with_server(["sky"], () => {
    tell("SET room-0 0000-01-01 9999-12-31 MTWTFSS closed")
    as_client("partner", "sky", partner => splinter(edit partner))
    fill_calendars()
    as_client("partner", "sky", partner => collect(edit partner))
  })

  with_server(["sea", "sun"], () => as_client("partner", "sun", partner => collect(edit partner)))
}
