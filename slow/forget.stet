// Has the built server FORGET while its quotas on rooms and ranges are full, and every partner has
// yet to collect all of it. This needs a few minutes. Run it in an empty folder.
import ../test/driver { as_client, check, check_backlog, fetch, past_night, tell, with_server }
import ../test/quotas { fill_rooms, max_rooms, weeks }

const closure = "SET new 2100-01-01 2100-01-01 MTWTFSS closed"

fn set_week(room: Int, week: Int) -> Text {
  "SET room-{room} {past_night(7 * week)} {past_night(7 * week + 6)} MTWTFSS price {week}"
}

fn main() {
  with_server(["sky"], () => fill_rooms(:many_writers, set_week))

  // The most work is a date that drops a little from every room, so that each is written again.
  with_server(["sea", "sky", "sun"], () => as_client("team", "ann", team => {
    check(edit team, closure, "ERR full")
    tell("FORGET {past_night(10)}")
  }))

  with_server(["sand", "sea", "sky", "sun"], () => {
    for name in ["sand", "sky"] {
      as_client("partner", name, partner => {
        check_backlog(edit partner, name, max_rooms * (weeks - 1))
        lines = fetch(edit partner, "1")
        if lines != ["1 room-0 2000-01-11 2000-01-14 -TWTF-- price 1"] { panic("it got {lines}") }
      })
    }

    as_client("team", "ann", team => {
      check(edit team, closure, "ERR full")
      tell("FORGET {past_night(7 * weeks)}")
      check(edit team, closure, "OK")
    })

    as_client("partner", "sky", partner => check_backlog(edit partner, "sky", 1))
  })
}
