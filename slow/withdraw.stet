// Has the built server withdraw and grant every hotel at once, while its quotas on rooms and ranges
// are full. This needs a few minutes. Run it in an empty folder.
import tasks
import server/listener
import ../test/driver { as_client, check, check_backlog, fetch, night, with_server }

const max_rooms = 50_000
const weeks = 1_000_000 / max_rooms
const writers = 50

// The weeks are apart, so that each needs a closure and a reopening of its own.
fn fill_rooms(edit team: listener.Connection, writer: Int) {
  for room in writer..max_rooms by writers {
    for week in 0..weeks {
      dates = "{night(21 * week)} {night(21 * week + 6)}"
      check(edit team, "SET hotel-{room / 500}/{room} {dates} MTWTFSS price {week}", "OK")
    }
  }
}

fn run(request: Str, waiting: Int) {
  as_client("team", "ann", team => {
    began = Clock.monotonic()
    check(edit team, request, "OK")
    Console.print("{request} took {Clock.monotonic() - began}")
  })

  as_client("partner", "sky", partner => check_backlog(edit partner, "sky", waiting))
}

fn main() {
  with_server(["sky"], () => {
    _ = tasks.map_index(writers, writer => {
      as_client("team", "ann", team => fill_rooms(edit team, writer))
    })

    as_client("partner", "sky", partner => { _ = fetch(edit partner, "1") })
    run("WITHDRAW sky *", max_rooms * weeks)
    run("GRANT sky hotel-7", (max_rooms + 500) * weeks)
    run("GRANT sky *", 2 * max_rooms * weeks)
  })

  with_server(["sea"], () => {})
  with_server(["sky"], () => as_client("partner", "sky", partner => {
    check_backlog(edit partner, "sky", 2 * max_rooms * weeks)
    if fetch(edit partner, "1000").any(line => line.ends_with("open")) {
      panic("it reopened early")
    }
  }))
}
