// Has the built server withdraw and grant every hotel at once, while its quotas on rooms and ranges
// are full. This needs a few minutes. Run it in an empty folder.
import ../test/driver { as_client, check_backlog, fetch, night, tell, with_server }
import ../test/quotas { fill_rooms, max_rooms, weeks }

// The weeks are apart, so that each needs a closure and a reopening of its own.
fn set_week(room: Int, week: Int) -> Text {
  "SET hotel-{room / 500}/{room} {night(21 * week)} {night(21 * week + 6)} MTWTFSS price {week}"
}

fn run(request: Str, waiting: Int) {
  tell(request)
  as_client("partner", "sky", partner => check_backlog(edit partner, "sky", waiting))
}

fn main() {
  with_server(["sky"], () => {
    fill_rooms(:many_writers, set_week)
    as_client("partner", "sky", partner => { _ = fetch(edit partner, "1") })
    run("WITHDRAW sky *", max_rooms * weeks)
    run("GRANT sky hotel-7", (max_rooms + 500) * weeks)
    run("GRANT sky *", 2 * max_rooms * weeks)
  })

  with_server(["sea"], () => {})
  with_server(["sky"], () => as_client("partner", "sky", partner => {
    check_backlog(edit partner, "sky", 2 * max_rooms * weeks)
    if fetch(edit partner, "1000").any(line => line.ends_with("open")) {
      panic("it reopened early")
    }
  }))
}
