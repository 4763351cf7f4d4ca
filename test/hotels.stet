// Names as many hotels as a partner may have in the built server, and lists them after a restart.
// Then it withdraws and grants a hotel with a room that's at its quota.
import tasks
import server/listener
import ./driver { as_client, check, check_backlog, check_line, fetch, night, with_server }
import ./quotas { max_hotels, max_ranges_per_room }

const writers = 50

fn longest_name(index: Int) -> Text { index.zero_pad(128) }

fn name_hotels(edit team: listener.Connection, writer: Int) {
  for index in writer..max_hotels by writers {
    check(edit team, "WITHDRAW sun {longest_name(index)}", "OK")
  }
}

fn read_list(edit team: listener.Connection) {
  check(edit team, "GRANT sun another", "ERR full")
  check(edit team, "HOTELS sun", "OK {max_hotels + 1}")
  check_line(edit team, "* granted")
  for index in 0..max_hotels { check_line(edit team, "{longest_name(index)} withdrawn") }
}

// One price covers every Saturday. The other ranges are whole weeks, with two weeks between them.
fn fill_room(edit team: listener.Connection) {
  check(edit team, "SET a/d {night(-14)} {night(21 * max_ranges_per_room)} -----S- price 1", "OK")
  for index in 1..max_ranges_per_room {
    check(edit team, "SET a/d {night(21 * index)} {night(21 * index + 6)} MTWTFSS minstay 2", "OK")
  }
}

fn main() {
  with_server(["sun"], () => {
    _ = tasks.map_index(writers, writer => {
      as_client("team", "ann", team => name_hotels(edit team, writer))
    })
  })

  with_server(["sun"], () => as_client("team", "ann", team => {
    read_list(edit team)
    fill_room(edit team)
    as_client("partner", "sun", partner => {
      _ = fetch(edit partner, "1")
      closures = 2 * max_ranges_per_room - 1
      check(edit team, "WITHDRAW sun *", "OK")
      check_backlog(edit partner, "sun", closures)
      check(edit team, "GRANT sun *", "OK")
      check_backlog(edit partner, "sun", max_ranges_per_room + closures)
    })
  }))
}
