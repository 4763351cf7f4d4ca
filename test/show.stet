// Looks up the longest span of a room that's at its quota, in the built server, with the longest
// values and a range for each of them.
import server/listener
import ./driver { as_client, check, check_line, night, with_server }
import ./quotas { max_ranges_per_room }

const max_shown_nights = 1_000

// Neighbors differ, so that none of them are joined.
fn values(index: Int) -> List<Text> {
  number = Int.max_value() - index
  ["price {number}", "minstay {number}", if index % 2 == 0 { "closed" } else { "open" }]
}

fn fill_room(edit team: listener.Connection) {
  for index in 0..max_shown_nights {
    for value in values(index) { set_night(edit team, index, value) }
  }

  // The rest of the quota goes to earlier nights.
  for index in 1..=max_ranges_per_room - 3 * max_shown_nights {
    set_night(edit team, -index, "price {index}")
  }
}

fn set_night(edit team: listener.Connection, index: Int, value: Str) {
  check(edit team, "SET a {night(index)} {night(index)} MTWTFSS {value}", "OK")
}

fn look_up(edit client: listener.Connection) {
  check(edit client, "SHOW a {night(0)} {night(max_shown_nights)}", "ERR bad")
  check(edit client, "SHOW a {night(0)} {night(max_shown_nights - 1)}", "OK {max_shown_nights}")
  for index in 0..max_shown_nights {
    check_line(edit client, "{night(index)} {values(index).join(" ")}")
  }
}

fn main() {
  with_server(["sun"], () => {
    as_client("team", "ann", team => {
      fill_room(edit team)
      look_up(edit team)
    })

    as_client("partner", "sun", partner => look_up(edit partner))
  })
}
