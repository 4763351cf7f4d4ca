// Fills a room to its quota in the built server, restarts it, and collects the room in batches of
// the largest size.
import time
import server/listener
import ./driver { as_client, check, fetch, night, number_and_room, with_server }
import ./quotas { max_ranges_per_room }

fn set_price(index: Int) -> Text { "SET a {night(index)} {night(index)} MTWTFSS price {index}" }

// Gives a room one reopening, and as many daily prices as then fit.
fn fill_room(edit team: listener.Connection) {
  for index in 1..max_ranges_per_room { check(edit team, set_price(index), "OK") }
  check(edit team, "SET a {night(1)} {night(max_ranges_per_room - 1)} MTWTFSS open", "OK")
  check(edit team, set_price(0), "ERR full")
  check(edit team, set_price(1), "OK")
  check(edit team, "SET b {night(0)} {night(0)} MTWTFSS open", "ERR held")
}

fn drain_room(edit partner: listener.Connection) {
  var prices = 0, reopened = 0
  loop {
    lines = fetch(edit partner, "1000")
    if lines.is_empty() { break }
    for line in lines {
      words = line.words().list()
      if words[5] == "open" {
        if words[2] != "{night(reopened + 1)}" { panic("{line} is out of order") }
        reopened = time.days_between(night(0), time.Date.parse(words[3]) else panic("no date"))
        if reopened > prices { panic("{line} came before its price") }
      } else {
        prices += 1
        if words[2] != "{night(prices)}" or words[6] != "{prices}" { panic("{line} is wrong") }
      }

      check(edit partner, "CONFIRM {number_and_room(line)}", "OK")
    }
  }

  if prices != max_ranges_per_room - 1 or reopened != prices { panic("some nights weren't sent") }
}

fn main() {
  with_server(["sky"], () => as_client("team", "ann", team => fill_room(edit team)))
  with_server(["sun"], () => as_client("partner", "sun", partner => drain_room(edit partner)))
}
