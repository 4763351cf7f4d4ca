// Has the built server FETCH and FORGET in the memory that README.md says to allow, while the
// latest values are at their quotas. slow/memory.stet tries data of other shapes.
import ./allowance
import ./driver { as_client, check, fetch, past_night, with_server }
import ./quotas { fill_rooms, max_ranges }

const closure = "SET h0/r0 2100-01-01 2100-01-01 MTWTFSS closed"

fn set_week(room: Int, week: Int) -> Text {
  dates = "{past_night(7 * week)} {past_night(7 * week + 6)}"
  "SET h{room / 5}/r{room} {dates} MTWTFSS price {9_000 + week}"
}

fn fetch_and_forget(partners: [Str]) {
  folder = "data-{partners.size}"
  with_server([], folder, use: () => fill_rooms(:pipelined, set_week))

  // This leaves out what the rooms count for, so it's less than README.md allows.
  memory_mb = allowance.allowed_mb(partners.size, max_ranges * (1 + partners.size))
  with_server(partners, folder, memory_mb, () => {
    for name in partners {
      as_client("partner", name, partner => {
        if fetch(edit partner, "1000").size != 1_000 { panic("the batch isn't full") }
      })
    }

    as_client("team", "ann", team => {
      check(edit team, closure, "ERR full")
      check(edit team, "FORGET {past_night(36)}", "OK")
      check(edit team, closure, "OK")
    })
  })
}

fn main() {
  for count in [4, 1, 0] { fetch_and_forget(["sand", "sea", "sky", "sun"][..count]) }
}
