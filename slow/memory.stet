// Runs each kind of request in just the memory that README.md says to allow, on data of each shape
// that costs the most. This needs a few minutes. Run it in an empty folder.
import server/listener
import ../test/allowance
import ../test/driver { as_client, check, fetch, load, past_night, tell, with_server }
import ../test/quotas { max_hotels }

// Names have 128 characters at most, and a partner's 255. A list that has just outgrown a power of
// two wastes the most room.
table Shape  | rooms: Int | per_room: Int | room_size: Int | partners: Int | partner_size: Int {
  tiny       | 1          | 1             | 1              | 0             | 0
  crowd      | 10         | 100           | 128            | 200           | 255
  bare_rooms | 50_000     | 1             | 5              | 0             | 0
  many_rooms | 50_000     | 1             | 5              | 10            | 1
  long_names | 50_000     | 1             | 128            | 4             | 255
  unsold     | 50_000     | 17            | 128            | 0             | 0
  all_quotas | 50_000     | 17            | 128            | 1             | 255
  busy_rooms | 3_891      | 257           | 5              | 4             | 1
  full_rooms | 244        | 4_097         | 5              | 1             | 1
}

fn Shape.room(self, index: Int) -> Text { index.zero_pad(@room_size) }

fn Shape.partner_names(self) -> List<Text> {
  List.filled_by(@partners, index => index.zero_pad(@partner_size))
}

// The weeks are apart, so that each needs a closure and a reopening of its own.
fn Shape.set_week(self, room: Int, week: Int) -> Text {
  dates = "{past_night(21 * week)} {past_night(21 * week + 6)}"
  "SET {@room(room)} {dates} MTWTFSS price {Int.max_value() - week}"
}

// A partner that has lost and regained its hotels has a closure and a reopening for every range.
fn Shape.allowed_mb(self, partners: Int, has_closures: Bool) -> Int {
  ranges = @rooms * @per_room
  latest = ranges + @rooms * allowance.for_names(@room_size)
  rows = @rooms * allowance.for_names(@room_size + @partner_size)
  for_each = if has_closures { 3 * ranges + 2 * rows } else { ranges + rows }
  allowance.allowed_mb(partners, latest + partners * for_each)
}

fn fetch_all(partners: [Text]) {
  for name in partners {
    as_client("partner", name, partner => {
      if fetch(edit partner, "1000").is_empty() { panic("the batch is empty") }
    })
  }
}

fn run(shape: Shape) {
  partners = shape.partner_names()
  names = partners.map(name => name[..])
  with_server([], shape.name, shape.allowed_mb(0, false), () => as_client("team", "ann", team => {
    for week in 0..shape.per_room by 100 {
      var lines = List<Text>()
      for room in 0..shape.rooms {
        for next in week..min(week + 100, shape.per_room) { lines.push(shape.set_week(room, next)) }
      }

      load(edit team, lines)
    }
  }))

  // Each of these writes every row again, for one partner or for all.
  with_server(names, shape.name, shape.allowed_mb(shape.partners, false), () => {
    as_client("team", "ann", team => {
      load(edit team, List.filled_by(shape.rooms, room => shape.set_week(room, 0)))
    })

    fetch_all(partners)
    tell("FORGET {past_night(1)}")
    as_client("team", "ann", team => check(edit team, "STATUS", "OK {shape.partners}"))
  })

  with_server(names, shape.name, shape.allowed_mb(shape.partners, true), () => {
    for verb in ["WITHDRAW", "GRANT"] {
      for name in partners { tell("{verb} {name} *") }
      fetch_all(partners)
    }

    tell("FORGET {past_night(2)}")
  })
}

fn name_hotels(edit team: listener.Connection, partner: Str) {
  load(edit team, List.filled_by(max_hotels, index => "GRANT {partner} {index.zero_pad(128)}"))
  check(edit team, "HOTELS {partner}", "OK {max_hotels + 1}")
}

fn main() {
  for shape in Shape.all {
    Console.print("trying {shape.name}")
    run(shape)
  }

  partner = "p".repeat(255)
  memory_mb = allowance.allowed_mb(1, max_hotels * allowance.for_names(128 + partner.size))
  with_server([partner], "hotels", memory_mb, () => {
    as_client("team", "ann", team => name_hotels(edit team, partner))
  })
}
