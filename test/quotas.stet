// The server's quotas, and a way to reach them, for the scripts here and in slow/. The figures
// aren't imported from src/, so that a script notices if one of them changes there.
import tasks
import ./driver { as_client, load }

pub const max_rooms = 50_000
pub const max_ranges = 1_000_000
pub const max_ranges_per_room = 5_000
pub const max_backlog_per_room = 10_000
pub const max_hotels = 50_000

// With a range for each of this many weeks in every room, the first two quotas are both full.
pub const weeks = max_ranges / max_rooms

// How many connections the team uses, and how many lines each sends before it reads their replies.
pub table Pace | writers: Int | lines_at_once: Int {
  one_by_one   | 1            | 1
  many_writers | 50           | 1
  pipelined    | 1            | max_rooms
}

// Sends the line that `set_week` gives for every room and week, and expects `OK` for each.
pub fn fill_rooms(pace: Pace, set_week: fn(Int, Int) -> Text) {
  _ = tasks.map_index(pace.writers, writer => as_client("team", "ann", team => {
    for week in 0..weeks {
      var lines = List<Text>()
      for room in writer..max_rooms by pace.writers { lines.push(set_week(room, week)) }
      for group in lines.chunks(pace.lines_at_once) { load(edit team, group) }
    }
  }))
}
