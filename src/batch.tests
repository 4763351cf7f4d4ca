import time
import ./helpers { change, every_day, weekends, workdays }
import ./nights { Weekdays }
import ./rates { Value }

fn offer(room: Room, first: Int, last: Int, value: Value, weekdays: Weekdays = every_day) -> Offer {
  Offer { room, change: change(first, last, value, weekdays) }
}

fn picked(queued: [Offer], ranges: Limit = 99, days: Limit = 999, today: Night = 0) -> List<Offer> {
  var rooms = Map<Room, Backlog>()
  for it in queued { rooms.get_or_insert(it.room, Backlog()).set(it.change) }
  now = time.Date.from_day_number(today).start_of_day()
  pick(rooms.keys().sorted().map(room => (room, rooms[room])), Limits { ranges, days }, now)
}

test "closures go first, and then the nearest stays of any room" {
  in_order = [
    offer("b", 200, 209, :closed),
    offer("a", 300, 309, :closed),
    offer("b", 1, 9, :min_stay(2)),
    offer("a", 2, 9, :price(100)),
    offer("c", 3, 9, :open),
    offer("b", 4, 9, :price(100)),
  ]
  expect picked(in_order.reversed()) == in_order
  expect picked(in_order.reversed(), ranges: 3) == in_order[..3]
}

test "the rest of a long range waits behind nearer stays" {
  expect picked([offer("a", 0, 24, :price(1)), offer("b", 12, 13, :price(2))], days: 10) == [
    offer("a", 0, 9, :price(1)),
    offer("a", 10, 19, :price(1)),
    offer("b", 12, 13, :price(2)),
    offer("a", 20, 24, :price(1)),
  ]
}

test "a range that's cut keeps its weekdays" {
  expect picked([offer("a", 9, 24, :closed, weekends)], days: 8)
    == [offer("a", 9, 16, :closed, weekends), offer("a", 17, 24, :closed, weekends)]
}

test "nights before yesterday go last, even closures" {
  expect picked([offer("a", 0, 30, :closed), offer("b", 0, 30, :price(1))], today: 10) == [
    offer("a", 9, 30, :closed),
    offer("b", 9, 30, :price(1)),
    offer("a", 0, 8, :closed),
    offer("b", 0, 8, :price(1)),
  ]
}

test "ranges that can be joined once their past nights are set apart are sent as one" {
  queued = [offer("a", 4, 22, :closed, workdays), offer("a", 16, 24, :closed, weekends)]
  expect picked(queued, today: 12)
    == [offer("a", 11, 24, :closed), offer("a", 4, 8, :closed, workdays)]
}

test "ranges that can be joined once they're cut short are too, which leaves room for another" {
  queued = [offer("a", 4, 22, :closed, workdays), offer("a", 9, 10, :closed)]
  expect picked(queued, ranges: 2, days: 7)
    == [offer("a", 4, 10, :closed), offer("a", 11, 15, :closed)]
  expect picked(queued, ranges: 2, days: 6)
    == [offer("a", 4, 8, :closed), offer("a", 9, 10, :closed)]
}

test "a night is past from the moment that it ends" (night: u16) {
  expect first_on_sale(end_of(night) - 1ms) == night
  expect first_on_sale(end_of(night)) == Int(night) + 1
}

test "the widest range is cut only as far as the batch needs" {
  widest = offer("a", -719_528, 2_932_896, :closed)
  expect picked([widest], ranges: 2, days: 1)
    == [offer("a", -1, -1, :closed), offer("a", 0, 0, :closed)]
  expect picked([widest], days: Int.max_value()).size == 2
}
