// Why a batch of n ranges needs only the n most urgent rooms.
part of batch

pub spec fn has_as_urgent(entries: [Entry], night: Int, value: Value, now: Moment) -> Bool {
  any other: Int, its: Value {
    is_ready(entries, other, its) and urgency(other, its, now) <= urgency(night, value, now)
  }
}

// If each of n rooms has something as urgent as this night, it needn't be in a batch of n.
pub proof fn fills_up(
  rooms: [(Room, Backlog)],
  offers: [Offer],
  night: Int,
  value: Value,
  limits: Limits,
  now: Moment,
) {
  require rooms.size == limits.ranges and every i in 1..rooms.size { rooms[i - 1].0 < rooms[i].0 }
  require is_within(offers, limits)
    and is_in_order(offers, now)
    and serves(offers, rooms, limits, now)
  require every (_, pending) in rooms { has_as_urgent(pending.entries, night, value, now) }
  claim may_wait(offers, night, value, limits, now)

  if not may_wait(offers, night, value, limits, now) {
    // Each room would have a range of its own among fewer than n.
    end = offers.find_where(offer => urgency(night, value, now) < offer.urgency(now))
      else offers.size
    names = offers[..end].map(offer => offer.room)
    prove every (room, pending) in rooms { names.has(room) } by {
      prove every other: Int, its: Value {
        if is_ready(pending.entries, other, its)
            and urgency(other, its, now) <= urgency(night, value, now) {
          names.has(room)
        }
      } by {
        prove is_offered(offers, room, other, its)
        prove every at, offer in offers {
          if offer.room == room and offer.change.sets(other, its) { at < end and names[at] == room }
        }
      }
    }

    pigeonhole(rooms, it => it.0, names)
  }
}

proof fn rising_names_differ(rooms: [(Room, Backlog)]) {
  require every i in 1..rooms.size { rooms[i - 1].0 < rooms[i].0 }
  claim every j in 0..rooms.size {
    every i in 0..j { rooms[i].0 < rooms[j].0 }
  }
}
