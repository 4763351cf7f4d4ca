// Says what a batch has to be, and picks what a partner is sent next.
part picking, proofs/batch

import ./backlog { Backlog, Entry, is_ready }
import ./nights { Night, Nights }
import ./rates { Change, Room, Value }

pub type Limit = Int where it >= 1

pub data Limits {
  ranges: Limit,  // The most ranges in the batch.
  days: Limit,    // The most days that one range spans, from its first night through its last.
}

pub data Offer { room: Room, change: Change }

// The lowest rank goes first. It's a tier, and then the range's first night.
pub type Rank = (Int, Night)

// ## What a batch has to be

// A night is past once the following day has ended in UTC.
pub spec fn is_past(night: Int, now: Moment) -> Bool {
  (night + 2) * 86_400_000_000 <= now.micros()
}

// Lower is more urgent, so it's closures and then the nearest stays, with past nights last.
pub spec fn urgency(night: Int, value: Value, now: Moment) -> (Bool, Bool, Int) {
  (is_past(night, now), value is not :closed, night)
}

// A range is as urgent as its first night.
pub spec fn Offer.urgency(self, now: Moment) -> (Bool, Bool, Int) {
  urgency(@change.nights.first, @change.value, now)
}

pub spec fn is_offered(offers: [Offer], room: Room, night: Int, value: Value) -> Bool {
  any offer in offers { offer.room == room and offer.change.sets(night, value) }
}

pub spec fn is_within(offers: [Offer], limits: Limits) -> Bool {
  offers.size <= limits.ranges and every offer in offers {
    offer.change.nights.last - offer.change.nights.first + 1 <= limits.days
  }
}

// Whether the most urgent range is first, and no range mixes past nights with others.
pub spec fn is_in_order(offers: [Offer], now: Moment) -> Bool {
  (every j in 0..offers.size {
    every i in 0..j { offers[i].urgency(now) <= offers[j].urgency(now) }
  })
    and every offer in offers {
      is_past(offer.change.nights.first, now) == is_past(offer.change.nights.last, now)
    }
}

// Whether one range within the limit on days could have just the nights of these two.
spec fn fit_together(one: Change, other: Change, days: Limit) -> Bool {
  one.value == other.value and any whole: Nights {
    whole.is_union(one.nights, other.nights) and whole.last - whole.first < days
  }
}

// Whether no two could be sent as one. Past nights are kept apart from the rest.
pub spec fn is_joined(offers: [Offer], limits: Limits, now: Moment) -> Bool {
  every i, one in offers {
    every j, other in offers {
      if i != j and one.room == other.room and one.urgency(now).0 == other.urgency(now).0 {
        not fit_together(one.change, other.change, limits.days)
      }
    }
  }
}

pub spec fn is_well_formed(offers: [Offer], limits: Limits, now: Moment) -> Bool {
  is_within(offers, limits) and is_in_order(offers, now) and is_joined(offers, limits, now)
}

// Whether a night that isn't in this batch may wait for the next.
pub spec fn may_wait(
  offers: [Offer],
  night: Int,
  value: Value,
  limits: Limits,
  now: Moment,
) -> Bool {
  offers.size == limits.ranges
    and every offer in offers { offer.urgency(now) <= urgency(night, value, now) }
}

// Whether a night that's ready is left out only if the batch is full of ranges that are as urgent.
pub spec fn serves(offers: [Offer], rooms: [(Room, Backlog)], limits: Limits, now: Moment) -> Bool {
  every (room, pending) in rooms {
    every night: Int, value: Value {
      if is_ready(pending.entries, night, value) {
        is_offered(offers, room, night, value) or may_wait(offers, night, value, limits, now)
      }
    }
  }
}

// ## Ranks

// A night is still being sold in the Americas after its date has ended in UTC.
const days_on_sale = 2
const micros_per_day = 24h.micros()

// When a night counts as past.
pub fn end_of(night: Night) -> Moment {
  claim every now: Moment { is_past(night, now) == (result <= now) }

  Moment.epoch() + 24h * (night + days_on_sale)
}

// The earliest night that isn't past.
pub fn first_on_sale(now: Moment) -> Int {
  claim every night: Int { (night < result) == is_past(night, now) }

  now.micros().floor_div(micros_per_day) - days_on_sale + 1
}

table tier(is_past: Bool, is_closure: Bool) -> Int {
  false | true  => 0
  false | false => 1
  true  | true  => 2
  true  | false => 3
}

fn rank(change: Change, on_sale: Int) -> Rank {
  (tier(change.nights.first < on_sale, change.value is :closed), change.nights.first)
}

spec fn is_split(change: Change, on_sale: Int) -> Bool {
  change.nights.last < on_sale or on_sale <= change.nights.first
}

// Past nights get ranges of their own, so a partner who rejects those still takes the rest.
fn sendable(pending: Backlog, on_sale: Int) -> List<Change> {
  claim every night: Int, value: Value {
    rates.sets(result, night, value) == is_ready(pending.entries, night, value)
  }

  claim every change in result { is_split(change, on_sale) }

  ready = pending.ready()
  var changes = List<Change>()
  for done, change in ready {
    invariant every night: Int, value: Value {
      rates.sets(changes, night, value) == rates.sets(ready[..done], night, value)
    }

    (past, coming) = change.split_at(on_sale)
    if past is some(part) { changes.push(part) }
    if coming is some(part) { changes.push(part) }
  }

  changes
}

pub spec fn rank_of(night: Int, value: Value, now: Moment) -> (Int, Int) {
  (tier(is_past(night, now), value is :closed), night)
}

// Whether this is the rank of the most urgent night that's ready, or none if there isn't one.
pub spec fn is_next_rank(rank: Rank?, entries: [Entry], now: Moment) -> Bool {
  (every night: Int, value: Value {
    if is_ready(entries, night, value) {
      rank is some((level, first)) and (level, first) <= rank_of(night, value, now)
    }
  })
    and if rank is some((level, first)) {
      any value: Value {
        is_ready(entries, first, value) and level == rank_of(first, value, now).0
      }
    }
}

// Returns the rank of the first range that this backlog would send, if any is ready.
pub fn next_rank(pending: Backlog, now: Moment) -> Rank? {
  claim is_next_rank(result, pending.entries, now)

  on_sale = first_on_sale(now)
  changes = sendable(pending, on_sale)
  best = try changes.min_by(change => rank(change, on_sale))
  rank(best, on_sale)
}

// ## Picking

// Returns the most urgent ranges of these rooms, in order. A range that's too long is cut, and its
// remainder competes with the others from its own first night. Ties go by the rooms' names.
pub fn pick(rooms: [(Room, Backlog)], limits: Limits, now: Moment) -> List<Offer> {
  require every i in 1..rooms.size { rooms[i - 1].0 < rooms[i].0 }

  claim is_well_formed(result, limits, now) and serves(result, rooms, limits, now)
  claim every offer in result {
    any (room, pending) in rooms {
      room == offer.room and every night: Int {
        if offer.change.nights.has(night) { is_ready(pending.entries, night, offer.change.value) }
      }
    }
  }

  proof rising_names_differ(rooms)
  on_sale = first_on_sale(now)
  picked = in_order(most_urgent(rooms, limits, on_sale))

  offers = picked.map(it => Offer { room: rooms[it.room].0, change: it.change })
  prove every room: Int, night: Int, value: Value {
    if covers(picked, room, night, value) { is_offered(offers, rooms[room].0, night, value) }
  }

  prove every room in 0..rooms.size {
    every night: Int, value: Value {
      is_ready_in(rooms, room, night, value) == is_ready(rooms[room].1.entries, night, value)
    }
  }

  offers
}
