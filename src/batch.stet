// Picks what a partner is sent next.
import ./backlog { Backlog, Entry, is_ready }
import ./nights { Night, Nights }
import ./rates { Change, Room, Value }

pub type Limit = Int where it >= 1

pub data Limits {
  ranges: Limit,  // The most ranges in the batch.
  days: Limit,    // The most days that one range spans, from its first night through its last.
}

pub data Offer { room: Room, change: Change }

// The lowest rank goes first. It's a tier, and then the range's first night.
pub type Rank = (Int, Night)

// ## What a batch has to be

// A night is past once the following day has ended in UTC.
pub spec fn is_past(night: Int, now: Moment) -> Bool {
  (night + 2) * 86_400_000_000 <= now.micros()
}

// Lower is more urgent, so it's closures and then the nearest stays, with past nights last.
pub spec fn urgency(night: Int, value: Value, now: Moment) -> (Bool, Bool, Int) {
  (is_past(night, now), value is not :closed, night)
}

// A range is as urgent as its first night.
pub spec fn Offer.urgency(self, now: Moment) -> (Bool, Bool, Int) {
  urgency(@change.nights.first, @change.value, now)
}

pub spec fn is_offered(offers: [Offer], room: Room, night: Int, value: Value) -> Bool {
  any offer in offers { offer.room == room and offer.change.sets(night, value) }
}

pub spec fn is_within(offers: [Offer], limits: Limits) -> Bool {
  offers.size <= limits.ranges and every offer in offers {
    offer.change.nights.last - offer.change.nights.first + 1 <= limits.days
  }
}

// No past night gets ahead by sharing a range with one that isn't, or holds that one back.
pub spec fn is_in_order(offers: [Offer], now: Moment) -> Bool {
  (every j in 0..offers.size {
    every i in 0..j { offers[i].urgency(now) <= offers[j].urgency(now) }
  })
    and every offer in offers {
      is_past(offer.change.nights.first, now) == is_past(offer.change.nights.last, now)
    }
}

// Whether one range within the limit on days could have just the nights of these two.
spec fn fit_together(one: Change, other: Change, days: Limit) -> Bool {
  one.value == other.value and any whole: Nights {
    whole.is_union(one.nights, other.nights) and whole.last - whole.first < days
  }
}

pub spec fn is_joined(offers: [Offer], limits: Limits, now: Moment) -> Bool {
  every i, one in offers {
    every j, other in offers {
      if i != j and one.room == other.room and one.urgency(now).0 == other.urgency(now).0 {
        not fit_together(one.change, other.change, limits.days)
      }
    }
  }
}

pub spec fn is_well_formed(offers: [Offer], limits: Limits, now: Moment) -> Bool {
  is_within(offers, limits) and is_in_order(offers, now) and is_joined(offers, limits, now)
}

// Whether a night that isn't in this batch may wait for the next.
pub spec fn may_wait(
  offers: [Offer],
  night: Int,
  value: Value,
  limits: Limits,
  now: Moment,
) -> Bool {
  offers.size == limits.ranges
    and every offer in offers { offer.urgency(now) <= urgency(night, value, now) }
}

// ## Ranks

// A night is still being sold in the Americas after its date has ended in UTC.
const days_on_sale = 2
const micros_per_day = 24h.micros()

// When a night counts as past.
pub fn end_of(night: Night) -> Moment {
  claim every now: Moment { is_past(night, now) == (result <= now) }

  Moment.epoch() + 24h * (night + days_on_sale)
}

// The earliest night that isn't past.
fn first_on_sale(now: Moment) -> Int {
  claim every night: Int { (night < result) == is_past(night, now) }

  now.micros().floor_div(micros_per_day) - days_on_sale + 1
}

table tier(is_past: Bool, is_closure: Bool) -> Int {
  false | true  => 0
  false | false => 1
  true  | true  => 2
  true  | false => 3
}

fn rank(change: Change, on_sale: Int) -> Rank {
  (tier(change.nights.first < on_sale, change.value is :closed), change.nights.first)
}

spec fn is_split(change: Change, on_sale: Int) -> Bool {
  change.nights.last < on_sale or on_sale <= change.nights.first
}

// Past nights get ranges of their own, so a partner who rejects those still takes the rest.
fn sendable(pending: Backlog, on_sale: Int) -> List<Change> {
  claim every night: Int, value: Value {
    rates.sets(result, night, value) == is_ready(pending.entries, night, value)
  }

  claim every change in result { is_split(change, on_sale) }

  ready = pending.ready()
  var changes = List<Change>()
  for done, change in ready {
    invariant every night: Int, value: Value {
      rates.sets(changes, night, value) == rates.sets(ready[..done], night, value)
    }

    invariant every part in changes { is_split(part, on_sale) }

    (past, coming) = change.split_at(on_sale)
    if past is some(part) { changes.push(part) }
    if coming is some(part) { changes.push(part) }
  }

  changes
}

pub spec fn rank_of(night: Int, value: Value, now: Moment) -> (Int, Int) {
  (tier(is_past(night, now), value is :closed), night)
}

// Whether this is the rank of the most urgent night that's ready, or none if there isn't one.
pub spec fn is_next_rank(rank: Rank?, entries: [Entry], now: Moment) -> Bool {
  (every night: Int, value: Value {
    if is_ready(entries, night, value) {
      rank is some((level, first)) and (level, first) <= rank_of(night, value, now)
    }
  })
    and if rank is some((level, first)) {
      any value: Value {
        is_ready(entries, first, value) and level == rank_of(first, value, now).0
      }
    }
}

// Returns the rank of the first range that this backlog would send, if any is ready.
pub fn next_rank(pending: Backlog, now: Moment) -> Rank? {
  claim is_next_rank(result, pending.entries, now)

  on_sale = first_on_sale(now)
  changes = sendable(pending, on_sale)
  best = try changes.min_by(change => rank(change, on_sale))
  prove rates.sets(changes, best.nights.first, best.value)
  rank(best, on_sale)
}

// ## Picking

// `room` is a position in the list that `pick` was given.
data Candidate { rank: Rank, room: Int, change: Change }

fn goes_before(a: Candidate, b: Candidate) -> Bool {
  (a.rank, a.room, Int(a.change.value.field())) < (b.rank, b.room, Int(b.change.value.field()))
}

spec fn Candidate.is_ranked(self, on_sale: Int) -> Bool {
  @rank == rank(@change, on_sale) and is_split(@change, on_sale)
}

spec fn Candidate.has(self, room: Int, night: Int, value: Value) -> Bool {
  @room == room and @change.sets(night, value)
}

spec fn covers(candidates: [Candidate], room: Int, night: Int, value: Value) -> Bool {
  any it in candidates { it.has(room, night, value) }
}

spec fn is_ready_in(rooms: [(Room, Backlog)], room: Int, night: Int, value: Value) -> Bool {
  0 <= room < rooms.size and is_ready(rooms[room].1.entries, night, value)
}

spec fn is_line(line: Heap<Candidate>, on_sale: Int) -> Bool {
  is_heap(line.items(), goes_before) and every it in line.items() { it.is_ranked(on_sale) }
}

spec fn are_picked(picked: [Candidate], days: Limit, on_sale: Int) -> Bool {
  every it in picked {
    it.is_ranked(on_sale) and it.change.nights.last - it.change.nights.first < days
  }
}

spec fn Candidate.fits(self, other: Candidate, days: Limit) -> Bool {
  @room == other.room and @rank.0 == other.rank.0 and fit_together(@change, other.change, days)
}

spec fn are_apart(picked: [Candidate], days: Limit) -> Bool {
  every i, one in picked {
    every j, other in picked { i == j or not one.fits(other, days) }
  }
}

proof fn rising_names_differ(rooms: [(Room, Backlog)]) {
  require every i in 1..rooms.size { rooms[i - 1].0 < rooms[i].0 }
  claim every j in 0..rooms.size {
    every i in 0..j { rooms[i].0 < rooms[j].0 }
  }
}

// Whether a night that's ready is left out only if the batch is full of ranges that are as urgent.
pub spec fn serves(offers: [Offer], rooms: [(Room, Backlog)], limits: Limits, now: Moment) -> Bool {
  every (room, pending) in rooms {
    every night: Int, value: Value {
      if is_ready(pending.entries, night, value) {
        is_offered(offers, room, night, value) or may_wait(offers, night, value, limits, now)
      }
    }
  }
}

pub spec fn has_as_urgent(entries: [Entry], night: Int, value: Value, now: Moment) -> Bool {
  any other: Int, its: Value {
    is_ready(entries, other, its) and urgency(other, its, now) <= urgency(night, value, now)
  }
}

// If each of n rooms has something as urgent as this night, it needn't be in a batch of n.
pub proof fn fills_up(
  rooms: [(Room, Backlog)],
  offers: [Offer],
  night: Int,
  value: Value,
  limits: Limits,
  now: Moment,
) {
  require rooms.size == limits.ranges and every i in 1..rooms.size { rooms[i - 1].0 < rooms[i].0 }
  require is_within(offers, limits)
    and is_in_order(offers, now)
    and serves(offers, rooms, limits, now)
  require every (_, pending) in rooms { has_as_urgent(pending.entries, night, value, now) }
  claim may_wait(offers, night, value, limits, now)

  if not may_wait(offers, night, value, limits, now) {
    // Each room would have a range of its own among fewer than n.
    end = offers.find_where(offer => urgency(night, value, now) < offer.urgency(now))
      else offers.size
    names = offers[..end].map(offer => offer.room)
    prove end < rooms.size
    prove every (room, pending) in rooms { names.has(room) } by {
      prove every other: Int, its: Value {
        if is_ready(pending.entries, other, its)
            and urgency(other, its, now) <= urgency(night, value, now) {
          names.has(room)
        }
      } by {
        prove is_offered(offers, room, other, its)
        prove every at, offer in offers {
          if offer.room == room and offer.change.sets(other, its) { at < end and names[at] == room }
        }
      }
    }

    rising_names_differ(rooms)
    pigeonhole(rooms, it => it.0, names)
  }
}

// Returns the most urgent ranges of these rooms, in order. A range that's too long is cut, and its
// remainder competes with the others from its own first night. Ties go by the rooms' names.
pub fn pick(rooms: [(Room, Backlog)], limits: Limits, now: Moment) -> List<Offer> {
  require every i in 1..rooms.size { rooms[i - 1].0 < rooms[i].0 }

  claim is_well_formed(result, limits, now) and serves(result, rooms, limits, now)
  claim every offer in result {
    any (room, pending) in rooms {
      room == offer.room and every night: Int {
        if offer.change.nights.has(night) { is_ready(pending.entries, night, offer.change.value) }
      }
    }
  }

  proof rising_names_differ(rooms)
  on_sale = first_on_sale(now)
  picked = in_order(most_urgent(rooms, limits, on_sale))
  prove every it in picked {
    covers(picked, it.room, it.change.nights.first, it.change.value)
  }

  offers = picked.map(it => Offer { room: rooms[it.room].0, change: it.change })
  prove every room: Int, night: Int, value: Value {
    if covers(picked, room, night, value) { is_offered(offers, rooms[room].0, night, value) }
  }

  prove every room in 0..rooms.size {
    every night: Int, value: Value {
      is_ready_in(rooms, room, night, value) == is_ready(rooms[room].1.entries, night, value)
    }
  }

  offers
}

fn in_order(take picked: List<Candidate>) -> List<Candidate> {
  claim result.size == picked.size and every it in result { picked.has(it) }
  claim every j in 0..result.size {
    every i in 0..j { result[i].rank <= result[j].rank }
  }

  claim every days: Limit {
    if are_apart(picked, days) { are_apart(result, days) }
  }

  claim every room: Int, night: Int, value: Value {
    covers(result, room, night, value) == covers(picked, room, night, value)
  }

  var sorted = picked
  sorted.sort_with(goes_before)
  sorted
}

fn most_urgent(rooms: [(Room, Backlog)], limits: Limits, on_sale: Int) -> List<Candidate> {
  claim result.size <= limits.ranges and are_picked(result, limits.days, on_sale)
  claim are_apart(result, limits.days)
  claim every room: Int, night: Int, value: Value {
    if covers(result, room, night, value) { is_ready_in(rooms, room, night, value) }
  }

  claim every room: Int, night: Int, value: Value {
    if is_ready_in(rooms, room, night, value) and not covers(result, room, night, value) {
      result.size == limits.ranges
        and every it in result { it.rank <= (tier(night < on_sale, value is :closed), night) }
    }
  }

  var line = lined_up(rooms, on_sale), picked = List<Candidate>()
  while picked.size < limits.ranges {
    invariant is_line(line, on_sale)
    invariant picked.size <= limits.ranges and are_picked(picked, limits.days, on_sale)
    invariant are_apart(picked, limits.days)
    invariant every it in picked {
      every later in line.items() { it.rank <= later.rank }
    }

    invariant every room: Int, night: Int, value: Value {
      (covers(picked, room, night, value) or covers(line.items(), room, night, value))
        == is_ready_in(rooms, room, night, value)
    }

    next = take_next(edit line, limits.days, on_sale) else break
    add_joined(edit picked, next, limits.days, on_sale)
  }

  picked
}

fn lined_up(rooms: [(Room, Backlog)], on_sale: Int) -> Heap<Candidate> {
  claim is_line(result, on_sale)
  claim every room: Int, night: Int, value: Value {
    covers(result.items(), room, night, value) == is_ready_in(rooms, room, night, value)
  }

  var line = Heap<Candidate>()
  for index, (_, pending) in rooms {
    invariant is_line(line, on_sale)
    invariant every room: Int, night: Int, value: Value {
      covers(line.items(), room, night, value)
        == (room < index and is_ready_in(rooms, room, night, value))
    }

    spec before = line.items()
    changes = sendable(pending, on_sale)
    for done, change in changes {
      invariant is_line(line, on_sale)
      invariant every room: Int, night: Int, value: Value {
        covers(line.items(), room, night, value)
          == (covers(before, room, night, value)
            or (room == index and rates.sets(changes[..done], night, value)))
      }

      line_up(edit line, index, change, on_sale)
    }
  }

  line
}

fn line_up(edit line: Heap<Candidate>, room: Int, change: Change, on_sale: Int) {
  proved require is_line(line, on_sale) and is_split(change, on_sale)
  claim is_line(line, on_sale)
  claim every it in line.items() { it.change == change or (old line).items().has(it) }
  claim every each: Int, night: Int, value: Value {
    covers(line.items(), each, night, value)
      == (covers((old line).items(), each, night, value)
        or (each == room and change.sets(night, value)))
  }

  line.push(Candidate { rank: rank(change, on_sale), room, change }, goes_before)
}

// Takes the first days of the most urgent range, and leaves its remainder in line.
fn take_next(edit line: Heap<Candidate>, days: Limit, on_sale: Int) -> Candidate? {
  proved require is_line(line, on_sale)
  claim is_line(line, on_sale)
  claim if result is some(next) {
    are_picked([next], days, on_sale)
      and (any it in (old line).items() { it.rank == next.rank })
      and (every later in line.items() { next.rank <= later.rank })
      and every room: Int, night: Int, value: Value {
        (next.has(room, night, value) or covers(line.items(), room, night, value))
          == covers((old line).items(), room, night, value)
      }
  } else {
    line.size == 0 and old line.size == 0
  }

  best = try line.pop(goes_before)
  (head, tail) = first_days(best.change, days)
  if tail is some(change) { line_up(edit line, best.room, change, on_sale) }
  Candidate { ..best, change: head }
}

// Returns the start of a change, and the rest.
fn first_days(change: Change, days: Limit) -> (Change, Change?) {
  claim result.0.value == change.value
    and result.0.nights.first == change.nights.first
    and result.0.nights.last <= change.nights.last
  claim result.0.nights.last - result.0.nights.first + 1 <= days
  claim if result.1 is some(rest) {
    rest.value == change.value
      and change.nights.first <= rest.nights.first
      and rest.nights.last <= change.nights.last
  }

  claim every night: Int, value: Value {
    (result.0.sets(night, value) or rates.is_set(result.1, night, value))
      == change.sets(night, value)
  }

  if change.nights.last - change.nights.first < days { return (change, none) }
  (head, tail) = change.split_at(change.nights.first + days)
  (head else panic("a range has its own first night"), tail)
}

// ## Joining

// A backlog's ranges are already joined, but their pieces may fit together once they've been cut.
fn add_joined(edit picked: List<Candidate>, next: Candidate, days: Limit, on_sale: Int) {
  proved require are_picked(picked, days, on_sale) and are_picked([next], days, on_sale)
  proved require every it in picked { it.rank <= next.rank }
  claim picked.size <= old picked.size + 1 and are_picked(picked, days, on_sale)
  claim every it in picked { it.rank <= next.rank }
  claim if are_apart(old picked, days) { are_apart(picked, days) }
  claim every room: Int, night: Int, value: Value {
    covers(picked, room, night, value)
      == (covers(old picked, room, night, value) or next.has(room, night, value))
  }

  var grown = next
  while find_neighbor(picked, grown, days) is some((index, both)) {
    invariant picked.size <= old picked.size
      and are_picked(picked, days, on_sale)
      and are_picked([grown], days, on_sale)
    invariant if are_apart(old picked, days) { are_apart(picked, days) }
    invariant grown.rank <= next.rank and every it in picked { it.rank <= next.rank }
    invariant every room: Int, night: Int, value: Value {
      (covers(picked, room, night, value) or grown.has(room, night, value))
        == (covers(old picked, room, night, value) or next.has(room, night, value))
    }

    _ = picked.swap_remove(index)
    grown = both
  }

  picked.push(grown)
}

// Returns the position of a range that can be joined to this one, and the two together.
fn find_neighbor(picked: [Candidate], next: Candidate, days: Limit) -> (Int, Candidate)? {
  claim if result is some((index, both)) {
    0 <= index < picked.size and both.is_join_of(picked[index], next, days)
  }

  claim if result is none {
    every it in picked { not it.fits(next, days) and not next.fits(it, days) }
  }

  for index, other in picked {
    if other.joined(next, days) is some(both) { return (index, both) }
  }

  none
}

spec fn Candidate.is_join_of(self, one: Candidate, other: Candidate, days: Limit) -> Bool {
  range = @change.nights
  @room == one.room == other.room
    and @change.value == one.change.value == other.change.value
    and @rank.0 == one.rank.0 == other.rank.0
    and @rank.1 == range.first == min(one.change.nights.first, other.change.nights.first)
    and range.last == max(one.change.nights.last, other.change.nights.last)
    and range.last - range.first < days
    and every night: Int {
      range.has(night) == (one.change.nights.has(night) or other.change.nights.has(night))
    }
}

// Comparing the tiers keeps past nights apart from the rest.
fn Candidate.joined(self, other: Candidate, days: Limit) -> Candidate? {
  claim if result is some(both) { both.is_join_of(self, other, days) }
  claim if result is none { not @fits(other, days) and not other.fits(self, days) }

  if @room != other.room or @rank.0 != other.rank.0 or @change.value != other.change.value {
    return none
  }

  both = try @change.nights.joined(other.change.nights)
  if both.last - both.first >= days { return none }
  Candidate { rank: (@rank.0, both.first), room: @room, change: Change { ..@change, nights: both } }
}
