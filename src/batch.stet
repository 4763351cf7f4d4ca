// Picks what a partner is sent next.
import time
import ./backlog { Backlog }
import ./nights { Night }
import ./rates { Change, Room }

pub type Limit = Int where it >= 1

pub data Limits {
  ranges: Limit,  // The most ranges in the batch.
  days: Limit,    // The most days that one range spans, from its first night through its last.
}

pub data Offer { room: Room, change: Change }

// The lowest rank goes first. It's a tier, and then the range's first night.
pub type Rank = (Int, Night)

// A night is still being sold in the Americas after its date has ended in UTC.
const time_on_sale = 48h

// When a night counts as past.
pub fn end_of(night: Night) -> Moment {
  time.Date.from_day_number(night).start_of_day() + time_on_sale
}

// The earliest night that isn't past.
fn first_on_sale(now: Moment) -> Int { time.date(now - time_on_sale).day_number() + 1 }

table tier(is_past: Bool, is_closure: Bool) -> Int {
  false | true  => 0
  false | false => 1
  true  | true  => 2
  true  | false => 3
}

fn rank(change: Change, on_sale: Int) -> Rank {
  (tier(change.nights.first < on_sale, change.value is :closed), change.nights.first)
}

// Past nights get ranges of their own, so a partner who rejects those still takes the rest.
fn sendable(pending: Backlog, on_sale: Int) -> List<Change> {
  var changes = List<Change>()
  for change in pending.ready() {
    (past, coming) = change.split_at(on_sale)
    if past is some(part) { changes.push(part) }
    if coming is some(part) { changes.push(part) }
  }

  changes
}

// Returns the rank of the first range that this backlog would send, if any is ready.
pub fn next_rank(pending: Backlog, now: Moment) -> Rank? {
  on_sale = first_on_sale(now)
  sendable(pending, on_sale).map(change => rank(change, on_sale)).min()
}

// `room` is a position in the list that `pick` was given.
data Candidate { rank: Rank, room: Int, change: Change }

fn goes_before(a: Candidate, b: Candidate) -> Bool {
  (a.rank, a.room, Int(a.change.value.field())) < (b.rank, b.room, Int(b.change.value.field()))
}

// Returns the most urgent ranges of these rooms, in order. A range that's too long is cut, and its
// remainder competes with the others from its own first night.
pub fn pick(rooms: [(Room, Backlog)], limits: Limits, now: Moment) -> List<Offer> {
  // A batch is never over the partner's limits.
  claim result.size <= limits.ranges
  claim every offer in result {
    offer.change.nights.last - offer.change.nights.first + 1 <= limits.days
  }

  on_sale = first_on_sale(now)
  var candidates = Heap<Candidate>()
  for room, (_, pending) in rooms {
    for change in sendable(pending, on_sale) {
      candidates.push(Candidate { rank: rank(change, on_sale), room, change }, goes_before)
    }
  }

  var picked = List<Candidate>()
  while picked.size < limits.ranges {
    best = candidates.pop(goes_before) else break
    (head, tail) = first_days(best.change, limits.days)
    add_joined(edit picked, Candidate { ..best, change: head }, limits.days)
    if tail is some(change) {
      candidates.push(Candidate { ..best, rank: rank(change, on_sale), change }, goes_before)
    }
  }

  picked.sort_with(goes_before)
  picked.map(it => Offer { room: rooms[it.room].0, change: it.change })
}

// A backlog's ranges are already joined, but their pieces may fit together once they've been cut.
fn add_joined(edit picked: List<Candidate>, next: Candidate, days: Limit) {
  var grown = next
  while find_neighbor(picked, grown, days) is some((index, both)) {
    _ = picked.swap_remove(index)
    grown = both
  }

  picked.push(grown)
}

// Returns the position of a range that can be joined to this one, and the two together.
fn find_neighbor(picked: [Candidate], next: Candidate, days: Limit) -> (Int, Candidate)? {
  for index, other in picked {
    if other.joined(next, days) is some(both) { return (index, both) }
  }

  none
}

// Comparing the tiers keeps past nights apart from the rest.
fn Candidate.joined(self, other: Candidate, days: Limit) -> Candidate? {
  if @room != other.room or @rank.0 != other.rank.0 or @change.value != other.change.value {
    return none
  }

  both = try @change.nights.joined(other.change.nights)
  if both.last - both.first >= days { return none }
  Candidate { rank: (@rank.0, both.first), room: @room, change: Change { ..@change, nights: both } }
}

// Returns the start of a change, and the rest.
fn first_days(change: Change, days: Limit) -> (Change, Change?) {
  claim result.0.nights.last - result.0.nights.first + 1 <= days

  if change.nights.last - change.nights.first < days { return (change, none) }
  (head, tail) = change.split_at(change.nights.first + days)
  (head else panic("a range has its own first night"), tail)
}
