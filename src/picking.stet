// The steps of `pick`. Ranges wait in a line by rank, and are cut and joined as they're taken.
part of batch

// `room` is a position in the list that `pick` was given.
data Candidate { rank: Rank, room: Int, change: Change }

fn goes_before(a: Candidate, b: Candidate) -> Bool {
  (a.rank, a.room, Int(a.change.value.field())) < (b.rank, b.room, Int(b.change.value.field()))
}

spec fn Candidate.is_ranked(self, on_sale: Int) -> Bool {
  @rank == rank(@change, on_sale) and is_split(@change, on_sale)
}

spec fn Candidate.has(self, room: Int, night: Int, value: Value) -> Bool {
  @room == room and @change.sets(night, value)
}

spec fn covers(candidates: [Candidate], room: Int, night: Int, value: Value) -> Bool {
  any it in candidates { it.has(room, night, value) }
}

spec fn is_ready_in(rooms: [(Room, Backlog)], room: Int, night: Int, value: Value) -> Bool {
  0 <= room < rooms.size and is_ready(rooms[room].1.entries, night, value)
}

spec fn is_line(line: Heap<Candidate>, on_sale: Int) -> Bool {
  is_heap(line.items(), goes_before) and every it in line.items() { it.is_ranked(on_sale) }
}

spec fn are_picked(picked: [Candidate], days: Limit, on_sale: Int) -> Bool {
  every it in picked {
    it.is_ranked(on_sale) and it.change.nights.last - it.change.nights.first < days
  }
}

spec fn Candidate.fits(self, other: Candidate, days: Limit) -> Bool {
  @room == other.room and @rank.0 == other.rank.0 and fit_together(@change, other.change, days)
}

// Whether no two could be joined.
spec fn are_apart(picked: [Candidate], days: Limit) -> Bool {
  every i, one in picked {
    every j, other in picked { i == j or not one.fits(other, days) }
  }
}

// ## Taking ranges in order

fn in_order(take picked: List<Candidate>) -> List<Candidate> {
  claim result.size == picked.size and every it in result { picked.has(it) }
  claim every j in 0..result.size {
    every i in 0..j { result[i].rank <= result[j].rank }
  }

  claim every days: Limit {
    if are_apart(picked, days) { are_apart(result, days) }
  }

  claim every room: Int, night: Int, value: Value {
    covers(result, room, night, value) == covers(picked, room, night, value)
  }

  var sorted = picked
  sorted.sort_with(goes_before)
  sorted
}

fn most_urgent(rooms: [(Room, Backlog)], limits: Limits, on_sale: Int) -> List<Candidate> {
  claim result.size <= limits.ranges and are_picked(result, limits.days, on_sale)
  claim are_apart(result, limits.days)
  claim every room: Int, night: Int, value: Value {
    if covers(result, room, night, value) { is_ready_in(rooms, room, night, value) }
  }

  claim every room: Int, night: Int, value: Value {
    if is_ready_in(rooms, room, night, value) and not covers(result, room, night, value) {
      result.size == limits.ranges
        and every it in result { it.rank <= (tier(night < on_sale, value is :closed), night) }
    }
  }

  var line = lined_up(rooms, on_sale), picked = List<Candidate>()
  while picked.size < limits.ranges {
    invariant every it in picked {
      every later in line.items() { it.rank <= later.rank }
    }

    invariant every room: Int, night: Int, value: Value {
      (covers(picked, room, night, value) or covers(line.items(), room, night, value))
        == is_ready_in(rooms, room, night, value)
    }

    next = take_next(edit line, limits.days, on_sale) else break
    add_joined(edit picked, next, limits.days, on_sale)
  }

  picked
}

fn lined_up(rooms: [(Room, Backlog)], on_sale: Int) -> Heap<Candidate> {
  claim is_line(result, on_sale)
  claim every room: Int, night: Int, value: Value {
    covers(result.items(), room, night, value) == is_ready_in(rooms, room, night, value)
  }

  var line = Heap<Candidate>()
  for index, (_, pending) in rooms {
    spec before = line.items()
    changes = sendable(pending, on_sale)
    for done, change in changes {
      invariant every room: Int, night: Int, value: Value {
        covers(line.items(), room, night, value)
          == (covers(before, room, night, value)
            or (room == index and rates.sets(changes[..done], night, value)))
      }

      line_up(edit line, index, change, on_sale)
    }
  }

  line
}

fn line_up(edit line: Heap<Candidate>, room: Int, change: Change, on_sale: Int) {
  proved require is_line(line, on_sale) and is_split(change, on_sale)
  claim is_line(line, on_sale)
  claim every it in line.items() { it.change == change or (old line).items().has(it) }
  claim every each: Int, night: Int, value: Value {
    covers(line.items(), each, night, value)
      == (covers((old line).items(), each, night, value)
        or (each == room and change.sets(night, value)))
  }

  line.push(Candidate { rank: rank(change, on_sale), room, change }, goes_before)
}

// Takes the first days of the most urgent range, and leaves its remainder in line.
fn take_next(edit line: Heap<Candidate>, days: Limit, on_sale: Int) -> Candidate? {
  proved require is_line(line, on_sale)
  claim is_line(line, on_sale)
  claim if result is some(next) {
    are_picked([next], days, on_sale)
      and (any it in (old line).items() { it.rank == next.rank })
      and (every later in line.items() { next.rank <= later.rank })
      and every room: Int, night: Int, value: Value {
        (next.has(room, night, value) or covers(line.items(), room, night, value))
          == covers((old line).items(), room, night, value)
      }
  } else {
    line.size == 0 and old line.size == 0
  }

  best = try line.pop(goes_before)
  (head, tail) = first_days(best.change, days)
  if tail is some(change) { line_up(edit line, best.room, change, on_sale) }
  Candidate { ..best, change: head }
}

// Returns the start of a change, and the rest.
fn first_days(change: Change, days: Limit) -> (Change, Change?) {
  claim result.0.value == change.value
    and result.0.nights.first == change.nights.first
    and result.0.nights.last <= change.nights.last
  claim result.0.nights.last - result.0.nights.first + 1 <= days
  claim if result.1 is some(rest) {
    rest.value == change.value
      and change.nights.first <= rest.nights.first
      and rest.nights.last <= change.nights.last
  }

  claim every night: Int, value: Value {
    (result.0.sets(night, value) or rates.is_set(result.1, night, value))
      == change.sets(night, value)
  }

  if change.nights.last - change.nights.first < days { return (change, none) }
  (head, tail) = change.split_at(change.nights.first + days)
  (head else panic("a range has its own first night"), tail)
}

// ## Joining

// A backlog's ranges are already joined, but their pieces may fit together once they've been cut.
fn add_joined(edit picked: List<Candidate>, next: Candidate, days: Limit, on_sale: Int) {
  proved require are_picked(picked, days, on_sale) and are_picked([next], days, on_sale)
  proved require every it in picked { it.rank <= next.rank }
  claim picked.size <= old picked.size + 1 and are_picked(picked, days, on_sale)
  claim every it in picked { it.rank <= next.rank }
  claim if are_apart(old picked, days) { are_apart(picked, days) }
  claim every room: Int, night: Int, value: Value {
    covers(picked, room, night, value)
      == (covers(old picked, room, night, value) or next.has(room, night, value))
  }

  var grown = next
  while find_neighbor(picked, grown, days) is some((index, both)) {
    invariant if are_apart(old picked, days) { are_apart(picked, days) }
    invariant every room: Int, night: Int, value: Value {
      (covers(picked, room, night, value) or grown.has(room, night, value))
        == (covers(old picked, room, night, value) or next.has(room, night, value))
    }

    _ = picked.swap_remove(index)
    grown = both
  }

  picked.push(grown)
}

// Returns the position of a range that can be joined to this one, and the two together.
fn find_neighbor(picked: [Candidate], next: Candidate, days: Limit) -> (Int, Candidate)? {
  claim if result is some((index, both)) {
    0 <= index < picked.size and both.is_join_of(picked[index], next, days)
  }

  claim if result is none {
    every it in picked { not it.fits(next, days) and not next.fits(it, days) }
  }

  for index, other in picked {
    if other.joined(next, days) is some(both) { return (index, both) }
  }

  none
}

spec fn Candidate.is_join_of(self, one: Candidate, other: Candidate, days: Limit) -> Bool {
  range = @change.nights
  @room == one.room == other.room
    and @change.value == one.change.value == other.change.value
    and @rank.0 == one.rank.0 == other.rank.0
    and @rank.1 == range.first == min(one.change.nights.first, other.change.nights.first)
    and range.last == max(one.change.nights.last, other.change.nights.last)
    and range.last - range.first < days
    and every night: Int {
      range.has(night) == (one.change.nights.has(night) or other.change.nights.has(night))
    }
}

// Comparing the tiers keeps past nights apart from the rest.
fn Candidate.joined(self, other: Candidate, days: Limit) -> Candidate? {
  claim if result is some(both) { both.is_join_of(self, other, days) }
  claim if result is none { not @fits(other, days) and not other.fits(self, days) }

  // This comes first because it rules out nearly every pair in a batch of short ranges.
  (one, two) = (@change.nights, other.change.nights)
  if max(one.last, two.last) - min(one.first, two.first) >= days { return none }
  if @room != other.room or @rank.0 != other.rank.0 or @change.value != other.change.value {
    return none
  }

  both = try one.joined(two)
  Candidate { rank: (@rank.0, both.first), room: @room, change: Change { ..@change, nights: both } }
}
