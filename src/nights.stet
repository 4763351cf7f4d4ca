// A range of nights: those from one date to another that fall on certain weekdays.
import time
import server/store

pub type Night = time.DayNumber

// Which days of the week are included, from Monday to Sunday.
pub type Weekdays = [Bool; 7]

// Each set of nights can be written in only one way. A range is never empty, its first and last
// nights are among its own, and each of its weekdays occurs in it.
pub type Nights {
  pub readonly first: Night,
  pub readonly last: Night,
  pub readonly weekdays: Weekdays,
} where first <= last
  claim falls_on(@weekdays, @first) and falls_on(@weekdays, @last)
  claim every day in 0..7 {
    if @weekdays[day] { first_on(day, @first) <= @last }
  }

pub Nights is Equal, store.Row

// Night 0 is a Thursday.
pub spec fn falls_on(weekdays: Weekdays, night: Int) -> Bool { weekdays[(night + 3).floor_mod(7)] }

// The first night from `start` on that falls on this day of the week.
spec fn first_on(day: Int, start: Int) -> Int { start + (day - start - 3).floor_mod(7) }

pub spec fn Nights.has(self, night: Int) -> Bool {
  @first <= night <= @last and falls_on(@weekdays, night)
}

pub spec fn is_in(nights: Nights?, night: Int) -> Bool {
  nights is some(range) and range.has(night)
}

pub spec fn is_in_any(ranges: [Nights], night: Int) -> Bool {
  any range in ranges { range.has(night) }
}

fn weekday_of(night: Int) -> Int { (night + 3).floor_mod(7) }

pub fn Nights.includes(self, night: Int) -> Bool {
  claim result == @has(night)

  @first <= night <= @last and @weekdays[weekday_of(night)]
}

// Returns none if no night from `first` to `last` falls on one of the weekdays.
pub fn Nights.of(first: Int, last: Int, weekdays: Weekdays) -> Nights? {
  claim every night: Int {
    is_in(result, night) == (first <= night <= last and falls_on(weekdays, night))
  }

  claim if result is some(range) { first <= range.first and range.last <= last }

  if not weekdays.has(true) { return none }

  var start = first, end = last
  while start <= last and not weekdays[weekday_of(start)] {
    invariant start >= first and every night in first..start { not falls_on(weekdays, night) }

    start += 1
  }

  if start > last { return none }
  while not weekdays[weekday_of(end)] {
    invariant start <= end <= last
      and every night in end + 1..=last { not falls_on(weekdays, night) }
    decreases end - start

    end -= 1
  }

  occurring =
    weekdays_where(day => weekdays[day] and (day - weekday_of(start)).floor_mod(7) <= end - start)
  Nights { first: start, last: end, weekdays: occurring }
}

fn weekdays_where(is_included: fn(Int) -> Bool) -> Weekdays {
  var weekdays: Weekdays = [false; 7]
  for day in 0..7 { weekdays[day] = is_included(day) }
  weekdays
}

// Returns the part of this range from `first` to `last`.
pub fn Nights.between(self, first: Int, last: Int) -> Nights? {
  claim every night: Int {
    is_in(result, night) == (@has(night) and first <= night <= last)
  }

  Nights.of(max(@first, first), min(@last, last), @weekdays)
}

pub fn Nights.overlaps(self, other: Nights) -> Bool {
  claim if not result {
    every night: Int { not (@has(night) and other.has(night)) }
  }

  if @last < other.first or other.last < @first { return false }
  shared = weekdays_where(day => @weekdays[day] and other.weekdays[day])
  Nights.of(max(@first, other.first), min(@last, other.last), shared) is not none
}

// Returns what's left of this range once `hole` is cut out of it, as up to three ranges.
pub fn Nights.without(self, hole: Nights) -> List<Nights> {
  claim every night: Int {
    is_in_any(result, night) == (@has(night) and not hole.has(night))
  }

  if not @overlaps(hole) { return [self] }

  spared = weekdays_where(day => @weekdays[day] and not hole.weekdays[day])
  var left = List<Nights>()
  if @between(@first, hole.first - 1) is some(before) { left.push(before) }
  if Nights.of(max(@first, hole.first), min(@last, hole.last), spared) is some(during) {
    left.push(during)
  }

  if @between(hole.last + 1, @last) is some(after) { left.push(after) }
  left
}

// Cuts `hole` out of each of the ranges.
pub fn cut(edit ranges: List<Nights>, hole: Nights) {
  claim every night: Int {
    is_in_any(ranges, night) == (is_in_any(old ranges, night) and not hole.has(night))
  }

  var left = List<Nights>()
  for range in ranges {
    if range.overlaps(hole) { left.append(range.without(hole)) } else { left.push(range) }
  }

  ranges = left
}

// Cuts all the holes out, half of them at a time. If they're in order, each half covers fewer
// dates, so a range meets only the holes that are near it.
pub fn cut_all(edit ranges: List<Nights>, holes: [Nights]) {
  decreases holes.size
  claim every night: Int {
    is_in_any(ranges, night) == (is_in_any(old ranges, night) and not is_in_any(holes, night))
  }

  if ranges.is_empty() { return }
  first = holes.min_by(hole => hole.first)?.first else return
  last = holes.max_by(hole => hole.last)?.last else return
  var near = ranges.filter(range => first <= range.last and range.first <= last)
  ranges.retain(range => range.last < first or last < range.first)
  if holes is [hole] {
    cut(edit near, hole)
  } else {
    cut_all(edit near, holes[..holes.size / 2])
    cut_all(edit near, holes[holes.size / 2..])
  }

  ranges.append(near)
}

pub fn by_date(ranges: [Nights]) -> List<Nights> {
  claim every night: Int { is_in_any(result, night) == is_in_any(ranges, night) }

  ranges.sorted_by(range => range.first)
}

// Returns the nights of all these ranges, as ranges whose dates don't overlap. It cuts the gaps out
// of their whole span, so the result doesn't keep the ranges' own splits by weekday.
pub fn union(ranges: [Nights]) -> List<Nights> {
  claim every night: Int { is_in_any(result, night) == is_in_any(ranges, night) }

  first = ranges.min_by(range => range.first)?.first else return []
  last = ranges.max_by(range => range.last)?.last else return []
  span = Nights.of(first, last, [true; 7]) else panic("a range has its own first night")
  var gaps: List<Nights> = [span], covered: List<Nights> = [span]
  cut_all(edit gaps, by_date(ranges))
  cut_all(edit covered, by_date(gaps))
  covered
}

pub spec fn Nights.is_union(self, one: Nights, other: Nights) -> Bool {
  every night: Int { @has(night) == (one.has(night) or other.has(night)) }
}

// Whether a whole week lies between the two, which is more than any one range leaves out.
pub fn Nights.is_far_before(self, other: Nights) -> Bool { other.first - @last > 7 }

// Returns the one range that has just the nights of these two, if there is one.
pub fn Nights.joined(self, other: Nights) -> Nights? {
  claim if result is some(both) {
    both.is_union(self, other)
      and both.first == min(@first, other.first)
      and both.last == max(@last, other.last)
  }

  claim if result is none {
    every whole: Nights { not whole.is_union(self, other) }
  }

  if @is_far_before(other) or other.is_far_before(self) { return none }

  both = Nights {
    first: min(@first, other.first),
    last: max(@last, other.last),
    weekdays: weekdays_where(day => @weekdays[day] or other.weekdays[day]),
  }

  rests = both.without(self)
  if rests.all(rest => rest.is_inside(other)) { both } else { none }
}

// Returns the one range that has just the nights of all these, if there is one. It may miss that
// unless they're in order of their first nights.
pub fn as_one(ranges: [Nights]) -> Nights? {
  claim if result is some(whole) {
    every night: Int { whole.has(night) == is_in_any(ranges, night) }
  }

  first = try ranges.min_by(range => range.first)?.first
  last = try ranges.max_by(range => range.last)?.last
  weekdays = weekdays_where(day => ranges.any(range => range.weekdays[day]))
  for day in 0..7 {
    if weekdays[day] and first_gap(ranges, day, first) <= last { return none }
  }

  Nights.of(first, last, weekdays)
}

// Follows one day of the week through the ranges, from `start` until it falls in none of them.
fn first_gap(ranges: [Nights], day: Int, start: Night) -> Int {
  require 0 <= day < 7

  claim every night in start..result {
    if weekday_of(night) == day { is_in_any(ranges, night) }
  }

  var next = start + (day - weekday_of(start)).floor_mod(7)
  for range in ranges {
    invariant weekday_of(next) == day and every night in start..next {
      if weekday_of(night) == day { is_in_any(ranges, night) }
    }

    if range.includes(next) { next += (range.last - next + 1).round_up(7) }
  }

  next
}

fn Nights.is_inside(self, other: Nights) -> Bool {
  claim result == every night: Int {
    if @has(night) { other.has(night) }
  }

  outside = @without(other)
  outside.is_empty()
}

// A range that has all the nights of another has its dates and its weekdays too.
proof fn spans(whole: Nights, part: Nights) {
  require every night: Int {
    if part.has(night) { whole.has(night) }
  }

  claim whole.first <= part.first and part.last <= whole.last
  claim every day in 0..7 {
    if part.weekdays[day] { whole.weekdays[day] }
  }

  prove every day in 0..7 {
    if part.weekdays[day] { whole.weekdays[day] }
  } by {
    prove part.has(first_on(day, part.first))
  }
}

// What a range has to be like if it has just the nights of these two.
pub proof fn union_shape(whole: Nights, one: Nights, other: Nights) {
  about whole.is_union(one, other)

  require whole.is_union(one, other)

  claim whole.first == min(one.first, other.first) and whole.last == max(one.last, other.last)
  claim every day in 0..7 {
    if one.weekdays[day] or other.weekdays[day] { whole.weekdays[day] }
  }

  claim other.first - one.last <= 7 and one.first - other.last <= 7

  spans(whole, one)
  spans(whole, other)
  prove if other.first - one.last > 7 { whole.has(one.last + 7) }
  prove if one.first - other.last > 7 { whole.has(other.last + 7) }
}
