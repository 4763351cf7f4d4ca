import ./helpers { every_day, listed, range_of, weekends }

// Three weeks, so that generated ranges often meet.
type Day = Int where -10 <= it <= 10

data Draft { first: Day, last: Day, weekdays: Weekdays }

fn Draft.range(self) -> Nights? { Nights.of(@first, @last, @weekdays) }

fn Nights.list(self) -> List<Int> { listed(@first, @last, @weekdays) }

// Night 4 is a Monday.
expect Nights.of(4, 8, weekends) is none
expect Nights.of(4, 400, [false; 7]) is none
expect Nights.of(5, 4, every_day) is none
expect range_of(4, 15, weekends) == range_of(9, 10)
expect range_of(0, 30).without(range_of(10, 11)) == [range_of(0, 9), range_of(12, 30)]
expect range_of(0, 9).joined(range_of(10, 30)) == range_of(0, 30)
expect range_of(0, 9).joined(range_of(11, 30)) is none
expect range_of(4, 17, weekends).joined(range_of(18, 31, weekends)) == range_of(4, 31, weekends)

test "a range has the nights that it was given, and can be written in only one way" (draft: Draft) {
  nights = listed(draft.first, draft.last, draft.weekdays)
  if nights.is_empty() {
    expect draft.range() is none
    return
  }

  expect draft.range() is some(made) and made.list() == nights and made == tightest(nights)
}

// The smallest range that has all of these nights, which are in order.
fn tightest(nights: [Int]) -> Nights {
  var weekdays: Weekdays = [false; 7]
  for night in nights {
    weekdays[time.Date.from_day_number(night).weekday() - 1] = true
  }

  Nights { first: nights[0], last: nights[nights.size - 1], weekdays }
}

test "a cut leaves each of the other nights once" (a: Draft, b: Draft) {
  whole = a.range() else return
  hole = b.range() else return
  left = whole.list().filter(night => not hole.list().has(night))
  expect whole.without(hole).flat_map(piece => piece.list()).sorted() == left
  expect whole.overlaps(hole) == (left != whole.list())
}

test "two ranges are joined whenever one range can hold just their nights" (a: Draft, b: Draft) {
  one = a.range() else return
  other = b.range() else return
  nights = Set.of(one.list() + other.list()).keys().sorted()
  expect one.joined(other)
    == if tightest(nights).list() == nights { tightest(nights) } else { none }
}

test "any number of ranges are found to be one whenever they are" (drafts: List<Draft>) {
  ranges = by_date(drafts.filter_map(draft => draft.range()))
  nights = Set.of(ranges.flat_map(it => it.list())).keys().sorted()
  is_one = not nights.is_empty() and tightest(nights).list() == nights
  expect as_one(ranges) == if is_one { tightest(nights) } else { none }
}

test "a union has each night of its ranges once" (drafts: List<Draft>) {
  ranges = drafts.filter_map(draft => draft.range())
  nights = Set.of(ranges.flat_map(it => it.list())).keys().sorted()
  expect union(ranges).flat_map(piece => piece.list()).sorted() == nights
}
