import sim
import tasks
import ./helpers { change, every_day, range_of, weekends, workdays }
import ./nights { Weekdays }

fn backlog_of(changes: [Change]) -> Backlog {
  var backlog = Backlog()
  for next in changes { backlog.set(next) }
  backlog
}

fn Backlog.changes(self) -> List<Change> {
  @entries
    .map(entry => Change { nights: entry.nights, value: entry.value })
    .sorted_by(it => (it.nights.first, Int(it.value.field())))
}

test "a newer price is cut out of the middle of an older one" {
  expect backlog_of([change(0, 30, :price(100)), change(10, 12, :price(120))]).changes()
    == [change(0, 9, :price(100)), change(10, 12, :price(120)), change(13, 30, :price(100))]
}

test "a weekend price leaves the other weekdays alone" {
  expect backlog_of([change(4, 31, :price(100)), change(0, 99, :price(120), weekends)]).changes()
    == [change(0, 99, :price(120), weekends), change(4, 31, :price(100), workdays)]
}

test "a change leaves other fields alone, and a closure and a reopening share one" {
  backlog = backlog_of([
    change(0, 9, :price(100)),
    change(0, 9, :open),
    change(0, 9, :min_stay(2)),
    change(0, 9, :closed),
  ])
  expect backlog.changes()
    == [change(0, 9, :closed), change(0, 9, :price(100)), change(0, 9, :min_stay(2))]
}

test "equal values are joined across dates and across weekdays" {
  expect backlog_of([change(0, 9, :closed), change(20, 29, :closed), change(10, 19, :closed)])
      .changes()
    == [change(0, 29, :closed)]
  expect backlog_of([change(4, 31, :closed, weekends), change(4, 31, :closed, workdays)]).changes()
    == [change(4, 31, :closed)]
}

test "filling leaves alone the nights that have a value in that field, and joins the rest" {
  var backlog =
    backlog_of([change(0, 30, :price(100)), change(10, 12, :closed), change(31, 40, :open)])
  backlog.fill([range_of(0, 30)], :open)
  expect backlog.changes() == [
    change(0, 9, :open),
    change(0, 30, :price(100)),
    change(10, 12, :closed),
    change(13, 40, :open),
  ]
}

fn Backlog.closures(self) -> Backlog {
  var closures = Backlog()
  closures.fill(@nights(), :closed)
  closures
}

const now = Moment.epoch()

test "a confirmation clears only the nights that haven't changed since they were sent" {
  var backlog = backlog_of([change(0, 30, :price(100))])
  backlog.send(change(0, 19, :price(100)), 1)
  backlog.set(change(10, 12, :price(120)))
  backlog.confirm(1)
  expect backlog.changes() == [change(10, 12, :price(120)), change(20, 30, :price(100))]
}

test "a rejected range comes back after its wait, without the nights that have changed" {
  var backlog = backlog_of([change(0, 30, :price(100))])
  backlog.send(change(0, 19, :price(100)), 1)
  backlog.set(change(0, 9, :price(120)))
  backlog.reject(1, now + 1m)
  backlog.release(now + 59s)
  expect not backlog.can_send(change(10, 19, :price(100)))

  backlog.release(now + 1m)
  expect backlog.changes() == [change(0, 9, :price(120)), change(10, 30, :price(100))]
  expect backlog.can_send(change(10, 30, :price(100)))
  expect not backlog.can_send(change(0, 19, :price(100)))
}

test "a range that straddles a forgotten date keeps its number or its retry time" {
  status = each(Status.waiting, Status.sent(7), Status.rejected(now + 1m))
  var backlog = backlog_of([change(0, 9, :closed), change(0, 30, :price(100), weekends)])
  backlog.entries = with_status(backlog.entries, status)
  backlog.forget(11)
  expect backlog.entries
    == [Entry { nights: range_of(16, 30, weekends), value: :price(100), status }]
}

test "what's left after forgetting is joined" {
  var backlog = backlog_of([change(4, 59, :closed, weekends), change(32, 59, :closed, workdays)])
  expect backlog.entries.size == 2
  backlog.forget(32)
  expect backlog.changes() == [change(32, 59, :closed)]
}

test "a reopening is held for just the nights whose price is waiting, sent or rejected" {
  var backlog = backlog_of([change(10, 19, :price(100)), change(0, 19, :open)])
  expect backlog.ready() == [change(10, 19, :price(100)), change(0, 9, :open)]

  backlog.send(change(10, 19, :price(100)), 1)
  expect backlog.ready() == [change(0, 9, :open)]
  backlog.reject(1, now + 1m)
  expect backlog.ready() == [change(0, 9, :open)]
  expect not backlog.can_send(change(0, 10, :open))

  backlog.release(now + 1m)
  backlog.send(change(10, 19, :price(100)), 2)
  backlog.confirm(2)
  expect backlog.ready() == [change(0, 19, :open)]
}

test "what's left of a reopening is joined" {
  backlog = backlog_of([change(4, 22, :open), change(4, 22, :price(100), weekends)])
  expect backlog.ready().filter(it => it.value is :open) == [change(4, 22, :open, workdays)]
}

// Few nights and values, so that generated changes often meet.
type Day = Int where 0 <= it <= 24
type Small = Int where 1 <= it <= 2

data Draft { first: Day, last: Day, weekdays: Weekdays?, price: Small }

test "no two entries overlap or could be joined" (drafts: List<Draft>) {
  var backlog = Backlog()
  for draft in drafts {
    range = Nights.of(draft.first, draft.last, draft.weekdays else every_day) else continue
    backlog.set(Change { nights: range, value: :price(draft.price) })
    backlog.expect_joined()
  }
}

test "nights that one range can hold are closed by one, however their values are split" (
  whole: Draft,
  drafts: List<Draft>,
) {
  range = Nights.of(whole.first, 24 + whole.last, whole.weekdays else every_day) else return
  var backlog = backlog_of([Change { nights: range, value: :price(0) }])
  for draft in drafts {
    weekdays = draft.weekdays else every_day
    part = Nights.of(draft.first, 2 * draft.last, weekdays) else continue
    if not part.without(range).is_empty() { continue }
    backlog.set(Change { nights: part, value: :price(draft.price) })
  }

  expect backlog.closures().changes() == [Change { nights: range, value: :closed }]
}

// ## Runs

// Whether the weekdays of these nights, which are in order, have no others between them.
fn fit_one_range(run: [Int]) -> Bool {
  days = Set.of(run.map(night => night.floor_mod(7)))
  var count = 0
  for night in run[0]..=run[run.size - 1] {
    if days.has(night.floor_mod(7)) { count += 1 }
  }

  count == run.size
}

// Goes night by night. A run ends where no night in the next seven is waiting with its value.
fn Backlog.expect_whole_runs(self) {
  var waiting = Map<Value, List<(Int, Int)>>()  // Each night, and the position of its entry.
  for index, entry in @entries {
    for night in entry.nights.first..=entry.nights.last {
      if entry.status is :waiting and entry.nights.includes(night) {
        waiting.get_or_insert(entry.value, []).push((night, index))
      }
    }
  }

  for _, unsorted in waiting {
    found = unsorted.sorted()
    var start = 0
    for end in 1..=found.size {
      if end < found.size and found[end].0 - found[end - 1].0 <= 7 { continue }
      run = found[start..end]
      expect run.all(it => it.1 == run[0].1) or not fit_one_range(run.map(it => it.0))
      start = end
    }
  }
}

// Sets each night of these ranges by itself, in any order.
fn Backlog.scatter(edit self, changes: [Change]) {
  var singles = List<Change>()
  for whole in changes {
    for night in whole.nights.first..=whole.nights.last {
      if whole.nights.includes(night) { singles.push(change(night, night, whole.value)) }
    }
  }

  while not singles.is_empty() {
    @set(singles.swap_remove(Sim.below(singles.size)))
    @expect_whole_runs()
  }
}

test "waiting nights that one range would hold are one, whichever step leaves them so" {
  simulate(() => {
    var weekdays = every_day
    for _ in 0..Sim.below(5) { weekdays[Sim.below(7)] = false }
    value = sim.one_of<Value>([:price(1), :closed, :open])
    last = 40 + Sim.below(30)
    run = change(20, last, value, weekdays)
    stray = sim.one_of([19 - Sim.below(9), 20 + Sim.below(20), last + 1 + Sim.below(9)])
    odd = change(stray, stray, value)

    // One more night may keep the run from being one range, until it's taken away.
    var backlog = Backlog()
    backlog.scatter([run, odd, change(30, 50, :min_stay(2))])
    match Sim.below(4) {
      0 => backlog.set(Change { ..odd, value: if value is :closed { :open } else { :closed } })
      1 => backlog.set(Change { ..odd, value: :price(2) })
      2 => backlog.forget(stray + 1)
      else => backlog.send(odd, 1)
    }

    backlog.expect_whole_runs()
    backlog.confirm(1)

    // Nights also come back in line together, once they've been rejected or left unanswered.
    for night in 20..70 {
      single = change(night, night, value)
      if Sim.below(2) == 0 or not backlog.can_send(single) { continue }
      backlog.send(single, night)
      if Sim.below(2) == 0 { backlog.reject(night, now) }
      backlog.expect_whole_runs()
    }

    backlog.release(now)
    backlog.expect_whole_runs()
    backlog_with(backlog.ready()).expect_whole_runs()
    backlog.closures().expect_whole_runs()
    backlog.fill([range_of(10, 80)], :open)
    backlog.expect_whole_runs()
  })
}

// ## Large backlogs

fn any_change(first: Int, last: Int) -> Change? {
  weekdays = sim.one_of<Weekdays>([every_day, every_day, workdays, weekends])
  value = sim.one_of<Value>([:price(1), :price(2), :open, :open, :closed])
  Change { nights: try Nights.of(first, last, weekdays), value }
}

// Repeats a random two weeks every four, and then writes a few changes across all of them.
fn any_backlog(size: Size) -> Backlog {
  var pattern = backlog_of([change(4, 10, :price(1))]).entries
  for _ in 0..Sim.below(4) {
    first = 4 + Sim.below(14)
    next = any_change(first, first + Sim.below(18 - first)) else continue
    status = sim.one_of<Status>([:waiting, :sent(1), :rejected(now), :rejected(now + 1h)])
    pattern = written_over(pattern, next, status)
  }

  var backlog = Backlog()
  for days in 0..28 * size.ceil_div(pattern.size) by 28 {
    for entry in pattern {
      range = entry.nights
      moved = range_of(range.first + days, range.last + days, range.weekdays)
      backlog.entries.push(Entry { ..entry, nights: moved })
    }
  }

  for _ in 0..Sim.below(3) {
    if any_change(0, 28 * size) is some(wide) { within_budget(edit backlog, it => it.set(wide)) }
  }

  backlog
}

// A test's CPU time is a count of its steps. This allows many for each entry, but not one for each
// pair of entries.
fn within_budget(edit backlog: Backlog, work: fn(edit Backlog)) {
  backlog = tasks.isolated(
    limits: tasks.Limits { cpu: :total(20us * backlog.entries.size) },
    () => {
      var draft = copy backlog
      work(edit draft)
      draft
    },
  )
}

test "whatever a backlog holds, the work on it grows in step with its size" {
  simulate(() => {
    var backlog = any_backlog(5_000)
    within_budget(edit backlog, it => { _ = it.ready() })
    within_budget(edit backlog, it => it.reject(1, now))
    within_budget(edit backlog, it => it.release(now))
    within_budget(edit backlog, it => { _ = it.ready() })
    within_budget(edit backlog, it => it.forget(Sim.below(5_000)))
  })
}

test "whatever a room holds, the work of closing and reopening it grows in step with its size" {
  simulate(() => {
    var backlog = any_backlog(1_000)
    within_budget(edit backlog, it => { _ = it.closures() })
    within_budget(edit backlog, it => it.fill(it.nights(), :open))
  })
}

test "no two entries could be joined after a step that changes many at once" {
  simulate(() => {
    var backlog = any_backlog(100)
    backlog.expect_joined()
    backlog.reject(1, now)
    backlog.expect_joined()
    backlog.release(now)
    backlog.expect_joined()
    backlog_with(backlog.ready()).expect_joined()
    backlog.forget(Sim.below(100))
    backlog.expect_joined()
    backlog.closures().expect_joined()
    backlog.fill(backlog.nights(), :open)
    backlog.expect_joined()
  })
}

fn backlog_with(changes: [Change]) -> Backlog {
  Backlog { entries: changes.map(it => Entry { nights: it.nights, value: it.value }) }
}

fn Backlog.expect_joined(self) {
  @expect_whole_runs()
  for index, one in @entries {
    for other in @entries[..index] {
      if one.value.field() != other.value.field() { continue }
      expect not one.nights.overlaps(other.nights)
      expect one.value != other.value
        or one.status != other.status
        or one.nights.joined(other.nights) is none
    }
  }
}

test "an entry that grows late in a large step is still joined to the one before it" {
  prices = List.filled_by(max_searches, index => change(200 + index, 200 + index, :price(index)))
  var backlog = backlog_with(
    prices + [
      change(4, 31, :closed),
      change(32, 87, :closed, workdays),
      change(32, 59, :closed, weekends),
      change(60, 87, :closed, weekends),
    ]
  )
  backlog.entries = with_status(backlog.entries, :sent(1))
  backlog.release(now)
  expect backlog.changes().filter(it => it.value is :closed) == [change(4, 87, :closed)]
}
