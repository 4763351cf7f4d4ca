// Plays the team and two partners at random, and compares the State with a model that keeps every
// night by itself. The model has no ranges, and calls nothing of the server's.
import sim
import tasks
import time
import ./commands
import ./helpers { change, every_day, listed, march }
import ./protocol
import ./nights { Nights, Weekdays }
import ./rates { Value }

const partner_names: List<Text> = ["sky", "sun"]
const room_names: List<Room> = ["a", "a/b", "c", "cd/a"]
const hotel_names: List<Hotel> = ["*", "a", "c", "cd"]
const night_count = 24

// A room, a night and the name of a field.
type Cell = (Text, Int, Text)

fn cell(room: Str, night: Int, value: Value) -> Cell {
  field: Text = match value {
    :price(_) => "price"
    :min_stay(_) => "minimum stay"
    :closed | :open => "availability"
  }

  (room, night, field)
}

table hotel_of(room: Str) -> Str {
  "a" or "a/b" => "a"
  "c"          => "c"
  else         => "cd"
}

fn Numbered.cells(self) -> List<Cell> {
  range = @offer.change.nights
  listed(range.first, range.last, range.weekdays)
    .map(night => cell(@offer.room, night, @offer.change.value))
}

// Whether one range of at most that many days could have just these nights, which are in order.
fn fit_one_range(nights: [Int], days: Int) -> Bool {
  var weekdays: Weekdays = [false; 7]
  for night in nights {
    weekdays[time.Date.from_day_number(night).weekday() - 1] = true
  }

  (first, last) = (nights[0], nights[nights.size - 1])
  last - first < days and listed(first, last, weekdays) == nights
}

// Where an unconfirmed cell stands.
data Pending { number: Int? = none, not_before: Moment? = none }

type ModelPartner {
  applied: Map<Cell, Value> = Map(),  // What the partner's own system has.
  pending: Map<Cell, Pending> = Map(),
  unanswered: List<Numbered> = [],
  batch_start: Int = 0,
  highest_number: Int = 0,
  hotels: Map<Text, Bool> = Map(),
  closed: Set<Cell> = Set(),     // What a withdrawal has closed.
  forgotten: Set<Cell> = Set(),  // What hasn't been queued again since a FORGET.
}

fn ModelPartner.sells(self, room: Str) -> Bool {
  @hotels.get(hotel_of(room)) else @hotels.get("*") else true
}

type World {
  state: State = State {},
  latest: Map<Cell, Value> = Map(),
  partners: Map<Text, ModelPartner> = Map(),
  now: Moment = Moment.epoch(),
  shared_count: Int = 0,  // The ranges that were sent while partners shared a counter.
}

// The value that a partner should end up with.
fn World.due(self, name: Str, key: Cell) -> Value? {
  partner = @partners[name]
  if partner.sells(key.0) and @latest.has(key) { return @latest[key] }
  if not partner.closed.has(key) { return none }
  if partner.sells(key.0) { :open } else { :closed }
}

fn World.due_cells(self, name: Str, room: Str) -> List<Cell> {
  (@latest.keys() + @partners[name].closed.keys()).filter(
    key => key.0 == room and @due(name, key) is not none
  )
}

fn World.queue_room(edit self, name: Str, room: Str) {
  @partners[name].pending.retain((key, _) => key.0 != room)
  for key in @due_cells(name, room) { @partners[name].queue(key) }
}

fn ModelPartner.queue(edit self, key: Cell) {
  @pending[key] = Pending {}
  @forgotten.swap_remove(key)
}

// A partner who is already there leaves, and comes back.
fn World.join(edit self, name: Str) {
  if @partners.has(name) {
    @state.remove_partner(name)
  } else {
    @partners[name] = ModelPartner { highest_number: @shared_count }
  }

  @state.enroll(name)
  @partners[name].batch_start = @partners[name].highest_number + 1
  for room in room_names { @queue_room(name, room) }
}

fn World.set_contract(edit self, name: Str, hotel: Hotel, is_granted: Bool) {
  @state.set_contract(name, hotel, if is_granted { :granted } else { :withdrawn })
  sold = room_names.filter(room => @partners[name].sells(room))
  @partners[name].hotels[hotel] = is_granted
  for room in room_names {
    if @partners[name].sells(room) == sold.has(room) { continue }
    if sold.has(room) and (@partners[name].highest_number > 0 or @shared_count > 0) {
      for key in @latest.keys() {
        if key.0 == room { @partners[name].closed.add(cell(room, key.1, :closed)) }
      }
    }

    @queue_room(name, room)
  }
}

fn World.update(edit self) {
  values: List<Value> = [:price(1), :price(2), :min_stay(2), :closed, :open]

  // Half of the updates crowd into one room. The rest make a small batch choose among rooms.
  room: Room = if Sim.below(2) == 0 { "c" } else { sim.one_of(room_names) }
  value = sim.one_of(values)
  first = Sim.below(night_count)
  last = first + Sim.below(night_count - first)
  var weekdays = every_day
  for _ in 0..3 * Sim.below(3) { weekdays[Sim.below(7)] = false }

  @state.set(room, Change { nights: Nights.of(first, last, weekdays) else return, value })
  for night in listed(first, last, weekdays) {
    @latest[cell(room, night, value)] = value
    for name in @partners.keys() {
      if @partners[name].sells(room) { @partners[name].queue(cell(room, night, value)) }
    }
  }
}

fn World.forget(edit self, date: Int) {
  if date > time.date(@now).day_number() - 1 {
    expect @state.forget(date, @now) fails :bad
    return
  }

  @state.forget(date, @now)
  for name in @partners.keys() {
    edit partner = @partners[name]
    partner.forgotten.extend((@latest.keys() + partner.closed.keys()).filter(key => key.1 < date))
    partner.pending.retain((key, _) => key.1 >= date)
    partner.closed.retain(key => key.1 >= date)
  }

  @latest.retain((key, _) => key.1 >= date)

  // Only what's left counts toward the quotas.
  calendars = @state.calendars.all().values()
  expect calendars.size == Set.of(@latest.keys().map(key => key.0)).size
  expect @state.range_count == calendars.sum(calendar => calendar.entries.size)
}

// Lower is more urgent.
fn World.urgency(self, name: Str, key: Cell) -> (Bool, Bool, Int) {
  yesterday = time.date(@now).day_number() - 1
  (key.1 < yesterday, @due(name, key) != :closed, key.1)
}

fn World.may_send(self, name: Str, key: Cell) -> Bool {
  pending = @partners[name].pending
  is_held = @due(name, key) == :open and pending.has((key.0, key.1, "price"))
  pending.get(key) is some(it) and it.not_before is none and not is_held
}

fn World.fetch(edit self, name: Str, limits: Limits) {
  // No rejection asks for more than a day, so a longer wait is from a clock that was ahead.
  for key in @partners[name].pending.keys() {
    until = @partners[name].pending[key].not_before else continue
    if not (@now < until <= @now + 24h) { @partners[name].pending[key] = Pending {} }
  }

  var ready = Set.of(@partners[name].pending.keys().filter(key => @may_send(name, key)))
  sent = @state.fetch(name, limits, @now)
  expect sent.size <= limits.ranges

  for range in sent {
    cells = range.cells()
    expect cells[cells.size - 1].1 - cells[0].1 < limits.days
    expect ready.all(key => @urgency(name, cells[0]) <= @urgency(name, key))
    expect range.number == @partners[name].highest_number + 1
    @partners[name].highest_number = range.number
    for key in cells {
      // Only a latest value is sent, only once in a batch, and no reopening before its price.
      expect ready.has(key) and @due(name, key) == range.offer.change.value
      ready.swap_remove(key)
      @partners[name].pending[key] = Pending { number: range.number }
    }
  }

  expect sent.size == limits.ranges or ready.is_empty()
  @expect_joined(name, sent, limits.days)
  if sent.first() is some(range) { @partners[name].batch_start = range.number }
  @partners[name].unanswered.extend(sent)
}

fn World.expect_joined(self, name: Str, sent: [Numbered], days: Int) {
  for index, one in sent {
    for other in sent[..index] {
      if one.offer.room != other.offer.room { continue }
      if one.offer.change.value != other.offer.change.value { continue }
      cells = (one.cells() + other.cells()).sorted()
      is_partly_past = @urgency(name, cells[0]).0 != @urgency(name, cells[cells.size - 1]).0
      expect is_partly_past or not fit_one_range(cells.map(key => key.1), days)
    }
  }
}

// Applies and confirms a range, or rejects it. It may be from any earlier batch.
fn World.answer(edit self, name: Str, index: Int, delay: Duration?) {
  range = @partners[name].unanswered.remove(index)
  room = range.offer.room
  is_missing = @due_cells(name, room).is_empty()
  edit partner = @partners[name]
  is_late = range.number < partner.batch_start
  unchanged = range.cells().filter(key => partner.pending.get(key)?.number == range.number)

  if is_late and is_missing {
    expect @state.reject(name, range.number, room, @now) fails :missing
    expect @state.confirm(name, range.number, room) fails :missing
    return
  }

  if delay is some(wait) {
    expect (@state.reject(name, range.number, room, @now + wait) is :late) == is_late
    if is_late { return }
    for key in unchanged { partner.pending[key] = Pending { not_before: @now + wait } }
    return
  }

  for key in range.cells() { partner.applied[key] = range.offer.change.value }
  expect (@state.confirm(name, range.number, room) is :late) == is_late
  for key in unchanged { partner.pending.swap_remove(key) }
  if is_late { @queue_room(name, room) }
}

// The team sees every room, and a partner sees those that it sells.
fn World.expect_shown(self, name: Str) {
  room = sim.one_of(room_names)
  first = Sim.below(night_count + 2) - 1
  last = first + Sim.below(night_count)
  lines = listed(first, last, every_day).filter_map(night => @shown_line(room, night))
  reply = (["OK {lines.size}"] + lines).join("\n")

  span = Span { first, last }
  expect commands.show(@state, :team, room, span) == reply
  expect commands.show(@state, :partner(name), room, span)
    == if @partners[name].sells(room) { reply } else { "OK 0" }
}

fn World.shown_line(self, room: Str, night: Int) -> Text? {
  words = ["price", "minimum stay", "availability"].filter_map(field => {
    match try @latest.get((room, night, field)) {
      :price(amount) => "price {amount}"
      :min_stay(count) => "minstay {count}"
      :closed => "closed"
      :open => "open"
    }
  })

  if words.is_empty() { return none }
  "{time.Date.from_day_number(night)} {words.join(" ")}"
}

fn World.step(edit self, has_contracts: Bool = true) {
  name = sim.one_of(@partners.keys())
  unanswered = @partners[name].unanswered.size
  match Sim.below(25) {
    0..=5 => @update()
    6..=9 => @fetch(name, Limits { ranges: 1 + Sim.below(5), days: 1 + Sim.below(night_count) })
    10..=14 if unanswered > 0 => @answer(name, unanswered - 1, none)
    15 if unanswered > 0 => @answer(name, Sim.below(unanswered), none)
    16 | 17 if unanswered > 0 => @answer(name, Sim.below(unanswered), 12h * Sim.below(3))
    18 => @now += 12h * Sim.below(4)
    19 => @now = Moment.epoch() + 12h * (Sim.below(4 * night_count) - night_count)
    20 => @forget(Sim.below(night_count + 1))
    21..=23 if has_contracts => @set_contract(name, sim.one_of(hotel_names), Sim.below(3) > 0)
    else => @join(sim.one_of(partner_names))
  }

  expect (@state.backlogs_of(name).count() == 0) == @partners[name].pending.is_empty()
  @expect_shown(name)
}

// A partner who confirms everything has an empty backlog within two batches: prices, then
// reopenings.
fn World.drain(edit self, name: Str) {
  @partners[name].unanswered.clear()
  for _ in 0..2 {
    @fetch(name, Limits { ranges: 1_000, days: night_count })
    while not @partners[name].unanswered.is_empty() { @answer(name, 0, none) }
  }

  expect @state.backlogs_of(name).count() == 0
}

fn World.expect_delivered(self, name: Str) {
  partner = @partners[name]
  for room in room_names {
    for key in @due_cells(name, room) { expect partner.applied.get(key) == @due(name, key) }
  }

  for key, value in partner.applied {
    if partner.forgotten.has(key) { continue }
    if partner.sells(key.0) {
      expect @due(name, key) == value
    } else {
      expect partner.applied.get(cell(key.0, key.1, :closed)) == :closed
    }
  }
}

fn World.settle(edit self) {
  // Whatever the clock did before, every retry is due within a day of a FETCH.
  for name in @partners.keys() { @fetch(name, Limits { ranges: 1, days: 1 }) }
  @now += 24h
  for name in @partners.keys() {
    @drain(name)
    @expect_delivered(name)
  }
}

test "every batch is what the model allows, and an empty backlog means the latest values" {
  simulate(() => {
    var world = World {}
    world.join("sun")
    for _ in 0..120 { world.step() }
    world.settle()
  })
}

// ## Quotas

// Runs one of the team's lines in the year 2000.
fn State.run_line(edit self, line: Str) {
  :command(command) = protocol.parse(line) else panic("it isn't a command")
  _ = commands.run(edit self, :team, command, Moment.epoch() + 24h * 11_000)
}

test "the calendars' ranges are counted, and an update that adds one too many is refused" {
  var state = State {}
  state.set("a", change(0, 30, :price(1)))
  state.set("a", change(10, 20, :price(2)))
  state.set("b", change(0, 30, :price(1)))
  expect state.range_count == 4

  state.range_count = max_ranges
  state.set("a", change(0, 20, :price(3)))
  state.set("c", change(0, 30, :price(1)))
  expect state.set("d", change(0, 30, :price(1))) fails :full
}

test "a new room is refused once there are too many" {
  var state = State {}
  for index in 1..max_rooms { state.calendars.put("room-{index}", Backlog()) }
  state.set("last", change(0, 30, :price(1)))
  state.set("last", change(0, 30, :price(2)))
  expect state.set("another", change(0, 30, :price(1))) fails :full
}

// Gives a partner this many more ranges of one night each, in rooms of the given size.
fn State.splinter(edit self, partner: Str, count: Size, per_room: Size) {
  whole = single_nights(per_room)
  for start in 0..count by per_room {
    pending = if count - start < per_room { single_nights(count - start) } else { whole }
    @backlogs.put((partner, "room-{start}"), Scheduled { backlog: pending })
  }
}

fn single_nights(count: Size) -> Backlog {
  var pending = Backlog()
  for night in 0..count { pending.set(change(night, night, :price(night))) }
  pending
}

test "a partner can't go on splitting its backlog by spreading it over many rooms" {
  var state = State {}
  state.add_partner("sun")
  state.set("a", change(0, 30, :price(1)))
  _ = state.fetch("sun", Limits { ranges: 1, days: 1 }, Moment.epoch())
  state.splinter("sun", 2 * max_ranges, per_room: 1_000)
  expect state.reject("sun", 1, "a", Moment.epoch() + 24h) fails :full
}

test "a REJECT is refused just while the partner's own backlog is over its quota, in any rooms" {
  per_room = each(40, 999, max_ranges_per_room)
  var state = State {}
  for name in partner_names { state.add_partner(name) }
  state.set("a", change(0, 2, :price(1)))
  for name in partner_names {
    expect state.fetch(name, Limits { ranges: 3, days: 1 }, Moment.epoch()).size == 3
  }

  later = Moment.epoch() + 24h
  state.splinter("sun", 2 * max_ranges + 1 - 3, per_room)
  expect state.reject("sun", 1, "a", later) fails :full
  expect state.reject("sky", 1, "a", later) is :in_time

  // Confirming always works, and makes room.
  expect state.confirm("sun", 3, "a") is :in_time
  expect state.reject("sun", 1, "a", later) is :in_time
}

test "a rival whose backlog is over its quota doesn't get a partner's REJECT refused" {
  var state = State {}
  for name in ["sea", "sun"] { state.add_partner(name) }
  state.set("a", change(0, 30, :price(1)))
  limits = Limits { ranges: 1, days: 1 }
  expect state.fetch("sea", limits, Moment.epoch()).size == 1
  state.splinter("sea", 2_000_000, per_room: 1_000)
  expect state.reject("sea", 1, "a", Moment.epoch() + 1m) fails :full

  expect state.fetch("sun", limits, Moment.epoch()).size == 1
  expect state.reject("sun", 1, "a", Moment.epoch() + 1m) is :in_time
}

test "whichever quota past nights have filled, forgetting them makes room" {
  (rooms, per_room, room) = each(
    (1, max_ranges_per_room, "room-0"),
    (max_rooms, 1, "new"),
    (max_ranges / 1_000, 1_000, "new"),
  )
  var state = State { range_count: rooms * per_room }
  calendar = single_nights(per_room)
  for index in 0..rooms { state.calendars.put("room-{index}", calendar) }
  closure = "SET {room} 2030-03-01 2030-03-01 MTWTFSS closed"
  var draft = copy state
  expect draft.run_line(closure) fails :full

  state.run_line("FORGET 1999-01-01")
  state.run_line(closure)
  expect (state.calendars.size(), state.range_count) == (1, 1)
}

test "nights that are forgotten no longer count toward a partner's quotas" {
  var state = State {}
  state.add_partner("sun")
  state.set("a", change(20_000, 20_030, :price(1)))
  _ = state.fetch("sun", Limits { ranges: 1, days: 99 }, Moment.epoch())
  state.splinter("sun", max_backlog, per_room: 1_000)
  expect state.reject("sun", 1, "a", Moment.epoch()) fails :full

  state.run_line("FORGET 1999-01-01")
  expect state.backlog_size("sun") == 1
  expect state.reject("sun", 1, "a", Moment.epoch()) is :in_time
}

// A test's CPU time is a count of its steps, so this doesn't depend on the machine.
test "a FETCH from a crowded room that's being reopened doesn't keep the server for long" {
  var state = State {}
  for week in 0..2_000 { state.set("a", change(14 * week, 14 * week + 6, :price(1))) }
  state.set("a", change(0, 14 * 2_000, :open))
  state.add_partner("sun")

  sent = tasks.isolated(limits: tasks.Limits { cpu: :total(50ms) }, () => {
    var draft = copy state
    draft.fetch("sun", Limits { ranges: 2, days: 99 }, Moment.epoch())
  })

  expect sent.map(it => it.offer.change) == [change(0, 6, :price(1)), change(7, 13, :open)]
}
