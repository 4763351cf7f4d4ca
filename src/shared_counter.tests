// These build the data that shared_counter.stet describes. The model is in state.tests.
import sim
import ./helpers { change, march }
import ./protocol

// ## Data from the first release

// Leaves just what the first release would have saved, and starts on that.
fn World.upgrade(edit self) {
  @shared_count = @partners.values().sum(partner => partner.highest_number)
  away = @partners.keys().filter(_ => Sim.below(2) == 0)
  for name in away { @state.remove_partner(name) }
  @state = State {
    partners: copy @state.partners,
    calendars: copy @state.calendars,
    range_count: @state.range_count,
    backlogs: copy @state.backlogs,
    starting_number: @shared_count + 1,
  }

  for name in away {
    @partners[name].highest_number = @shared_count
    @join(name)
  }
}

test "the model holds in data that the first release began, whoever it had removed" {
  simulate(() => {
    var world = World {}
    world.join("sun")
    for _ in 0..Sim.below(60) { world.step(has_contracts: false) }
    world.upgrade()
    for _ in 0..Sim.below(30) { world.step() }
    world.settle()
  })
}

test "in data from when partners shared a counter, nobody's numbers fall" {
  var state = State { starting_number: 9 }
  state.partners.put("sun", Partner { first_number: 4, rooms: ["a", "a"] })
  state.add_partner("sky")
  state.set("a", change(0, 30, :price(1)))
  limits = Limits { ranges: 1, days: 99 }
  expect state.fetch("sun", limits, Moment.epoch())[0].number == 6
  expect state.fetch("sky", limits, Moment.epoch())[0].number == 9
}

test "in that data, a withdrawal closes rooms for every partner, whenever it was added" {
  var state = State { starting_number: 9 }
  state.partners.put("last", Partner { first_number: 7, rooms: ["a", "a"] })
  state.partners.put("idle", Partner { first_number: 1 })
  state.add_partner("new")
  state.set("a", change(0, 30, :price(1)))
  is_back = each(false, true)
  for name in ["last", "idle", "new"] {
    if is_back {
      state.remove_partner(name)
      state.add_partner(name)
    }

    state.set_contract(name, "a", :withdrawn)
    expect state.counts(name).waiting == 1
  }
}

// The first release has sent sun March's price and its reopening, as 1 and 2. Removing sun has then
// left no trace of it.
fn first_release_data() -> State {
  var state = State { starting_number: 3 }
  state.partners.put("sea", Partner { first_number: 1 })
  for value in ["price 9000", "open"] { state.run_line("SET a/d {march} {value}") }
  state
}

fn State.next_batch(edit self, partner: Str) -> List<Text> {
  sent = @fetch(partner, Limits { ranges: 10, days: 999 }, Moment.epoch())
  sent.map(range => protocol.range_line(range.number, range.offer))
}

test "a withdrawal closes the nights that the first release sent to a partner that it then removed" {
  var state = first_release_data()
  for name in ["sun", "sky"] {
    state.add_partner(name)
    state.run_line("WITHDRAW {name} a")
    expect state.next_batch(name) == ["3 a/d {march} closed"]
  }
}

// ## Withdrawals that were missed

// One of the first builds with WITHDRAW has then added sun, and its withdrawal closed nothing.
fn missed_withdrawal(hotel: Hotel) -> State {
  var state = first_release_data()
  state.partners.put("sun", Partner { first_number: 3 })
  state.unchecked_partners.put("sun", 3)
  state.contracts.put(("sun", hotel), :withdrawn)
  state
}

test "a withdrawal that was left without closures gets them at startup, just once" {
  var state = missed_withdrawal(each("a", "*"))
  if each(false, true) { state.remove_partner("sun") }
  state.enroll("sun")
  expect state.next_batch("sun") == ["3 a/d {march} closed"]
  expect state.confirm("sun", 3, "a/d") is :in_time

  state.run_line("SET a/new 2030-04-01 2030-04-30 MTWTFSS price 1")
  state.enroll("sun")
  expect state.next_batch("sun") == []
}

test "whatever such a partner's list says, just the rooms that it doesn't sell are closed" {
  var state = State { starting_number: 3 }, model = ModelPartner {}
  for room in room_names { state.set(room, change(0, 30, :price(1))) }
  state.former_partners.put("sun", 3)
  state.unchecked_partners.put("sun", 3)
  for hotel in hotel_names {
    contract = each<Contract?>(none, :granted, :withdrawn) else continue
    state.contracts.put(("sun", hotel), contract)
    model.hotels[hotel] = contract is :granted
  }

  state.enroll("sun")
  for room in room_names {
    expect state.backlog("sun", room).entries.map(entry => entry.value)
      == [if model.sells(room) { :price(1) } else { :closed }]
  }
}

test "no other withdrawal closes the rooms that were added after it" {
  hotel = each<Hotel>("a", "*")
  (starting_number, has_fetched) = each((1, false), (1, true), (3, true))
  var state = State { starting_number }
  state.enroll("sun")
  state.unchecked_partners.put("sun", starting_number)
  state.run_line("SET a/d {march} open")
  if has_fetched { expect state.next_batch("sun").size == 1 }
  state.run_line("WITHDRAW sun {hotel}")
  state.run_line("SET a/new 2030-04-01 2030-04-30 MTWTFSS price 1")

  counts = state.counts("sun")
  state.enroll("sun")
  expect state.counts("sun") == counts
}
