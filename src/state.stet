// The saved data.
import server/saved_state
import server/store
import ./backlog { Backlog, Entry }
import ./batch { Limits, Offer }
import ./rates { Change, Room }
import ./refusal { Refusal }
import ./schedule { Scheduled }

// These quotas bound the work of one change.
const max_rooms = 50_000
const max_ranges = 1_000_000  // In all of the calendars together.
const max_ranges_per_room = 5_000

// A partner splits its own backlog by rejecting short ranges, so that has a quota too.
const max_backlog_per_room = 2 * max_ranges_per_room

// A partner's latest batch. Its ranges are numbered in order, and `rooms` has the room of each.
// Each partner has its own numbers, since a gap in them would show what its rivals collect.
data Partner { first_number: Int, rooms: List<Room> = [] }

fn Partner.next_number(self) -> Int { @first_number + @rooms.size }

pub type State {
  partners: store.Table<Text, Partner> = store.Table(),

  // Each room's latest values, kept as the backlog of a partner who has been sent nothing.
  calendars: store.Table<Room, Backlog> = store.Table(),
  range_count: Size = 0,  // In all of the calendars together.

  // By partner and room. An empty backlog has no row.
  backlogs: store.Table<(Text, Room), Scheduled, store.InMemory, schedule.Indexes> = store.Table(),

  // The next number of each partner who was removed, so that its numbers still rise if it's back.
  former_partners: store.Table<Text, Int> = store.Table(),

  // A new partner's first number, which never changes. It's over 1 only in data from when partners
  // shared a counter. That's where the counter stopped, since anyone may have had a lower number.
  starting_number: Int = 1,
}

pub State is store.Tables { starting_number as "next_number" }

pub State is saved_state.Stored {
  fn rules(_before: State, _after: State, edit _tx: saved_state.Tx) {}
}

pub const database = saved_state.Database<State>.new()

pub fn State.new() -> State { State {} }

// ## Partners

pub fn State.partner_names(self) -> List<Text> { @partners.all().keys() }

// A new partner has every room's latest values in its backlog. A known one is left alone.
pub fn State.add_partner(edit self, partner: Str) {
  if @partners.has(partner) { return }
  first_number = @former_partners.get(partner) else @starting_number
  @former_partners.remove(partner)
  @partners.insert(partner, Partner { first_number })
  for (room, calendar) in @calendars.all().to_list() {
    @backlogs.put((partner, room), Scheduled { backlog: calendar })
  }
}

pub fn State.remove_partner(edit self, partner: Str) {
  latest = @partners.get(partner) else return
  @former_partners.put(partner, latest.next_number())
  @partners.remove(partner)
  _ = @backlogs.remove_range(:under(partner))
}

fn not_enrolled() -> never {
  panic("every partner who can sign in was enrolled at startup")
}

// ## Backlogs

pub fn State.backlogs_of(self, partner: Str) -> store.Iter<(Text, Room), Scheduled> {
  @backlogs.all().under(partner)
}

fn State.backlog(self, partner: Str, room: Room) -> Backlog {
  @backlogs.get((partner, room))?.backlog else Backlog()
}

spec fn State.pending(self, partner: Text, room: Room) -> [Entry] {
  if @backlogs.row((partner, room)) is some(row) { row.backlog.entries } else { [] }
}

// Whether only this partner's backlog and latest batch have changed. It covers every field, so
// that one which is added later can't carry anything from one partner to another.
spec fn State.is_same_for_others(self, before: State, partner: Str) -> Bool {
  identical(self, State { ..before, partners: @partners, backlogs: @backlogs })
    and every other: Text, room: Room {
      other == partner
        or (identical(@backlogs.row((other, room)), before.backlogs.row((other, room)))
          and identical(@partners.row(other), before.partners.row(other)))
    }
}

fn State.edit_backlog<E>(edit self, partner: Str, room: Room, make_edit: fn(edit Backlog) fails E) {
  var pending = @backlog(partner, room)
  make_edit(edit pending)
  if pending.entries.is_empty() {
    @backlogs.remove((partner, room))
  } else {
    @backlogs.put((partner, room), Scheduled { backlog: pending })
  }
}

// Records a change from the team, and queues it for every partner.
pub fn State.set(edit self, room: Room, change: Change) {
  // No partner is left out.
  spec entry = Entry { nights: change.nights, value: change.value }
  claim if succeeds {
    every partner: Text {
      if @partners.has(partner) {
        backlog.is_written(@pending(partner, room), (old self).pending(partner, room), entry)
      }
    }
  }

  var calendar = @calendars.get(room) else Backlog()
  size_before = calendar.entries.size
  calendar.set(change)
  @calendars.put(room, calendar)
  @range_count += calendar.entries.size - size_before
  if @calendars.size() > max_rooms
      or @range_count > max_ranges
      or calendar.entries.size > max_ranges_per_room {
    fail Refusal.full
  }

  partners = @partner_names()
  for done, partner in partners {
    invariant every name: Text {
      if partners[..done].has(name) {
        backlog.is_written(@pending(name, room), (old self).pending(name, room), entry)
      } else {
        identical(@backlogs.row((name, room)), (old @backlogs).row((name, room)))
      }
    }

    @queue(partner, room, change)
  }
}

fn State.queue(edit self, partner: Text, room: Room, change: Change) {
  spec entry = Entry { nights: change.nights, value: change.value }
  claim backlog.is_written(@pending(partner, room), (old self).pending(partner, room), entry)
  claim @is_same_for_others(old self, partner)

  @edit_backlog(partner, room, pending => pending.set(change))
}

// ## Batches

pub data Numbered { number: Int, offer: Offer }

// Returns the partner's next batch. It replaces the last one, whose unanswered ranges go back in
// line.
pub fn State.fetch(edit self, partner: Str, limits: Limits, now: Moment) -> List<Numbered> {
  claim @is_same_for_others(old self, partner)

  for key in @backlogs.all_by(it => it.review_at).under(partner).through((partner, now)).keys() {
    invariant @is_same_for_others(old self, partner)

    _ = @backlogs.update(key, row => row.review(now))
  }

  // The n most urgent ranges are in the n most urgent rooms.
  urgent = @backlogs.all_by(it => it.rank).under(partner).limit(limits.ranges).keys()
  rooms = urgent.map(key => key.1).sorted().map(room => (room, @backlog(partner, room)))
  offers = batch.pick(rooms, limits, now)
  if offers.is_empty() { return [] }

  first_number = @partners.read(partner, latest => latest.next_number()) else not_enrolled()
  @partners.put(partner, Partner { first_number, rooms: offers.map(it => it.room) })
  var sent = List<Numbered>()
  for index, offer in offers {
    invariant @is_same_for_others(old self, partner)

    number = first_number + index

    // allow(slow-guard): it's the last check before a range goes out, and `send` loops anyway.
    @edit_backlog(partner, offer.room, pending => pending.send(offer.change, number))
    sent.push(Numbered { number, offer })
  }

  sent
}

// ## Answers

// An answer is late if the partner has been given a newer batch since.
pub type Timing = in_time | late

fn Partner.timing(self, number: Int, room: Room) -> Timing? {
  if 1 <= number < @first_number { return :late }
  if @rooms.get(number - @first_number) == room { :in_time } else { none }
}

fn State.timing(self, partner: Str, number: Int, room: Room) -> Timing {
  if not @calendars.has(room) { fail Refusal.missing }
  timing = @partners.read(partner, latest => latest.timing(number, room)) else not_enrolled()
  timing else fail Refusal.missing
}

pub fn State.confirm(edit self, partner: Str, number: Int, room: Room) -> Timing {
  claim @is_same_for_others(old self, partner)

  timing = @timing(partner, number, room)
  match timing {
    :in_time => @edit_backlog(partner, room, pending => pending.confirm(number))

    // The partner may have applied this range on top of a newer one, so it gets the room again.
    :late => {
      calendar = @calendars.get(room) else panic("`timing` found the room")
      @backlogs.put((partner, room), Scheduled { backlog: calendar })
    }
  }

  timing
}

pub fn State.reject(edit self, partner: Str, number: Int, room: Room, until: Moment) -> Timing {
  claim @is_same_for_others(old self, partner)

  timing = @timing(partner, number, room)
  match timing {
    :in_time => @edit_backlog(partner, room, pending => {
      if pending.entries.size > max_backlog_per_room { fail Refusal.full }
      pending.reject(number, until)
    })
    :late => {}  // Its nights are already back in line.
  }

  timing
}
