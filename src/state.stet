// The saved data.
part fetching, forgetting, selling

import server/saved_state
import server/store
import ./backlog { Backlog, Entry, Status, holds }
import ./batch { Limits, Offer }
import ./hotels { Contract, Hotel }
import ./lookup { NightRates, Span }
import ./nights { Night, Nights }
import ./rates { Change, Room, Value }
import ./refusal { Refusal }
import ./schedule { Scheduled }

// These quotas bound the work of one change.
const max_rooms = 50_000
const max_ranges = 1_000_000  // In all of the calendars together.
const max_ranges_per_room = 5_000
const max_hotels = 50_000  // That are named for one partner.

// A partner splits its own backlog by rejecting short ranges, so that has quotas too.
const max_backlog = 2 * max_ranges
const max_backlog_per_room = 2 * max_ranges_per_room

// A partner's latest batch. Its ranges are numbered in order, and `rooms` has the room of each.
// Each partner has its own numbers, since a gap in them would show what its rivals collect.
data Partner { first_number: Int, rooms: List<Room> = [] }

fn Partner.next_number(self) -> Int { @first_number + @rooms.size }

pub type State {
  partners: store.Table<Text, Partner> = store.Table(),

  // Each room's latest values, kept as the backlog of a partner who has been sent nothing.
  calendars: store.Table<Room, Backlog> = store.Table(),
  range_count: Size = 0,  // In all of the calendars together.

  // By partner and room. An empty backlog has no row.
  backlogs: store.Table<(Text, Room), Scheduled, store.InMemory, schedule.Indexes> = store.Table(),

  // By partner and hotel, which may be `*`. A partner who is removed keeps its rows.
  contracts: store.Table<(Text, Text), Contract> = store.Table(),

  // By partner and room, the nights that a withdrawal has closed. A row is never empty, and it
  // stays when its partner is removed.
  closed_nights: store.Table<(Text, Room), List<Nights>> = store.Table(),

  // The next number of each partner who was removed, so that its numbers still rise if it's back.
  former_partners: store.Table<Text, Int> = store.Table(),

  // A new partner's first number, which never changes. It's over 1 only in data from when partners
  // shared a counter. That's where the counter stopped, since anyone may have had a lower number.
  starting_number: Int = 1,

  // The partners for whom an earlier build may have withdrawn a hotel without closing it, until
  // `finish_withdrawals` has checked them. Only the keys matter, and nothing adds one.
  unchecked_partners: store.Table<Text, Int> = store.Table(),
}

pub State is store.Tables {
  starting_number as "next_number"
  unchecked_partners as "initial_numbers"
}

pub State is saved_state.Stored {
  fn rules(_before: State, _after: State, edit _tx: saved_state.Tx) {}
}

pub const database = saved_state.Database<State>.new()

pub fn State.new() -> State { State {} }

// ## Terms for claims

pub spec fn State.has_partner(self, partner: Text) -> Bool { @partners.row(partner) is not none }

pub spec fn State.has_room(self, room: Room) -> Bool { @calendars.row(room) is not none }

pub spec fn State.calendar(self, room: Room) -> [Entry] {
  if @calendars.row(room) is some(row) { row.entries } else { [] }
}

pub spec fn State.pending(self, partner: Text, room: Room) -> [Entry] {
  if @backlogs.row((partner, room)) is some(row) { row.backlog.entries } else { [] }
}

// The total of ranges that the store's index keeps under this partner's name. Claims use this and
// never `backlog_size`, so that they notice if that counts anything else.
pub spec fn State.own_total(self, partner: Text) -> Int {
  @backlogs.sum_by(it => it.range_count, partner)
}

// The number of the next range that this partner is sent, even if it has yet to be added.
pub spec fn State.next_number(self, partner: Text) -> Int {
  if @partners.row(partner) is some(latest) {
    latest.first_number + latest.rooms.size
  } else {
    @former_partners.row(partner) else @starting_number
  }
}

// The first number of the partner's latest batch, or if it has none, of its next.
pub spec fn State.first_number(self, partner: Text) -> Int {
  @partners.row(partner)?.first_number else @next_number(partner)
}

// Whether any range was sent while partners shared a counter. Nothing says to whom.
pub spec fn State.has_shared_numbers(self) -> Bool { @starting_number > 1 }

// Whether the partner may ever have been sent a range.
pub spec fn State.was_sent_any(self, partner: Text) -> Bool {
  @has_shared_numbers() or @next_number(partner) > 1
}

// Whether this number is from one of the partner's earlier batches.
pub spec fn State.is_old(self, partner: Text, number: Int) -> Bool {
  @partners.row(partner) is some(latest) and 1 <= number < latest.first_number
}

// Whether the partner's latest batch has a range with this number and room.
pub spec fn State.is_current(self, partner: Text, number: Int, room: Room) -> Bool {
  @partners.row(partner) is some(latest)
    and 0 <= number - latest.first_number < latest.rooms.size
    and latest.rooms[number - latest.first_number] == room
}

// Whether only this partner's rows have changed. It covers every field, so that one which is added
// later can't carry anything from one partner to another.
pub spec fn State.is_same_for_others(self, before: State, partner: Text) -> Bool {
  identical(self, State {
    ..before,
    partners: @partners,
    former_partners: @former_partners,
    backlogs: @backlogs,
  })
    and (every other: Text {
      other == partner
        or (identical(@partners.row(other), before.partners.row(other))
          and identical(@former_partners.row(other), before.former_partners.row(other)))
    })
    and every other: Text, room: Room {
      other == partner
        or identical(@backlogs.row((other, room)), before.backlogs.row((other, room)))
    }
}

// Whether only this partner's backlog for this room has changed.
pub spec fn State.is_same_elsewhere(self, before: State, partner: Text, room: Room) -> Bool {
  identical(self, State { ..before, backlogs: @backlogs }) and every key: (Text, Room) {
    key == (partner, room) or identical(@backlogs.row(key), before.backlogs.row(key))
  }
}

// Whether each backlog that has been edited is marked for the next FETCH to review.
pub spec fn State.keeps_schedule(self, before: State) -> Bool {
  every key: (Text, Room) {
    if @backlogs.row(key) is some(row) {
      row.is_marked() or identical(before.backlogs.row(key), some(row))
    }
  }
}

// ## Partners

pub fn State.partner_names(self) -> List<Text> { @partners.all().keys() }

// This runs at startup, for each partner that has a token.
pub fn State.enroll(edit self, partner: Text) {
  @add_partner(partner)
  @finish_withdrawals(partner)
}

// A new partner's backlog has all that it should have of every room. A known one is left alone.
pub fn State.add_partner(edit self, partner: Str) {
  claim @has_partner(partner) and @is_same_for_others(old self, partner)
  claim @keeps_schedule(old self) and @next_number(partner) == (old self).next_number(partner)
  claim if (old self).has_partner(partner) {
    identical(self, old self)
  } else {
    @first_number(partner) == @next_number(partner) and every room: Room {
      if @has_room(room) {
        @is_queued(partner, room)
      } else {
        @pending(partner, room) == (old self).pending(partner, room)
      }
    }
  }

  if @partners.has(partner) { return }
  first_number = @former_partners.get(partner) else @starting_number
  @former_partners.remove(partner)
  @partners.insert(partner, Partner { first_number })
  rooms = @calendars.all().keys()
  for done, room in rooms {
    invariant every name: Room {
      if rooms[..done].has(name) {
        @is_queued(partner, name)
      } else {
        @pending(partner, name) == (old self).pending(partner, name)
      }
    }

    @queue_room(partner, room)
  }
}

pub fn State.remove_partner(edit self, partner: Str) {
  claim not @has_partner(partner) and @is_same_for_others(old self, partner)
  claim @keeps_schedule(old self) and @next_number(partner) == (old self).next_number(partner)
  claim every room: Room { @pending(partner, room).is_empty() }

  if @partners.get(partner) is some(latest) { @former_partners.put(partner, latest.next_number()) }
  @partners.remove(partner)
  _ = @backlogs.remove_range(:under(partner))
}

fn State.has_collected(self, partner: Text) -> Bool {
  claim result == @was_sent_any(partner)

  next_number = @partners.read(partner, latest => latest.next_number()) else not_enrolled()
  @starting_number > 1 or next_number > 1
}

fn not_enrolled() -> never {
  panic("every partner who can sign in was enrolled at startup")
}

// ## Backlogs

pub fn State.backlogs_of(self, partner: Str) -> store.Iter<(Text, Room), Scheduled> {
  @backlogs.all().under(partner)
}

// Numbers of ranges.
pub data Counts { waiting: Size = 0, sent: Size = 0, rejected: Size = 0 }

fn Counts.add(edit self, entries: [Entry]) {
  claim @total() == (old self).total() + entries.size

  for entry in entries {
    match entry.status {
      :waiting => @waiting += 1
      :sent(_) => @sent += 1
      :rejected(_) => @rejected += 1
    }
  }
}

spec fn Counts.total(self) -> Int { @waiting + @sent + @rejected }

pub fn State.counts(self, partner: Str) -> Counts {
  // This is how a partner knows that its backlog is empty.
  claim (result.total() == 0) == every room: Room { @pending(partner, room).is_empty() }

  var counts = Counts {}
  for row in @backlogs_of(partner) {
    invariant every room: Room {
      if counts.total() == 0 {
        @pending(partner, room).is_empty() or _rest.rows_left().has((partner, room))
      }
    }

    invariant counts.total() == 0 or any room: Room { not @pending(partner, room).is_empty() }

    counts.add(row.value().backlog.entries)
  }

  counts
}

// The number of ranges in all of the partner's rooms together.
fn State.backlog_size(self, partner: Text) -> Size {
  claim result == @own_total(partner)

  @backlogs.sum_by(it => it.range_count, partner)
}

fn State.backlog(self, partner: Str, room: Room) -> Backlog {
  @backlogs.get((partner, room))?.backlog else Backlog()
}

fn State.edit_backlog<E>(edit self, partner: Str, room: Room, make_edit: fn(edit Backlog) fails E) {
  var pending = @backlog(partner, room)
  make_edit(edit pending)
  @put_backlog(partner, room, pending)
}

fn State.put_backlog(edit self, partner: Str, room: Room, take pending: Backlog) {
  if pending.entries.is_empty() {
    @backlogs.remove((partner, room))
  } else {
    @backlogs.put((partner, room), Scheduled { backlog: pending })
  }
}

// Whether a change has been written into its room's calendar and that room's backlog for every
// partner that sells it, and nowhere else.
pub spec fn State.is_updated(self, before: State, room: Room, change: Change) -> Bool {
  backlog.is_written(@calendar(room), before.calendar(room), change, :waiting)
    and (every other: Room {
      other == room or identical(@calendars.row(other), before.calendars.row(other))
    })
    and identical(self, State {
      ..before,
      calendars: @calendars,
      range_count: @range_count,
      backlogs: @backlogs,
    })
    and every partner: Text, other: Room {
      if other == room and @has_partner(partner) and @sells(partner, room) {
        backlog.is_written(@pending(partner, room), before.pending(partner, room), change, :waiting)
      } else {
        identical(@backlogs.row((partner, other)), before.backlogs.row((partner, other)))
      }
    }
}

// Whether writing a change into its room's calendar would take the calendars over a quota.
pub spec fn State.would_overflow(self, room: Room, change: Change) -> Bool {
  size = backlog.written_over(@calendar(room), change, :waiting).size
  @calendars.size() + (if @has_room(room) { 0 } else { 1 }) > max_rooms
    or @range_count + size - @calendar(room).size > max_ranges
    or size > max_ranges_per_room
}

// Records a change from the team, and queues it for every partner that sells its hotel.
pub fn State.set(edit self, room: Room, change: Change) {
  claim if succeeds {
    @is_updated(old self, room, change)
      and @keeps_schedule(old self)
      and @range_count - old @range_count == @calendar(room).size - (old self).calendar(room).size
  } else {
    identical(self, old self)
  }

  // It's refused only if it would go over a quota.
  claim fails == (old self).would_overflow(room, change)

  var calendar = @calendars.get(room) else Backlog()
  size_before = calendar.entries.size
  calendar.set(change)
  room_count = @calendars.size() + if @calendars.has(room) { 0 } else { 1 }
  range_count = @range_count + calendar.entries.size - size_before
  if room_count > max_rooms
      or range_count > max_ranges
      or calendar.entries.size > max_ranges_per_room {
    fail Refusal.full
  }

  @calendars.put(room, calendar)
  @range_count = range_count
  spec before = self
  partners = @partner_names().filter(partner => @is_seller(partner, room))
  for done, partner in partners {
    invariant identical(self, State { ..before, backlogs: @backlogs }) and @keeps_schedule(before)
    invariant every name: Text, other: Room {
      if other == room and partners[..done].has(name) {
        backlog.is_written(@pending(name, room), before.pending(name, room), change, :waiting)
      } else {
        identical(@backlogs.row((name, other)), before.backlogs.row((name, other)))
      }
    }

    @queue(partner, room, change)
  }
}

fn State.queue(edit self, partner: Text, room: Room, change: Change) {
  claim backlog.is_written(
    @pending(partner, room),
    (old self).pending(partner, room),
    change,
    :waiting,
  )
  claim @is_same_elsewhere(old self, partner, room) and @keeps_schedule(old self)

  @edit_backlog(partner, room, pending => pending.set(change))
}

// ## Lookups

pub fn State.latest_rates(self, room: Room, span: Span) -> List<NightRates> {
  claim lookup.is_listing(result, @calendar(room), span)

  @calendars.read(room, calendar => lookup.by_night(calendar.entries, span)) else []
}

// ## Answers

// An answer is late if the partner has been given a newer batch since.
pub type Timing = in_time | late

fn Partner.timing(self, number: Int, room: Room) -> Timing? {
  if 1 <= number < @first_number { return :late }
  if @rooms.get(number - @first_number) == room { :in_time } else { none }
}

// A range of the latest batch can be answered even if its room has been forgotten or withdrawn.
pub spec fn State.expects_answer(self, partner: Text, number: Int, room: Room) -> Bool {
  @is_current(partner, number, room) or (@is_old(partner, number) and @shows_room(partner, room))
}

fn State.timing(self, partner: Str, number: Int, room: Room) -> Timing {
  claim if @expects_answer(partner, number, room) {
    succeeds and (result is :late) == @is_old(partner, number)
  } else {
    fails :missing
  }

  timing = @partners.read(partner, latest => latest.timing(number, room)) else not_enrolled()
  if timing == :late and not @is_shown(partner, room) { fail Refusal.missing }
  timing else fail Refusal.missing
}

// Whether a confirmation has cleared just its own range, or if it was late, has queued the whole
// room again. The partner may have applied a late one on top of a newer one.
pub spec fn State.is_confirmed(
  self,
  before: State,
  partner: Text,
  number: Int,
  room: Room,
) -> Bool {
  @is_same_elsewhere(before, partner, room)
    and if before.is_old(partner, number) {
      @is_queued(partner, room)
    } else {
      backlog.is_confirmed(@pending(partner, room), before.pending(partner, room), number)
    }
}

pub fn State.confirm(edit self, partner: Str, number: Int, room: Room) -> Timing {
  claim if (old self).expects_answer(partner, number, room) {
    succeeds
      and (result is :late) == @is_old(partner, number)
      and @is_confirmed(old self, partner, number, room)
  } else {
    fails :missing and identical(self, old self)
  }

  claim @keeps_schedule(old self)

  timing = @timing(partner, number, room)
  match timing {
    :in_time => @edit_backlog(partner, room, pending => pending.confirm(number))
    :late => @queue_room(partner, room)
  }

  timing
}

// Whether a rejection has set aside just its own range. A late one's nights are already back in
// line.
pub spec fn State.is_rejected(
  self,
  before: State,
  partner: Text,
  number: Int,
  room: Room,
  until: Moment,
) -> Bool {
  @is_same_elsewhere(before, partner, room)
    and if before.is_old(partner, number) {
      identical(self, before)
    } else {
      backlog.is_rejected(@pending(partner, room), before.pending(partner, room), number, until)
    }
}

pub spec fn State.may_reject(self, partner: Text, number: Int, room: Room) -> Bool {
  @is_old(partner, number)
    or (@own_total(partner) <= max_backlog and @pending(partner, room).size <= max_backlog_per_room)
}

pub fn State.reject(edit self, partner: Str, number: Int, room: Room, until: Moment) -> Timing {
  claim if not (old self).expects_answer(partner, number, room) {
    fails :missing
  } else if not (old self).may_reject(partner, number, room) {
    fails :full
  } else {
    succeeds
      and (result is :late) == @is_old(partner, number)
      and @is_rejected(old self, partner, number, room, until)
  }

  claim if fails { identical(self, old self) }
  claim @keeps_schedule(old self)

  timing = @timing(partner, number, room)
  if timing is :in_time {
    if @backlog_size(partner) > max_backlog { fail Refusal.full }
    @edit_backlog(partner, room, pending => {
      if pending.entries.size > max_backlog_per_room { fail Refusal.full }
      pending.reject(number, until)
    })
  }

  timing
}
