// The saved tables, and the terms that claims use for them. Each request that changes them has a
// part of its own.
//
// A spec function named `f_spec` says what `f` has to find. Claims use it and never `f`, so that
// they notice a slip in `f`. Keep the two apart, however alike they look.
part answering, fetching, forgetting, partners, selling, setting, shared_counter

import server/saved_state
import server/store
import ./backlog { Backlog, Entry, Status, holds }
import ./batch { Limits, Offer }
import ./hotels { Contract, Hotel }
import ./lookup { NightRates, Span }
import ./nights { Night, Nights }
import ./rates { Change, Room, Value }
import ./refusal { Refusal }
import ./schedule { Scheduled }

// These quotas bound the work of one change.
const max_rooms = 50_000
const max_ranges = 1_000_000  // In all of the calendars together.
const max_ranges_per_room = 5_000
const max_hotels = 50_000  // That are named for one partner.

// A partner splits its own backlog by rejecting short ranges, so that has quotas too.
const max_backlog = 2 * max_ranges
const max_backlog_per_room = 2 * max_ranges_per_room

pub type State {
  partners: store.Table<Text, Partner> = store.Table(),

  // Each room's latest values, kept as the backlog of a partner who has been sent nothing.
  calendars: store.Table<Room, Backlog> = store.Table(),
  range_count: Size = 0,  // In all of the calendars together.

  // By partner and room. An empty backlog has no row.
  backlogs: store.Table<(Text, Room), Scheduled, store.InMemory, schedule.Indexes> = store.Table(),

  // By partner and hotel, which may be `*`. A partner who is removed keeps its rows.
  contracts: store.Table<(Text, Text), Contract> = store.Table(),

  // By partner and room, the nights that a withdrawal has closed. A row is never empty, and it
  // stays when its partner is removed.
  closed_nights: store.Table<(Text, Room), List<Nights>> = store.Table(),

  // The next number of each partner who was removed, so that its numbers still rise if it's back.
  former_partners: store.Table<Text, Int> = store.Table(),

  // These two matter only in older data, which shared_counter.stet explains.
  starting_number: Int = 1,  // A new partner's first number.
  unchecked_partners: store.Table<Text, Int> = store.Table(),
}

// The store finds a field by its name, so these keep the names that they were first saved under.
pub State is store.Tables {
  starting_number as "next_number"
  unchecked_partners as "initial_numbers"
}

pub State is saved_state.Stored {
  fn rules(_before: State, _after: State, edit _tx: saved_state.Tx) {}
}

pub const database = saved_state.Database<State>.new()

pub fn State.new() -> State { State {} }

// ## Terms for claims

pub spec fn State.has_partner(self, partner: Text) -> Bool { @partners.row(partner) is not none }

pub spec fn State.has_room(self, room: Room) -> Bool { @calendars.row(room) is not none }

pub spec fn State.calendar(self, room: Room) -> [Entry] {
  if @calendars.row(room) is some(row) { row.entries } else { [] }
}

pub spec fn State.pending(self, partner: Text, room: Room) -> [Entry] {
  if @backlogs.row((partner, room)) is some(row) { row.backlog.entries } else { [] }
}

// Whether only this partner's rows have changed. It covers every field, so that one which is added
// later can't carry anything from one partner to another.
pub spec fn State.is_same_for_others(self, before: State, partner: Text) -> Bool {
  identical(self, State {
    ..before,
    partners: @partners,
    former_partners: @former_partners,
    backlogs: @backlogs,
  })
    and (every other: Text {
      other == partner
        or (identical(@partners.row(other), before.partners.row(other))
          and identical(@former_partners.row(other), before.former_partners.row(other)))
    })
    and every other: Text, room: Room {
      other == partner
        or identical(@backlogs.row((other, room)), before.backlogs.row((other, room)))
    }
}

// Whether only this partner's backlog for this room has changed.
pub spec fn State.is_same_elsewhere(self, before: State, partner: Text, room: Room) -> Bool {
  identical(self, State { ..before, backlogs: @backlogs }) and every key: (Text, Room) {
    key == (partner, room) or identical(@backlogs.row(key), before.backlogs.row(key))
  }
}

// Whether each backlog that has been edited is marked for the next FETCH to review.
pub spec fn State.keeps_schedule(self, before: State) -> Bool {
  every key: (Text, Room) {
    if @backlogs.row(key) is some(row) {
      row.is_marked() or identical(before.backlogs.row(key), some(row))
    }
  }
}

// ## Backlogs

pub fn State.backlogs_of(self, partner: Str) -> store.Iter<(Text, Room), Scheduled> {
  @backlogs.all().under(partner)
}

// Numbers of ranges.
pub data Counts { waiting: Size = 0, sent: Size = 0, rejected: Size = 0 }

fn Counts.add(edit self, entries: [Entry]) {
  claim @total() == (old self).total() + entries.size

  for entry in entries {
    match entry.status {
      :waiting => @waiting += 1
      :sent(_) => @sent += 1
      :rejected(_) => @rejected += 1
    }
  }
}

spec fn Counts.total(self) -> Int { @waiting + @sent + @rejected }

pub fn State.counts(self, partner: Str) -> Counts {
  // This is how a partner knows that its backlog is empty.
  claim (result.total() == 0) == every room: Room { @pending(partner, room).is_empty() }

  var counts = Counts {}
  for row in @backlogs_of(partner) {
    invariant every room: Room {
      if counts.total() == 0 {
        @pending(partner, room).is_empty() or _rest.rows_left().has((partner, room))
      }
    }

    invariant counts.total() == 0 or any room: Room { not @pending(partner, room).is_empty() }

    counts.add(row.value().backlog.entries)
  }

  counts
}

// The total of ranges that the store's index keeps under this partner's name.
pub spec fn State.backlog_size_spec(self, partner: Text) -> Int {
  @backlogs.sum_by(it => it.range_count, partner)
}

// The number of ranges in all of the partner's rooms together.
fn State.backlog_size(self, partner: Text) -> Size {
  claim result == @backlog_size_spec(partner)

  @backlogs.sum_by(it => it.range_count, partner)
}

fn State.backlog(self, partner: Str, room: Room) -> Backlog {
  @backlogs.get((partner, room))?.backlog else Backlog()
}

fn State.edit_backlog<E>(edit self, partner: Str, room: Room, make_edit: fn(edit Backlog) fails E) {
  var pending = @backlog(partner, room)
  make_edit(edit pending)
  @put_backlog(partner, room, pending)
}

fn State.put_backlog(edit self, partner: Str, room: Room, take pending: Backlog) {
  if pending.entries.is_empty() {
    @backlogs.remove((partner, room))
  } else {
    @backlogs.put((partner, room), Scheduled { backlog: pending })
  }
}

// ## Lookups

pub fn State.latest_rates(self, room: Room, span: Span) -> List<NightRates> {
  claim lookup.is_listing(result, @calendar(room), span)

  @calendars.read(room, calendar => lookup.by_night(calendar.entries, span)) else []
}
