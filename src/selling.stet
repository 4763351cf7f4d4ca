// Keeps the list of hotels that each partner sells, and decides what it gets of each room.
part of state

// ## Lists

// What the team last said of this hotel for this partner, if it has ever been named.
pub spec fn State.contract_of(self, partner: Text, hotel: Text) -> Contract? {
  @contracts.row((partner, hotel))
}

pub spec fn State.sells_spec(self, partner: Text, room: Room) -> Bool {
  match (@contract_of(partner, hotels.of(room)), @contract_of(partner, hotels.others)) {
    (some(named), _) => named is :granted
    (none, some(others)) => others is :granted
    (none, none) => true
  }
}

fn State.contract(self, partner: Text, hotel: Text) -> Contract {
  @contracts.get((partner, hotel)) else @contracts.get((partner, hotels.others)) else :granted
}

pub fn State.sells(self, partner: Text, room: Room) -> Bool {
  claim result == @sells_spec(partner, room)

  @contract(partner, hotels.of(room)) is :granted
}

// Whether naming this hotel would take the partner's list over its quota.
pub spec fn State.is_list_full(self, partner: Text, hotel: Hotel) -> Bool {
  hotel != hotels.others
    and @contracts.row((partner, hotel)) is none
    and @contracts.count_in(:under(partner))
      >= max_hotels + if @contracts.row((partner, hotels.others)) is none { 0 } else { 1 }
}

fn State.named_count(self, partner: Text) -> Int {
  @contracts.count_under(partner) - if @contracts.has((partner, hotels.others)) { 1 } else { 0 }
}

// Returns `*`, and then the named hotels in order.
pub fn State.hotel_list(self, partner: Text) -> List<(Text, Contract)> {
  if not @partners.has(partner) { fail Refusal.missing }

  var list: List<(Text, Contract)> = [(hotels.others, @contract(partner, hotels.others))]
  for ((_, hotel), contract) in @contracts.all().under(partner).to_list() {
    if hotel != hotels.others { list.push((hotel, contract)) }
  }

  list
}

// ## What a partner gets of a room

// Whether a withdrawal has closed this night for the partner.
pub spec fn State.was_closed(self, partner: Text, room: Room, night: Int) -> Bool {
  @closed_nights.row((partner, room)) is some(ranges) and nights.is_in_any(ranges, night)
}

pub spec fn State.has_closed_room(self, partner: Text, room: Room) -> Bool {
  @closed_nights.row((partner, room)) is not none
}

// Whether a withdrawal has closed this night, and the team has set it neither open nor closed.
pub spec fn State.may_reopen(self, partner: Text, room: Room, night: Int) -> Bool {
  @was_closed(partner, room, night) and not backlog.has_field(@calendar(room), night, :availability)
}

// Whether the partner's backlog for this room is all that it should have of it, and nothing else.
pub spec fn State.is_queued(self, partner: Text, room: Room) -> Bool {
  pending = @pending(partner, room)
  if not @sells_spec(partner, room) {
    every night: Int, value: Value, status: Status {
      holds(pending, night, value, status)
        == (value is :closed and status is :waiting and @was_closed(partner, room, night))
    }
  } else if not @has_closed_room(partner, room) {
    pending == @calendar(room)
  } else {
    every night: Int, value: Value, status: Status {
      holds(pending, night, value, status)
        == (holds(@calendar(room), night, value, status)
          or (value is :open and status is :waiting and @may_reopen(partner, room, night)))
    }
  }
}

// Replaces the partner's backlog for this room with all that it should have of it.
fn State.queue_room(edit self, partner: Text, room: Room) {
  claim @is_queued(partner, room) and @is_same_elsewhere(old self, partner, room)
  claim @keeps_schedule(old self)

  closed = @closed_nights.get((partner, room)) else []
  var whole = Backlog()
  if @sells(partner, room) {
    whole = @calendars.get(room) else panic("the caller found the room")
    whole.fill(closed, :open)
  } else {
    whole.fill(closed, :closed)
  }

  @put_backlog(partner, room, whole)
}

// Whether this room has anything for the partner: rates if it sells the hotel, or else closures.
pub spec fn State.has_anything_for_spec(self, partner: Text, room: Room) -> Bool {
  if @sells_spec(partner, room) { @has_room(room) } else { @has_closed_room(partner, room) }
}

fn State.has_anything_for(self, partner: Text, room: Room) -> Bool {
  claim result == @has_anything_for_spec(partner, room)

  if @sells(partner, room) { @calendars.has(room) } else { @closed_nights.has((partner, room)) }
}

// ## GRANT and WITHDRAW

// Whether just this line of the partner's list has changed.
pub spec fn State.has_listed(
  self,
  before: State,
  partner: Text,
  hotel: Hotel,
  contract: Contract,
) -> Bool {
  every key: (Text, Text) {
    @contracts.row(key)
      == if key == (partner, hotel) { some(contract) } else { before.contracts.row(key) }
  }
}

// Whether the room's backlog has been replaced. If the partner has stopped selling it and may ever
// have been sent a range, that's by closures for just the nights that have a value.
pub spec fn State.has_switched_room(self, before: State, partner: Text, room: Room) -> Bool {
  @is_queued(partner, room)
    and if not @sells_spec(partner, room) and @may_have_collected_spec(partner) {
      every night: Int {
        @was_closed(partner, room, night) == backlog.has_night(@calendar(room), night)
      }
    } else {
      identical(@closed_nights.row((partner, room)), before.closed_nights.row((partner, room)))
    }
}

pub spec fn State.has_same_rows(self, before: State, partner: Text, room: Room) -> Bool {
  identical(@backlogs.row((partner, room)), before.backlogs.row((partner, room)))
    and identical(@closed_nights.row((partner, room)), before.closed_nights.row((partner, room)))
}

// Whether that's so of just the rooms that the partner has started or stopped selling.
pub spec fn State.has_switched(self, before: State, partner: Text) -> Bool {
  identical(self, State {
    ..before,
    contracts: @contracts,
    closed_nights: @closed_nights,
    backlogs: @backlogs,
  })
    and every name: Text, room: Room {
      if name == partner
          and @has_room(room)
          and @sells_spec(name, room) != before.sells_spec(name, room) {
        @has_switched_room(before, name, room)
      } else {
        @has_same_rows(before, name, room)
      }
    }
}

pub fn State.set_contract(edit self, partner: Text, hotel: Hotel, contract: Contract) {
  claim if not (old self).has_partner(partner) {
    fails :missing
  } else if (old self).is_list_full(partner, hotel) {
    fails :full
  } else {
    succeeds
      and @has_listed(old self, partner, hotel, contract)
      and @has_switched(old self, partner)
  }

  claim @keeps_schedule(old self)

  if not @partners.has(partner) { fail Refusal.missing }
  is_new = hotel != hotels.others and not @contracts.has((partner, hotel))
  if is_new and @named_count(partner) >= max_hotels { fail Refusal.full }

  is_change = @contract(partner, hotel) != contract
  @contracts.put((partner, hotel), contract)
  if is_change { @switch_rooms(partner, @rooms_under(partner, hotel)) }
}

fn State.switch_rooms(edit self, partner: Text, rooms: [Room]) {
  claim identical(self, State { ..old self, closed_nights: @closed_nights, backlogs: @backlogs })
  claim @keeps_schedule(old self)
  claim every name: Text, room: Room {
    if name == partner and rooms.has(room) {
      @has_switched_room(old self, name, room)
    } else {
      @has_same_rows(old self, name, room)
    }
  }

  for next in rooms { @switch_room(partner, next) }
}

fn State.switch_room(edit self, partner: Text, room: Room) {
  claim @has_switched_room(old self, partner, room) and @keeps_schedule(old self)
  claim identical(self, State { ..old self, closed_nights: @closed_nights, backlogs: @backlogs })
  claim every name: Text, other: Room {
    (name == partner and other == room) or @has_same_rows(old self, name, other)
  }

  // Nights that an earlier withdrawal closed still have their values, so they're among these.
  if not @sells(partner, room) and @may_have_collected(partner) {
    closed =
      @calendars.read(room, calendar => calendar.nights()) else panic("the caller found the room")
    @closed_nights.put((partner, room), closed)
  }

  @queue_room(partner, room)
}

// Returns the rooms that this line of the partner's list decides.
fn State.rooms_under(self, partner: Text, hotel: Text) -> List<Room> {
  claim every room: Room {
    result.has(room)
      == (@has_room(room)
        and (hotels.of(room) == hotel
          or (hotel == hotels.others and @contract_of(partner, hotels.of(room)) is none)))
  }

  if hotel != hotels.others {
    return @calendars.all().with_prefix(hotel).keys().filter(room => hotels.of(room) == hotel)
  }

  @calendars.all().keys().filter(room => {
    its = hotels.of(room)
    its == hotels.others or not @contracts.has((partner, its))
  })
}
