// Gives a partner its next batch.
part of state

pub data Numbered { number: Int, offer: Offer }

// ## What a FETCH has to do

// Whether this range sets the night's value for the same field as `value`.
pub spec fn Numbered.overwrites(self, room: Room, night: Int, value: Value) -> Bool {
  @offer.room == room and @offer.change.overwrites(night, value)
}

pub spec fn is_listed(sent: [Numbered], room: Room, night: Int, value: Value) -> Bool {
  any range in sent { range.overwrites(room, night, value) }
}

// Whether each night of each range is marked with that range's value and number, and nothing else.
pub spec fn State.has_marked(self, partner: Text, sent: [Numbered]) -> Bool {
  every range in sent {
    every night: Int, value: Value, status: Status {
      if range.overwrites(range.offer.room, night, value) {
        holds(@pending(partner, range.offer.room), night, value, status)
          == (value == range.offer.change.value and status == :sent(range.number))
      }
    }
  }
}

// Whether the nights that weren't listed are as they were, except that those which were due may be
// back in line.
pub spec fn State.has_kept(
  self,
  before: State,
  partner: Text,
  sent: [Numbered],
  now: Moment,
) -> Bool {
  every room: Room, night: Int, value: Value, status: Status {
    if not is_listed(sent, room, night, value) {
      if holds(@pending(partner, room), night, value, status) {
        holds(before.pending(partner, room), night, value, status)
          or (status is :waiting
            and backlog.is_due(before.pending(partner, room), night, value, now))
      } else if holds(before.pending(partner, room), night, value, status) {
        status.is_due(now) and holds(@pending(partner, room), night, value, :waiting)
      } else {
        true
      }
    }
  }
}

pub spec fn State.may_send(self, partner: Text, sent: [Numbered], now: Moment) -> Bool {
  every range in sent {
    every night: Int {
      if range.offer.change.nights.has(night) {
        backlog.is_sendable(
          @pending(partner, range.offer.room),
          night,
          range.offer.change.value,
          now,
        )
      }
    }
  }
}

// Whether the ranges have the partner's next numbers, and are now its latest batch, if there are
// any.
pub spec fn State.has_numbered(self, before: State, partner: Text, sent: [Numbered]) -> Bool {
  (every index, range in sent { range.number == before.next_number(partner) + index })
    and identical(@former_partners, before.former_partners)
    and if sent.is_empty() {
      identical(@partners, before.partners)
    } else {
      before.has_partner(partner)
        and @partners.row(partner) is some(latest)
        and latest.first_number == before.next_number(partner)
        and latest.rooms.size == sent.size
        and every index, range in sent { latest.rooms[index] == range.offer.room }
    }
}

pub spec fn State.is_fetched(
  self,
  before: State,
  partner: Text,
  sent: [Numbered],
  now: Moment,
) -> Bool {
  @is_same_for_others(before, partner)
    and before.may_send(partner, sent, now)
    and @has_marked(partner, sent)
    and @has_kept(before, partner, sent, now)
    and @has_numbered(before, partner, sent)
}

// Whether each of the partner's backlogs will be ranked right for a FETCH at any time.
pub spec fn State.is_on_schedule(self, partner: Text) -> Bool {
  every room: Room {
    if @backlogs.row((partner, room)) is some(row) { row.is_on_schedule() }
  }
}

pub spec fn offers_of(sent: [Numbered]) -> [Offer] { sent.map(range => range.offer) }

// Whether every night that could be sent, in any room, is either offered or may wait.
pub spec fn State.is_served_by(
  self,
  partner: Text,
  offers: [Offer],
  limits: Limits,
  now: Moment,
) -> Bool {
  every room: Room, night: Int, value: Value {
    if backlog.is_sendable(@pending(partner, room), night, value, now) {
      batch.is_offered(offers, room, night, value)
        or batch.may_wait(offers, night, value, limits, now)
    }
  }
}

// Whether each of the partner's rejected nights falls due in the 24 hours after this time.
pub spec fn State.retries_within_a_day(self, partner: Text, now: Moment) -> Bool {
  every room: Room, night: Int, value: Value, until: Moment {
    if holds(@pending(partner, room), night, value, :rejected(until)) { now < until <= now + 24h }
  }
}

pub spec fn State.is_best_batch(
  self,
  partner: Text,
  offers: [Offer],
  limits: Limits,
  now: Moment,
) -> Bool {
  batch.is_well_formed(offers, limits, now)
    and if @is_on_schedule(partner) { @is_served_by(partner, offers, limits, now) }
}

// Whether a FETCH has kept the ranks right, and left no retry overdue or over a day away.
pub spec fn State.stays_on_schedule(self, before: State, partner: Text, now: Moment) -> Bool {
  if before.is_on_schedule(partner) {
    @is_on_schedule(partner) and @retries_within_a_day(partner, now)
  }
}

// ## Fetching

// Returns the partner's next batch. It replaces the last one, whose unanswered ranges go back in
// line.
pub fn State.fetch(edit self, partner: Str, limits: Limits, now: Moment) -> List<Numbered> {
  claim @is_fetched(old self, partner, result, now)
  claim (old self).is_best_batch(partner, offers_of(result), limits, now)
  claim @stays_on_schedule(old self, partner, now)

  @review(partner, now)
  offers = @next_offers(partner, limits, now)
  sent = @send(partner, offers)
  prove offers_of(sent) == offers
  sent
}

spec fn State.is_reviewed(self, before: State, partner: Text, now: Moment) -> Bool {
  @is_same_for_others(before, partner)
    and identical(self, State { ..before, backlogs: @backlogs })
    and every room: Room {
      @pending(partner, room) == before.pending(partner, room)
        or backlog.is_released(@pending(partner, room), before.pending(partner, room), now)
    }
}

spec fn State.is_ranked(self, partner: Text, now: Moment) -> Bool {
  every room: Room {
    if @backlogs.row((partner, room)) is some(row) { row.is_ranked(now) }
  }
}

// Reviews each of the partner's backlogs whose rank may be out of date.
fn State.review(edit self, partner: Text, now: Moment) {
  claim @is_reviewed(old self, partner, now)
  claim if (old self).is_on_schedule(partner) {
    @is_on_schedule(partner) and @is_ranked(partner, now)
  }

  keys = Set.of(@keys_due(partner, now) + @keys_reviewed_after(partner, now)).keys()
  for done, key in keys {
    invariant @is_reviewed(old self, partner, now)
    invariant if (old self).is_on_schedule(partner) {
      @is_on_schedule(partner) and every room: Room {
        if @backlogs.row((partner, room)) is some(row) {
          row.is_ranked(now) or keys[done..].has((partner, room))
        }
      }
    }

    @review_room(partner, key.1, now)
  }
}

fn State.keys_due(self, partner: Text, now: Moment) -> List<(Text, Room)> {
  claim every room: Room {
    if @backlogs.row((partner, room))?.review_at is some(moment) and moment <= now {
      result.has((partner, room))
    }
  }

  @backlogs.all_by(it => it.review_at).under(partner).through((partner, now)).keys()
}

fn State.keys_reviewed_after(self, partner: Text, now: Moment) -> List<(Text, Room)> {
  claim every room: Room {
    if @backlogs.row((partner, room))?.reviewed_at is some(moment) and now < moment {
      result.has((partner, room))
    }
  }

  @backlogs.all_by(it => it.reviewed_at).after((partner, now)).under(partner).keys()
}

fn State.review_room(edit self, partner: Text, room: Room, now: Moment) {
  claim @is_same_elsewhere(old self, partner, room)
  claim backlog.is_released(@pending(partner, room), (old self).pending(partner, room), now)
  claim if @backlogs.row((partner, room)) is some(row) {
    row.is_ranked(now) and row.is_on_schedule()
  }

  _ = @backlogs.update((partner, room), row => row.review(now))
}

fn State.next_offers(self, partner: Text, limits: Limits, now: Moment) -> List<Offer> {
  claim every offer in result {
    every night: Int {
      if offer.change.nights.has(night) {
        backlog.is_ready(@pending(partner, offer.room), night, offer.change.value)
      }
    }
  }

  claim batch.is_well_formed(result, limits, now)
  claim if @is_ranked(partner, now) {
    every room: Room, night: Int, value: Value {
      if backlog.is_ready(@pending(partner, room), night, value) {
        batch.is_offered(result, room, night, value)
          or batch.may_wait(result, night, value, limits, now)
      }
    }
  }

  // The n most urgent ranges are in the n most urgent rooms.
  names = @urgent_rooms(partner, limits.ranges)
  rooms = names.map(room => (room, @backlog(partner, room)))
  offers = batch.pick(rooms, limits, now)
  prove if @is_ranked(partner, now) {
    every other: Room, night: Int, value: Value {
      if backlog.is_ready(@pending(partner, other), night, value) and not names.has(other) {
        batch.may_wait(offers, night, value, limits, now)
      }
    }
  } by {
    prove every other: Room, night: Int, value: Value {
      if backlog.is_ready(@pending(partner, other), night, value) and not names.has(other) {
        batch.may_wait(offers, night, value, limits, now)
      }
    } by {
      prove @rank(partner, other) is some(rank) and rank <= batch.rank_of(night, value, now)
      prove every (room, pending) in rooms {
        batch.has_as_urgent(pending.entries, night, value, now)
      } by {
        prove @rank(partner, room) is some(rank) and rank <= batch.rank_of(night, value, now)
        prove batch.is_next_rank(@rank(partner, room), pending.entries, now)
      }

      batch.fills_up(rooms, offers, night, value, limits, now)
    }
  }

  offers
}

spec fn State.rank(self, partner: Text, room: Room) -> batch.Rank? {
  @backlogs.row((partner, room))?.rank
}

// Returns the rooms with the lowest ranks, in the order of their names.
fn State.urgent_rooms(self, partner: Text, count: batch.Limit) -> List<Room> {
  claim every room in result { @rank(partner, room) is not none }
  claim every other: Room {
    if @rank(partner, other) is some(rank) and not result.has(other) {
      result.size == count
        and every room in result { @rank(partner, room) is some(lower) and lower <= rank }
    }
  }

  @urgent_keys(partner, count).map(key => key.1).sorted()
}

fn State.urgent_keys(self, partner: Text, count: batch.Limit) -> List<(Text, Room)> {
  claim every key in result { key.0 == partner and @rank(partner, key.1) is not none }
  claim every other: Room {
    if @rank(partner, other) is not none and not result.has((partner, other)) {
      result.size == count
    }
  }

  claim every other: Room {
    if @rank(partner, other) is some(rank) and not result.has((partner, other)) {
      every key in result { @rank(partner, key.1) is some(lower) and lower <= rank }
    }
  }

  @backlogs.all_by(it => it.rank).under(partner).limit(count).keys()
}

spec fn State.has_left_alone(self, before: State, partner: Text, sent: [Numbered]) -> Bool {
  every room: Room, night: Int, value: Value, status: Status {
    is_listed(sent, room, night, value)
      or holds(@pending(partner, room), night, value, status)
        == holds(before.pending(partner, room), night, value, status)
  }
}

// Numbers the ranges, and marks them as sent.
fn State.send(edit self, partner: Text, offers: [Offer]) -> List<Numbered> {
  claim result.size == offers.size and every index, range in result { range.offer == offers[index] }
  claim @is_same_for_others(old self, partner) and @has_numbered(old self, partner, result)
  claim @keeps_schedule(old self)
  claim @has_marked(partner, result) and @has_left_alone(old self, partner, result)

  if offers.is_empty() { return [] }
  first_number = @partners.read(partner, latest => latest.next_number()) else not_enrolled()
  @partners.put(partner, Partner { first_number, rooms: offers.map(it => it.room) })
  spec before = self
  var sent = List<Numbered>()
  for index, offer in offers {
    invariant sent.size == index and every at, range in sent {
      range.offer == offers[at] and range.number == first_number + at
    }

    invariant @is_same_for_others(before, partner)
      and identical(self, State { ..before, backlogs: @backlogs })
    invariant @keeps_schedule(before)
    invariant @has_marked(partner, sent) and @has_left_alone(before, partner, sent)

    range = Numbered { number: first_number + index, offer }
    @mark(partner, range)
    sent.push(range)
  }

  sent
}

fn State.mark(edit self, partner: Text, range: Numbered) {
  spec room = range.offer.room
  spec change = range.offer.change
  claim @keeps_schedule(old self)
  claim @is_same_elsewhere(old self, partner, room)
  claim backlog.is_written(
    @pending(partner, room),
    (old self).pending(partner, room),
    change,
    :sent(range.number),
  )

  claim every night: Int {
    if change.nights.has(night) {
      holds((old self).pending(partner, room), night, change.value, :waiting)
    }
  }

  // allow(slow-guard): it's the last check before a range goes out, and `send` loops anyway.
  @edit_backlog(
    partner,
    range.offer.room,
    pending => pending.send(range.offer.change, range.number),
  )
}
