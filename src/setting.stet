// Takes the team's SET.
part of state

// Whether a change has been written into its room's calendar and that room's backlog for every
// partner that sells it, and nowhere else.
pub spec fn State.is_updated(self, before: State, room: Room, change: Change) -> Bool {
  backlog.is_written(@calendar(room), before.calendar(room), change, :waiting)
    and (every other: Room {
      other == room or identical(@calendars.row(other), before.calendars.row(other))
    })
    and identical(self, State {
      ..before,
      calendars: @calendars,
      range_count: @range_count,
      backlogs: @backlogs,
    })
    and every partner: Text, other: Room {
      if other == room and @has_partner(partner) and @sells_spec(partner, room) {
        backlog.is_written(@pending(partner, room), before.pending(partner, room), change, :waiting)
      } else {
        identical(@backlogs.row((partner, other)), before.backlogs.row((partner, other)))
      }
    }
}

// Records a change from the team, and queues it for every partner that sells its hotel.
pub fn State.set(edit self, room: Room, change: Change) {
  claim if succeeds {
    @is_updated(old self, room, change)
      and @keeps_schedule(old self)
      and @range_count - old @range_count == @calendar(room).size - (old self).calendar(room).size
  } else {
    identical(self, old self)
  }

  // It's refused only if it would go over a quota.
  claim fails == (old self).would_overflow_spec(room, change)

  @write_calendar(room, change)
  @queue_for_sellers(room, change)
}

// ## The calendar

// Whether writing a change into its room's calendar would take the calendars over a quota.
pub spec fn State.would_overflow_spec(self, room: Room, change: Change) -> Bool {
  size = backlog.written_over(@calendar(room), change, :waiting).size
  @calendars.size() + (if @has_room(room) { 0 } else { 1 }) > max_rooms
    or @range_count + size - @calendar(room).size > max_ranges
    or size > max_ranges_per_room
}

// `size` is the number of ranges that the room would have, which is `growth` more than it has.
fn State.would_overflow(self, room: Room, size: Int, growth: Int) -> Bool {
  room_count = @calendars.size() + if @calendars.has(room) { 0 } else { 1 }
  room_count > max_rooms or @range_count + growth > max_ranges or size > max_ranges_per_room
}

fn State.write_calendar(edit self, room: Room, change: Change) {
  claim fails == (old self).would_overflow_spec(room, change)
  claim if succeeds {
    backlog.is_written(@calendar(room), (old self).calendar(room), change, :waiting)
      and @calendars.differs_only_at(old @calendars, room)
      and @range_count - old @range_count == @calendar(room).size - (old self).calendar(room).size
      and identical(self, State { ..old self, calendars: @calendars, range_count: @range_count })
  } else {
    identical(self, old self)
  }

  var calendar = @calendars.get(room) else Backlog()
  size_before = calendar.entries.size
  calendar.set(change)
  growth = calendar.entries.size - size_before
  if @would_overflow(room, calendar.entries.size, growth) { fail Refusal.full }

  @calendars.put(room, calendar)
  @range_count += growth
}

// ## The backlogs

fn State.queue_for_sellers(edit self, room: Room, change: Change) {
  claim identical(self, State { ..old self, backlogs: @backlogs }) and @keeps_schedule(old self)
  claim every name: Text, other: Room {
    if other == room and @has_partner(name) and @sells_spec(name, room) {
      backlog.is_written(@pending(name, room), (old self).pending(name, room), change, :waiting)
    } else {
      identical(@backlogs.row((name, other)), (old self).backlogs.row((name, other)))
    }
  }

  partners = @partner_names().filter(partner => @sells(partner, room))
  for done, partner in partners {
    invariant identical(self, State { ..old self, backlogs: @backlogs })
      and @keeps_schedule(old self)
    invariant every name: Text, other: Room {
      if other == room and partners[..done].has(name) {
        backlog.is_written(@pending(name, room), (old self).pending(name, room), change, :waiting)
      } else {
        identical(@backlogs.row((name, other)), (old self).backlogs.row((name, other)))
      }
    }

    @queue(partner, room, change)
  }
}

fn State.queue(edit self, partner: Text, room: Room, change: Change) {
  claim backlog.is_written(
    @pending(partner, room),
    (old self).pending(partner, room),
    change,
    :waiting,
  )
  claim @is_same_elsewhere(old self, partner, room) and @keeps_schedule(old self)

  @edit_backlog(partner, room, pending => pending.set(change))
}
