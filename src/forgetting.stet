// Drops past nights when the team asks, so that they no longer count toward the quotas.
part of state

// Whether just the nights before this date have gone, from every calendar, backlog and withdrawal.
pub spec fn State.has_forgotten(self, before: State, date: Night) -> Bool {
  identical(self, State {
    ..before,
    calendars: @calendars,
    range_count: @range_count,
    backlogs: @backlogs,
    closed_nights: @closed_nights,
  })
    and (every room: Room { @has_trimmed_calendar(before, room, date) })
    and every partner: Text, room: Room {
      backlog.is_forgotten(@pending(partner, room), before.pending(partner, room), date)
        and @has_trimmed_closed(before, partner, room, date)
    }
}

// A room that's left with no closed night has no row.
pub spec fn State.has_trimmed_closed(
  self,
  before: State,
  partner: Text,
  room: Room,
  date: Night,
) -> Bool {
  (every night: Int {
    @was_closed(partner, room, night) == (night >= date and before.was_closed(partner, room, night))
  })
    and if @closed_nights.row((partner, room)) is some(ranges) and ranges.is_empty() {
      identical(@closed_nights.row((partner, room)), before.closed_nights.row((partner, room)))
    }
}

// A room that's left with nothing has no row.
pub spec fn State.has_trimmed_calendar(self, before: State, room: Room, date: Night) -> Bool {
  backlog.is_forgotten(@calendar(room), before.calendar(room), date)
    and if @has_room(room) and @calendar(room).is_empty() {
      identical(@calendars.row(room), before.calendars.row(room))
    }
}

fn size_of(calendar: Backlog) -> Int { calendar.entries.size }

// Whether the count of ranges has changed by just as much as the calendars have.
spec fn State.keeps_count(self, before: State) -> Bool {
  @calendars.sum_change(before.calendars, size_of) == @range_count - before.range_count
}

// Drops every night before this date. A row that has none isn't written again.
pub fn State.forget(edit self, date: Night, now: Moment) {
  claim if batch.is_past(date - 1, now) {
    succeeds and @has_forgotten(old self, date)
  } else {
    fails :bad and identical(self, old self)
  }

  claim @keeps_schedule(old self) and @keeps_count(old self)

  if date > batch.first_on_sale(now) { fail Refusal.bad }
  @trim_calendars(date)
  @trim_backlogs(date)
  @trim_all_closed(date)
}

fn State.trim_calendars(edit self, date: Night) {
  claim every room: Room { @has_trimmed_calendar(old self, room, date) }
  claim @keeps_count(old self)
  claim identical(self, State { ..old self, calendars: @calendars, range_count: @range_count })

  rooms = @calendars.all().keys()
  for done, room in rooms {
    invariant every name: Room {
      if rooms[..done].has(name) {
        @has_trimmed_calendar(old self, name, date)
      } else {
        identical(@calendars.row(name), (old self).calendars.row(name))
      }
    }

    @trim_calendar(room, date)
  }
}

fn State.trim_calendar(edit self, room: Room, date: Night) {
  claim @has_trimmed_calendar(old self, room, date) and @keeps_count(old self)
  claim @calendars.differs_only_at(old @calendars, room)
  claim identical(self, State { ..old self, calendars: @calendars, range_count: @range_count })

  var calendar = @calendars.get(room) else panic("the caller found the room")
  if not calendar.begins_before(date) { return }
  size_before = calendar.entries.size
  calendar.forget(date)
  @range_count += calendar.entries.size - size_before
  if calendar.entries.is_empty() { @calendars.remove(room) } else { @calendars.put(room, calendar) }
}

fn State.trim_backlogs(edit self, date: Night) {
  claim every partner: Text, room: Room {
    backlog.is_forgotten(@pending(partner, room), (old self).pending(partner, room), date)
  }

  claim identical(self, State { ..old self, backlogs: @backlogs }) and @keeps_schedule(old self)

  keys = @backlogs.all().keys()
  for done, key in keys {
    invariant every partner: Text, room: Room {
      if keys[..done].has((partner, room)) {
        backlog.is_forgotten(@pending(partner, room), (old self).pending(partner, room), date)
      } else {
        @pending(partner, room) == (old self).pending(partner, room)
      }
    }

    @trim_backlog(key.0, key.1, date)
  }
}

fn State.trim_backlog(edit self, partner: Text, room: Room, date: Night) {
  claim backlog.is_forgotten(@pending(partner, room), (old self).pending(partner, room), date)
  claim @is_same_elsewhere(old self, partner, room) and @keeps_schedule(old self)

  if @backlog(partner, room).begins_before(date) {
    @edit_backlog(partner, room, pending => pending.forget(date))
  }
}

// This covers the partners who have been removed too, since they may come back.
fn State.trim_all_closed(edit self, date: Night) {
  claim every partner: Text, room: Room { @has_trimmed_closed(old self, partner, room, date) }
  claim identical(self, State { ..old self, closed_nights: @closed_nights })

  keys = @closed_nights.all().keys()
  for done, key in keys {
    invariant every partner: Text, room: Room {
      if keys[..done].has((partner, room)) {
        @has_trimmed_closed(old self, partner, room, date)
      } else {
        identical(
          @closed_nights.row((partner, room)),
          (old self).closed_nights.row((partner, room)),
        )
      }
    }

    @trim_closed(key.0, key.1, date)
  }
}

fn State.trim_closed(edit self, partner: Text, room: Room, date: Night) {
  claim @has_trimmed_closed(old self, partner, room, date)
  claim @closed_nights.differs_only_at(old @closed_nights, (partner, room))
  claim identical(self, State { ..old self, closed_nights: @closed_nights })

  closed = @closed_nights.get((partner, room)) else panic("the caller found the row")
  if closed.all(range => range.first >= date) { return }
  left = closed.filter_map(range => range.between(date, range.last))
  if left.is_empty() {
    @closed_nights.remove((partner, room))
  } else {
    @closed_nights.put((partner, room), left)
  }
}
