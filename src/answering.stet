// Takes a partner's CONFIRM or REJECT.
part of state

// ## Which range it's for

// Whether this number is from one of the partner's earlier batches.
pub spec fn State.is_old(self, partner: Text, number: Int) -> Bool {
  @partners.row(partner) is some(latest) and 1 <= number < latest.first_number
}

// Whether the partner's latest batch has a range with this number and room.
pub spec fn State.is_current(self, partner: Text, number: Int, room: Room) -> Bool {
  @partners.row(partner) is some(latest)
    and 0 <= number - latest.first_number < latest.rooms.size
    and latest.rooms[number - latest.first_number] == room
}

// An answer is late if the partner has been given a newer batch since.
pub type Timing = in_time | late

fn Partner.timing(self, number: Int, room: Room) -> Timing? {
  if 1 <= number < @first_number { return :late }
  if @rooms.get(number - @first_number) == room { :in_time } else { none }
}

// A range of the latest batch can be answered even if its room has been forgotten or withdrawn.
pub spec fn State.expects_answer(self, partner: Text, number: Int, room: Room) -> Bool {
  @is_current(partner, number, room)
    or (@is_old(partner, number) and @has_anything_for_spec(partner, room))
}

fn State.timing(self, partner: Str, number: Int, room: Room) -> Timing {
  claim if @expects_answer(partner, number, room) {
    succeeds and (result is :late) == @is_old(partner, number)
  } else {
    fails :missing
  }

  timing = @partners.read(partner, latest => latest.timing(number, room)) else not_enrolled()
  if timing == :late and not @has_anything_for(partner, room) { fail Refusal.missing }
  timing else fail Refusal.missing
}

// ## CONFIRM

// Whether a confirmation has cleared just its own range, or if it was late, has queued the whole
// room again. The partner may have applied a late one on top of a newer one.
pub spec fn State.is_confirmed(
  self,
  before: State,
  partner: Text,
  number: Int,
  room: Room,
) -> Bool {
  @is_same_elsewhere(before, partner, room)
    and if before.is_old(partner, number) {
      @is_queued(partner, room)
    } else {
      backlog.is_confirmed(@pending(partner, room), before.pending(partner, room), number)
    }
}

pub fn State.confirm(edit self, partner: Str, number: Int, room: Room) -> Timing {
  claim if (old self).expects_answer(partner, number, room) {
    succeeds
      and (result is :late) == @is_old(partner, number)
      and @is_confirmed(old self, partner, number, room)
  } else {
    fails :missing and identical(self, old self)
  }

  claim @keeps_schedule(old self)

  timing = @timing(partner, number, room)
  match timing {
    :in_time => @edit_backlog(partner, room, pending => pending.confirm(number))
    :late => @queue_room(partner, room)
  }

  timing
}

// ## REJECT

// Whether a rejection has set aside just its own range. A late one's nights are already back in
// line.
pub spec fn State.is_rejected(
  self,
  before: State,
  partner: Text,
  number: Int,
  room: Room,
  until: Moment,
) -> Bool {
  @is_same_elsewhere(before, partner, room)
    and if before.is_old(partner, number) {
      identical(self, before)
    } else {
      backlog.is_rejected(@pending(partner, room), before.pending(partner, room), number, until)
    }
}

pub spec fn State.may_reject(self, partner: Text, number: Int, room: Room) -> Bool {
  @is_old(partner, number)
    or (@backlog_size_spec(partner) <= max_backlog
      and @pending(partner, room).size <= max_backlog_per_room)
}

pub fn State.reject(edit self, partner: Str, number: Int, room: Room, until: Moment) -> Timing {
  claim if not (old self).expects_answer(partner, number, room) {
    fails :missing
  } else if not (old self).may_reject(partner, number, room) {
    fails :full
  } else {
    succeeds
      and (result is :late) == @is_old(partner, number)
      and @is_rejected(old self, partner, number, room, until)
  }

  claim if fails { identical(self, old self) }
  claim @keeps_schedule(old self)

  timing = @timing(partner, number, room)
  if timing is :in_time {
    if @backlog_size(partner) > max_backlog { fail Refusal.full }
    @edit_backlog(partner, room, pending => {
      if pending.entries.size > max_backlog_per_room { fail Refusal.full }
      pending.reject(number, until)
    })
  }

  timing
}
