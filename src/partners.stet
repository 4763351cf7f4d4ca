// Adds and removes partners at startup, and keeps the numbers of their ranges.
part of state

// ## Numbers

// A partner's latest batch. Its ranges are numbered in order, and `rooms` has the room of each.
// Each partner has its own numbers, since a gap in them would show what its rivals collect.
data Partner { first_number: Int, rooms: List<Room> = [] }

fn Partner.next_number(self) -> Int { @first_number + @rooms.size }

// The number of the next range that this partner is sent, even if it has yet to be added.
pub spec fn State.next_number(self, partner: Text) -> Int {
  if @partners.row(partner) is some(latest) {
    latest.first_number + latest.rooms.size
  } else {
    @former_partners.row(partner) else @starting_number
  }
}

// The first number of the partner's latest batch, or if it has none, of its next.
pub spec fn State.first_number(self, partner: Text) -> Int {
  @partners.row(partner)?.first_number else @next_number(partner)
}

// ## Partners who come and go

pub fn State.partner_names(self) -> List<Text> { @partners.all().keys() }

// This runs at startup, for each partner that has a token.
pub fn State.enroll(edit self, partner: Text) {
  @add_partner(partner)
  @close_missed_withdrawals(partner)
}

// A new partner's backlog has all that it should have of every room. A known one is left alone.
pub fn State.add_partner(edit self, partner: Str) {
  claim @has_partner(partner) and @is_same_for_others(old self, partner)
  claim @keeps_schedule(old self) and @next_number(partner) == (old self).next_number(partner)
  claim if (old self).has_partner(partner) {
    identical(self, old self)
  } else {
    @first_number(partner) == @next_number(partner) and every room: Room {
      if @has_room(room) {
        @is_queued(partner, room)
      } else {
        @pending(partner, room) == (old self).pending(partner, room)
      }
    }
  }

  if @partners.has(partner) { return }
  first_number = @former_partners.get(partner) else @starting_number
  @former_partners.remove(partner)
  @partners.insert(partner, Partner { first_number })
  rooms = @calendars.all().keys()
  for done, room in rooms {
    invariant every name: Room {
      if rooms[..done].has(name) {
        @is_queued(partner, name)
      } else {
        @pending(partner, name) == (old self).pending(partner, name)
      }
    }

    @queue_room(partner, room)
  }
}

pub fn State.remove_partner(edit self, partner: Str) {
  claim not @has_partner(partner) and @is_same_for_others(old self, partner)
  claim @keeps_schedule(old self) and @next_number(partner) == (old self).next_number(partner)
  claim every room: Room { @pending(partner, room).is_empty() }

  if @partners.get(partner) is some(latest) { @former_partners.put(partner, latest.next_number()) }
  @partners.remove(partner)
  _ = @backlogs.remove_range(:under(partner))
}

fn not_enrolled() -> never {
  panic("every partner who can sign in was enrolled at startup")
}
