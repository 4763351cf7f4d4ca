// Keeps rule 1 in data that the first release began. Two older versions left their marks on it.
//
// The first release (up to commit 0d3e653) numbered every partner's ranges from one shared counter,
// and kept nothing of a partner that it removed. So its data can't say who was sent what. The
// counter hasn't moved since, and its `next_number` is now `starting_number`: a new partner begins
// there, since it may have had any lower number. If it's over 1, any partner may be selling any
// night, so a withdrawal queues closures for every partner, even one that's added today.
//
// The first builds with WITHDRAW (from commit 60fa954, until ce51a16) missed that. They closed
// nothing for a partner that they had added and not yet sent a range. They saved the number that
// each of those partners began at in `initial_numbers`, which is now `unchecked_partners`. Only its
// keys matter, nothing adds one, and each goes once `close_missed_withdrawals` has checked that
// partner.
part of state

// Whether any range was sent under the shared counter.
pub spec fn State.has_shared_numbers_spec(self) -> Bool { @starting_number > 1 }

fn State.has_shared_numbers(self) -> Bool { @starting_number > 1 }

// Whether the partner may ever have been sent a range, so that a withdrawal has to close its rooms.
pub spec fn State.may_have_collected_spec(self, partner: Text) -> Bool {
  @has_shared_numbers_spec() or @next_number(partner) > 1
}

fn State.may_have_collected(self, partner: Text) -> Bool {
  claim result == @may_have_collected_spec(partner)

  next_number = @partners.read(partner, latest => latest.next_number()) else not_enrolled()
  @has_shared_numbers() or next_number > 1
}

// Carries out again each withdrawn line of an unchecked partner's list that has closed no room.
// That also closes the nights that were added since, which is rule 9's one exception.
fn State.close_missed_withdrawals(edit self, partner: Text) {
  claim @has_shared_numbers_spec()
    or identical(self, State { ..old self, unchecked_partners: @unchecked_partners })
  claim @has_shared_numbers_spec() == (old self).has_shared_numbers_spec()

  if not @unchecked_partners.has(partner) { return }
  @unchecked_partners.remove(partner)
  if not @has_shared_numbers() { return }
  for ((_, hotel), contract) in @contracts.all().under(partner).to_list() {
    if contract is :granted { continue }
    rooms = @rooms_under(partner, hotel)
    if not rooms.any(room => @closed_nights.has((partner, room))) { @switch_rooms(partner, rooms) }
  }
}
