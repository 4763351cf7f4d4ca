// Proves rules 1 to 4, 8 and 11 of NOTES.md, in whatever order things happen. A Delivery holds the
// server's real State, and edits it only by the calls that talk.stet and main.stet make. Beside it,
// it tracks what one partner has for one field of one night of one room, each of which may be any.
// None of this is built into the server.
import ./access { Caller }
import ./backlog { Status, holds }
import ./batch { Limits }
import ./commands { Reply }
import ./hotels { Contract, Hotel }
import ./lookup { NightRates, Span }
import ./nights { Night }
import ./protocol { Command }
import ./rates { Change, Field, Room, Value }
import ./state { Numbered, State, offers_of }

data Sent { number: Int, value: Value }

// What the team and the partner know, without looking at the server.
data Outside {
  latest: Value? = none,      // What the team last got OK for, unless it's forgotten.
  at_partner: Value? = none,  // What the partner's own system has.
  newest: Sent? = none,       // The last range that the partner was sent for this night.
  is_applied: Bool = false,   // Whether it has applied that range.
  older: List<Int> = [],      // The numbers of those that it was sent before.
  owed: Int? = none,          // One of those that it has applied since, and has yet to confirm.
  terms: Terms = Terms {},
}

// What they know of the partner's contracts, and of the night in all of its fields.
data Terms {
  for_hotel: Contract? = none,      // What the team last got OK for, naming the room's hotel.
  for_others: Contract = :granted,  // The same, for `*`.
  was_sent_any: Bool = false,       // Whether the partner has been sent a range of any room.

  // FORGET clears these.
  has_value: Bool = false,   // Whether the team has set anything for this night.
  was_sent: Bool = false,    // Whether the partner has been sent anything for it.
  was_closed: Bool = false,  // Whether a withdrawal has closed it.
}

fn Terms.sells(self) -> Bool { (@for_hotel else @for_others) is :granted }

data Cell { partner: Text, room: Room, night: Night, field: Field }

pub type Delivery { cell: Cell, state: State, outside: Outside }
  // The rules below follow from these.
  claim @cell.has_values(@state, @outside)
  claim @cell.has_terms(@state, @outside.terms)
  claim @cell.has_numbers(@state, @outside)
  claim @state.is_on_schedule(@cell.partner)
  claim not @state.has_shared_numbers_spec()

  // **Rule 1.** Once its backlog is empty, a partner that sells the hotel has the latest value.
  claim if @cell.is_settled(@state, @outside)
      and @outside.terms.sells()
      and @outside.latest is not none {
        @outside.at_partner == @outside.latest
      }

  // If it doesn't sell the hotel and was ever sent the night, that's closed.
  claim if @cell.is_settled(@state, @outside)
      and @cell.field is :availability
      and not @outside.terms.sells()
      and @outside.terms.was_sent {
        @outside.at_partner == :closed
      }

  // If it has got the hotel back, the night is open again, unless the team has said otherwise.
  claim if @cell.is_settled(@state, @outside)
      and @cell.field is :availability
      and @outside.terms.sells()
      and @outside.terms.was_closed
      and @outside.latest is none {
        @outside.at_partner == :open
      }

spec fn Cell.is_settled(self, state: State, outside: Outside) -> Bool {
  state.has_partner(@partner) and state.pending(@partner, @room).is_empty() and outside.owed is none
}

// The value that the partner should end up with.
spec fn Cell.due(self, outside: Outside) -> Value? {
  if outside.terms.sells() and outside.latest is not none { return outside.latest }
  if @field is not :availability or not outside.terms.was_closed { return none }
  if outside.terms.sells() { :open } else { :closed }
}

spec fn Cell.has_values(self, state: State, outside: Outside) -> Bool {
  calendar = state.calendar(@room)
  pending = state.pending(@partner, @room)

  // The calendar has the latest value, and no other.
  (if outside.latest is some(value) {
    value.field() == @field and holds(calendar, @night, value, :waiting)
  })
    and (every value: Value, status: Status {
      if value.field() == @field and holds(calendar, @night, value, status) {
        outside.latest == value and status is :waiting
      }
    })
    // The backlog has only what's due, and the partner's own confirmation is all that can clear it.
    and (every value: Value, status: Status {
      if value.field() == @field and holds(pending, @night, value, status) {
        @due(outside) == value
          and if status is :sent(number) {
            outside.newest == Sent { number, value }
              and (outside.at_partner == value
                or not outside.is_applied
                or outside.owed is not none)
          }
      }
    })
    // A partner who has been removed has no backlog.
    and (every value: Value, status: Status {
      state.has_partner(@partner) or not holds(pending, @night, value, status)
    })
    // For any other, what's due stays in the backlog until the partner has it.
    and if state.has_partner(@partner) and @due(outside) is some(value) {
      (any status: Status { holds(pending, @night, value, status) })
        or (outside.newest?.value == value
          and (outside.at_partner == value or outside.owed is not none))
    }
}

// Nothing is due in an empty backlog that the partner doesn't have.
proof fn settled_has_due(cell: Cell, state: State, outside: Outside) {
  about cell.is_settled(state, outside)

  require cell.is_settled(state, outside) and cell.has_values(state, outside)

  claim cell.due(outside) is none or outside.at_partner == cell.due(outside)
}

// A room that's queued again has what's due, whatever the backlog and the partner had before.
proof fn queuing_keeps_values(
  cell: Cell,
  after: State,
  before: State,
  outside: Outside,
  earlier: Outside,
) {
  require cell.has_values(before, earlier) and outside.latest == earlier.latest
  require after.calendar(cell.room) == before.calendar(cell.room)
  require after.has_partner(cell.partner) and after.is_queued(cell.partner, cell.room)
  require after.sells_spec(cell.partner, cell.room) == outside.terms.sells()
  require after.was_closed(cell.partner, cell.room, cell.night) == outside.terms.was_closed
  claim cell.has_values(after, outside)

  prove if cell.due(outside) is some(value) {
    holds(after.pending(cell.partner, cell.room), cell.night, value, :waiting)
  }
}

spec fn Cell.has_terms(self, state: State, terms: Terms) -> Bool {
  state.contract_of(@partner, hotels.of(@room)) == terms.for_hotel
    and (state.contract_of(@partner, hotels.others) else :granted) == terms.for_others
    and state.next_number(@partner) >= 1
    and state.may_have_collected_spec(@partner) == terms.was_sent_any
    and backlog.has_night(state.calendar(@room), @night) == terms.has_value
    and state.was_closed(@partner, @room, @night) == terms.was_closed
    and (if terms.was_closed { terms.has_value and terms.was_sent_any })
    and (if terms.was_sent {
      terms.has_value and terms.was_sent_any and (terms.sells() or terms.was_closed)
    })
    // A partner that doesn't sell the hotel has nothing in line but a withdrawal's closure.
    and every value: Value, status: Status {
      if holds(state.pending(@partner, @room), @night, value, status) {
        terms.has_value and (terms.sells() or (value is :closed and terms.was_closed))
      }
    }
}

// The server would take any of the older numbers for late.
spec fn Cell.has_numbers(self, state: State, outside: Outside) -> Bool {
  1 <= state.first_number(@partner) <= state.next_number(@partner)
    and (if outside.newest is some(sent) { 1 <= sent.number < state.next_number(@partner) })
    and (every number in outside.older { 1 <= number < state.first_number(@partner) })
    and if outside.owed is some(number) { 1 <= number < state.first_number(@partner) }
}

pub fn Delivery.new(partner: Text, room: Room, night: Night, field: Field) -> Delivery {
  Delivery { cell: Cell { partner, room, night, field }, state: State.new(), outside: Outside {} }
}

fn Cell.is_in(self, room: Room, change: Change) -> Bool {
  claim result == (room == @room and change.nights.has(@night))

  room == @room and change.nights.between(@night, @night) is not none
}

fn Cell.is_set_by(self, room: Room, change: Change) -> Bool {
  claim result == (room == @room and change.nights.has(@night) and change.value.field() == @field)

  @is_in(room, change) and change.value.field() == @field
}

// ## Startup

pub fn Delivery.enroll(edit self, partner: Text) {
  spec before = @state
  @state.enroll(partner)
  spec is_new = partner == @cell.partner and not before.has_partner(partner)
  prove if is_new and @state.has_room(@cell.room) { @cell.has_values(@state, @outside) } by {
    queuing_keeps_values(@cell, @state, before, @outside, @outside)
  }

  prove if not @state.has_room(@cell.room) { @cell.due(@outside) is none }
}

pub fn Delivery.remove_partner(edit self, partner: Text) { @state.remove_partner(partner) }

// ## Requests

// Runs a command on a draft, as the store does. Returns none if it's refused.
fn attempt(edit state: State, caller: Caller, command: Command, now: Moment) -> Reply? {
  claim if result is some(reply) {
    commands.is_carried_out(state, old state, caller, command, reply, now)
  } else {
    identical(state, old state)
  }

  claim if caller is :partner(name) and command is :confirm(number, room) {
    (result is not none) == (old state).expects_answer(name, number, room)
  }

  claim if caller is :partner(_) and command is :fetch(_) { result is not none }

  var draft = copy state
  reply = commands.run(edit draft, caller, command, now) catch _ { return none }
  state = draft
  reply
}

// This is any request from anyone, so a new command has to be proved here too.
pub fn Delivery.request(edit self, caller: Caller, command: Command, now: Moment) {
  match command {
    :set(room, change) => @set(caller, room, change, now)
    :forget(date) => @forget(caller, date, now)
    :contract(partner, hotel, contract) => @set_contract(caller, partner, hotel, contract, now)
    :fetch(limits) if caller == :partner(@cell.partner) => _ = @fetch(limits, now)
    :fetch(limits) => @fetch_as_other(caller, limits, now)
    :confirm(number, room) => @confirm(caller, number, room, now)
    :reject(number, room, delay) => @reject(caller, number, room, delay, now)
  }
}

fn Delivery.set(edit self, caller: Caller, room: Room, change: Change, now: Moment) {
  spec before = @state
  spec outside = @outside
  if attempt(edit @state, caller, :set(room, change), now) is none { return }
  if @cell.is_set_by(room, change) { @outside.latest = change.value }
  if @cell.is_in(room, change) { @outside.terms.has_value = true }

  // Without this lemma, the proof takes a long search.
  proof update_keeps_values(@cell, @state, before, outside, room, change)
}

proof fn update_keeps_values(
  cell: Cell,
  after: State,
  before: State,
  outside: Outside,
  room: Room,
  change: Change,
) {
  require cell.has_values(before, outside) and after.is_updated(before, room, change)
  require cell.has_terms(before, outside.terms)
  claim if cell.is_set_by(room, change) {
    cell.has_values(after, Outside { ..outside, latest: change.value })
  } else {
    cell.has_values(after, outside)
  }
}

fn Delivery.forget(edit self, caller: Caller, date: Night, now: Moment) {
  // **Rule 8.** Nothing changes for a night from that date on, or for one that isn't past.
  claim if @cell.night >= date or not batch.is_past(@cell.night, now) {
    @outside == old @outside and every value: Value, status: Status {
      holds(@state.calendar(@cell.room), @cell.night, value, status)
          == holds((old @state).calendar(@cell.room), @cell.night, value, status)
        and holds(@state.pending(@cell.partner, @cell.room), @cell.night, value, status)
          == holds((old @state).pending(@cell.partner, @cell.room), @cell.night, value, status)
    }
  }

  if attempt(edit @state, caller, :forget(date), now) is none { return }
  if @cell.night < date {
    @outside.latest = none
    @outside.terms = Terms {
      ..@outside.terms,
      has_value: false,
      was_sent: false,
      was_closed: false,
    }
  }
}

fn Delivery.set_contract(
  edit self,
  caller: Caller,
  partner: Text,
  hotel: Hotel,
  contract: Contract,
  now: Moment,
) {
  spec before = @state
  spec outside = @outside
  if attempt(edit @state, caller, :contract(partner, hotel, contract), now) is none { return }
  if partner != @cell.partner { return }
  @outside.terms = @cell.agreed(@outside.terms, hotel, contract)

  prove @state.sells_spec(partner, @cell.room) == @outside.terms.sells()
  prove before.sells_spec(partner, @cell.room) == outside.terms.sells()
  prove if @state.has_room(@cell.room) and @outside.terms.sells() != outside.terms.sells() {
    @cell.has_values(@state, @outside)
  } by {
    queuing_keeps_values(@cell, @state, before, @outside, outside)
  }

  prove if not @state.has_room(@cell.room) {
    @cell.due(@outside) is none and @cell.due(outside) is none
  }
}

fn Cell.agreed(self, before: Terms, hotel: Hotel, contract: Contract) -> Terms {
  var terms = before
  if hotel == hotels.of(@room) { terms.for_hotel = contract }
  if hotel == hotels.others { terms.for_others = contract }
  if before.sells() and not terms.sells() and terms.was_sent_any {
    terms.was_closed = terms.has_value
  }

  terms
}

pub fn Delivery.fetch(edit self, limits: Limits, now: Moment) -> List<Numbered> {
  // **Rule 2.** What's sent is always the value that's due, whether it's a first try or a retry.
  claim every range in result {
    if @cell.is_set_by(range.offer.room, range.offer.change) {
      @cell.due(@outside) == range.offer.change.value
    }
  }

  // A partner that doesn't sell the hotel is sent nothing of it but closures.
  claim every range in result {
    if @cell.is_in(range.offer.room, range.offer.change) {
      @outside.terms.sells() or range.offer.change.value is :closed
    }
  }

  // **Rule 3.** A night whose price has been set is reopened only once the partner has that price.
  claim if batch.is_offered(offers_of(result), @cell.room, @cell.night, :open)
      and @outside.latest is some(:price(_))
      and @outside.owed is none {
    @outside.at_partner == @outside.latest
  }

  // **Rule 4.** The batch is in order and within its limits, and nothing more urgent is left out.
  claim batch.is_well_formed(offers_of(result), limits, now)
  claim (old @state).is_served_by(@cell.partner, offers_of(result), limits, now)

  // Whatever the clock has done, a rejected night is left waiting only if it's due within a day.
  claim @state.retries_within_a_day(@cell.partner, now)

  spec before = @state
  reply = attempt(edit @state, :partner(@cell.partner), :fetch(limits), now)
  some(:batch(sent)) = reply else panic("a FETCH is never refused")
  proof sends_latest(@cell, before, @outside, sent, now)
  proof fetch_keeps_terms(@cell, @state, before, @outside.terms, sent, now)
  if sent.first_where(it => @cell.is_set_by(it.offer.room, it.offer.change)) is some(range) {
    proof listing_keeps_values(@cell, @state, before, @outside, sent, range, now)
    if @outside.newest is some(earlier) { @outside.older.push(earlier.number) }
    @outside.newest = Sent { number: range.number, value: range.offer.change.value }
    @outside.is_applied = false
  } else {
    proof leaving_keeps_values(@cell, @state, before, @outside, sent, now)
  }

  if not sent.is_empty() { @outside.terms.was_sent_any = true }
  if sent.any(it => @cell.is_in(it.offer.room, it.offer.change)) { @outside.terms.was_sent = true }
  sent
}

proof fn fetch_keeps_terms(
  cell: Cell,
  after: State,
  before: State,
  terms: Terms,
  sent: [Numbered],
  now: Moment,
) {
  require cell.has_terms(before, terms) and after.is_fetched(before, cell.partner, sent, now)
  claim every range in sent {
    if cell.is_in(range.offer.room, range.offer.change) {
      terms.has_value
        and (terms.sells() or (range.offer.change.value is :closed and terms.was_closed))
    }
  }

  claim cell.has_terms(after, Terms {
    ..terms,
    was_sent_any: terms.was_sent_any or not sent.is_empty(),
  })

  pending = before.pending(cell.partner, cell.room)
  prove every entry in pending {
    if entry.nights.has(cell.night) { holds(pending, cell.night, entry.value, entry.status) }
  }
}

// A FETCH that lists the night leaves it marked with its latest value.
proof fn listing_keeps_values(
  cell: Cell,
  after: State,
  before: State,
  outside: Outside,
  sent: [Numbered],
  range: Numbered,
  now: Moment,
) {
  require cell.has_values(before, outside) and after.is_fetched(before, cell.partner, sent, now)
  require cell.has_terms(before, outside.terms)
  require sent.has(range) and cell.is_set_by(range.offer.room, range.offer.change)
  claim cell.has_values(after, Outside {
    ..outside,
    newest: Sent { number: range.number, value: range.offer.change.value },
    is_applied: false,
  })

  sends_latest(cell, before, outside, sent, now)
  prove holds(
    after.pending(cell.partner, cell.room),
    cell.night,
    range.offer.change.value,
    :sent(range.number),
  )
}

// One that doesn't can only put it back in line.
proof fn leaving_keeps_values(
  cell: Cell,
  after: State,
  before: State,
  outside: Outside,
  sent: [Numbered],
  now: Moment,
) {
  require cell.has_values(before, outside) and after.is_fetched(before, cell.partner, sent, now)
  require every range in sent { not cell.is_set_by(range.offer.room, range.offer.change) }
  claim cell.has_values(after, outside)
}

proof fn sends_latest(cell: Cell, state: State, outside: Outside, sent: [Numbered], now: Moment) {
  require cell.has_values(state, outside) and state.may_send(cell.partner, sent, now)
  require cell.has_terms(state, outside.terms)
  claim every range in sent {
    if cell.is_set_by(range.offer.room, range.offer.change) {
      cell.due(outside) == range.offer.change.value and state.has_partner(cell.partner)
    }
  }

  claim every range in sent {
    if range.offer.room == cell.room
        and range.offer.change.sets(cell.night, :open)
        and outside.latest is some(:price(_))
        and outside.owed is none {
      outside.at_partner == outside.latest
    }
  }

  pending = state.pending(cell.partner, cell.room)
  prove every entry in pending {
    if entry.nights.has(cell.night) { holds(pending, cell.night, entry.value, entry.status) }
  }
}

fn Delivery.fetch_as_other(edit self, caller: Caller, limits: Limits, now: Moment) {
  require caller != :partner(@cell.partner)

  _ = attempt(edit @state, caller, :fetch(limits), now)
}

fn Delivery.confirm(edit self, caller: Caller, number: Int, room: Room, now: Moment) {
  spec before = @state
  spec outside = @outside
  if caller == :partner(@cell.partner) and room == @cell.room {
    // All that's assumed of the partner is that it confirms only what it has applied.
    if @outside.newest?.number == number and not @outside.is_applied { return }
    if @outside.owed == number { @outside.owed = none }
  }

  _ = attempt(edit @state, caller, :confirm(number, room), now)
  prove if caller == :partner(@cell.partner)
      and room == @cell.room
      and before.is_old(@cell.partner, number) {
    @cell.has_values(@state, @outside)
  } by {
    prove if before.has_anything_for_spec(@cell.partner, room) {
      @cell.has_values(@state, @outside)
    } by {
      queuing_keeps_values(@cell, @state, before, @outside, outside)
    }

    prove before.has_anything_for_spec(@cell.partner, room) or @cell.due(@outside) is none
  }
}

fn Delivery.reject(
  edit self,
  caller: Caller,
  number: Int,
  room: Room,
  delay: Duration,
  now: Moment,
) {
  _ = attempt(edit @state, caller, :reject(number, room, delay), now)
}

pub fn Delivery.show(self, caller: Caller, span: Span) -> List<NightRates> {
  // **Rule 11.** The team sees just the latest accepted value, and so does a partner that sells the
  // hotel.
  claim if caller is :team or (caller == :partner(@cell.partner) and @outside.terms.sells()) {
    (every row in result {
      if row.night == @cell.night { row.get(@cell.field) == @outside.latest }
    })
      and if span.first <= @cell.night <= span.last and @outside.latest is not none {
        any row in result { row.night == @cell.night }
      }
  }

  // A partner that doesn't sell it sees nothing.
  claim if caller == :partner(@cell.partner) and not @outside.terms.sells() { result.is_empty() }

  prove every entry in @state.calendar(@cell.room) {
    if entry.nights.has(@cell.night) {
      holds(@state.calendar(@cell.room), @cell.night, entry.value, entry.status)
    }
  }

  commands.visible_rates(@state, caller, @cell.room, span)
}

// ## What the partner does by itself

// It may apply a range at any time, and then reject it or never answer.
pub fn Delivery.apply_newest(edit self) {
  sent = @outside.newest else return
  @outside.at_partner = sent.value
  @outside.is_applied = true
}

// It may also apply a range on top of a newer one, which leaves it with any value.
pub fn Delivery.apply_older(edit self, number: Int, value: Value) {
  if not @outside.older.has(number) { return }
  @outside.at_partner = value
  @outside.owed = number
}
