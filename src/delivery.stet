// Proves that a partner ends up with the latest value, in whatever order things happen. None of
// this is built into the server. It follows one field of one night of a room, which may be any, and
// each method uses the real Backlog as state.stet does.
import ./backlog { Backlog, Entry, Status, holds }
import ./nights { Night }
import ./rates { Change, Field, Value }

data Sent { number: Int, value: Value }

pub type Delivery {
  night: Night,
  field: Field,
  calendar: Backlog = Backlog(),
  pending: Backlog = Backlog(),
  latest: Value? = none,      // What the team last set.
  at_partner: Value? = none,  // What the partner's own system has.
  in_flight: Sent? = none,    // The last range that was sent for this night, until it's confirmed.
}
  // **Rule 1.** Once its backlog is empty, the partner has the latest value.
  claim if @pending.entries.is_empty() and @latest is not none { @at_partner == @latest }

  // The rest say why. The latest value stays in the backlog until the partner has it for good.
  claim if @latest is some(value) {
    value.field() == @field
      and holds(@calendar.entries, @night, value, :waiting)
      and ((any status: Status { holds(@pending.entries, @night, value, status) })
        or (@at_partner == value and @in_flight is none))
  }

  // No older value is left in either.
  claim every value: Value, status: Status {
    if value.field() == @field and holds(@calendar.entries, @night, value, status) {
      @latest == value and status is :waiting
    }
  }
  claim every value: Value, status: Status {
    if value.field() == @field and holds(@pending.entries, @night, value, status) {
      @latest == value and if status is :sent(number) { @in_flight == Sent { number, value } }
    }
  }

pub fn Delivery.new(night: Night, field: Field) -> Delivery { Delivery { night, field } }

fn Delivery.is_set_by(self, change: Change) -> Bool {
  claim result == (change.nights.has(@night) and change.value.field() == @field)

  change.nights.between(@night, @night) is not none and change.value.field() == @field
}

pub fn Delivery.set(edit self, change: Change) {
  if @is_set_by(change) { @latest = change.value }
  @calendar.set(change)
  @pending.set(change)
}

// This is any range that `Backlog.send` lets through, whether it's a first try or a retry.
pub fn Delivery.send(edit self, change: Change, number: Int) {
  require @pending.can_send(change)

  // **Rule 2.** What's sent is always the latest value.
  claim if @is_set_by(change) { @latest == change.value }

  // **Rule 3.** A night whose price has been set is reopened only once the partner has that price.
  claim if change.value is :open and change.nights.has(@night) and @latest is some(:price(_)) {
    @at_partner == @latest
  }

  if @is_set_by(change) { @in_flight = Sent { number, value: change.value } }
  @pending.send(change, number)
}

// The partner may apply a range and then reject it, or never answer.
pub fn Delivery.apply(edit self) {
  if @in_flight is some(sent) { @at_partner = sent.value }
}

// A partner confirms only what it has applied.
pub fn Delivery.confirm(edit self, number: Int) {
  if @in_flight is some(sent) and sent.number == number {
    @at_partner = sent.value
    @in_flight = none
  }

  @pending.confirm(number)
}

pub fn Delivery.reject(edit self, number: Int, until: Moment) { @pending.reject(number, until) }

pub fn Delivery.release(edit self, now: Moment) { @pending.release(now) }

// The partner is new, or has confirmed an old range late, so it could have any value.
pub fn Delivery.start_again(edit self, at_partner: Value?) {
  @at_partner = at_partner
  @pending = @calendar
}
