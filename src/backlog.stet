// The changes to one room that one partner has yet to confirm. A newer change cuts its nights out
// of every older one, so a backlog only ever holds the latest values.
part joining

import server/store
import ./nights { Night, Nights }
import ./rates { Change, Field, Value }

// The longest that a partner can ask for a rejected range to wait.
pub const max_retry_delay = 24h

pub type Status = waiting | sent(number: Int) | rejected(until: Moment)

pub data Entry { nights: Nights, value: Value, status: Status = :waiting }

pub type Backlog { pub readonly entries: List<Entry> = [] }

pub Backlog is store.Row

pub fn Backlog.new() -> Backlog { Backlog {} }

pub spec fn holds(entries: [Entry], night: Int, value: Value, status: Status) -> Bool {
  any entry in entries { entry.is_for(night, value, status) }
}

pub spec fn has_value(entries: [Entry], night: Int, value: Value) -> Bool {
  any entry in entries { entry.nights.has(night) and entry.value == value }
}

pub spec fn Entry.is_for(self, night: Int, value: Value, status: Status) -> Bool {
  @nights.has(night) and @value == value and @status == status
}

// Whether `after` is `before` with the change written over it, under this status.
pub spec fn is_written(after: [Entry], before: [Entry], change: Change, marked: Status) -> Bool {
  every night: Int, value: Value, status: Status {
    holds(after, night, value, status)
      == if change.overwrites(night, value) {
        value == change.value and status == marked
      } else {
        holds(before, night, value, status)
      }
  }
}

// ## Changes

// Queues a change from the team.
pub fn Backlog.set(edit self, change: Change) {
  // The change replaces whatever its nights had in that field, and nothing else is touched.
  claim is_written(@entries, old @entries, change, :waiting)

  @entries = written_over(@entries, change, :waiting)
}

pub spec fn has_night(entries: [Entry], night: Int) -> Bool {
  any value: Value, status: Status { holds(entries, night, value, status) }
}

// Returns the nights that have a value of any kind.
pub fn Backlog.nights(self) -> List<Nights> {
  claim every night: Int {
    nights.is_in_any(result, night) == has_night(@entries, night)
  }

  prove every entry in @entries {
    every night: Int {
      if entry.nights.has(night) { holds(@entries, night, entry.value, entry.status) }
    }
  }

  nights.union(@entries.map(entry => entry.nights))
}

pub spec fn has_field(entries: [Entry], night: Int, field: Field) -> Bool {
  any value: Value, status: Status {
    holds(entries, night, value, status) and value.field() == field
  }
}

// Queues a value for those of these nights that have none in its field. The ranges mustn't overlap.
pub fn Backlog.fill(edit self, ranges: [Nights], filler: Value) {
  claim every night: Int, value: Value, status: Status {
    holds(@entries, night, value, status)
      == (holds(old @entries, night, value, status)
        or (value == filler
          and status is :waiting
          and nights.is_in_any(ranges, night)
          and not has_field(old @entries, night, filler.field())))
  }

  claim if ranges.is_empty() { @entries == old @entries }

  if ranges.is_empty() { return }
  var blank: List<Nights> = copy ranges
  taken = nights_where(@entries, entry => entry.value.field() == filler.field())
  prove every entry in @entries {
    every night: Int {
      if entry.nights.has(night) { holds(@entries, night, entry.value, entry.status) }
    }
  }

  prove every night: Int {
    nights.is_in_any(taken, night) == has_field(@entries, night, filler.field())
  }

  nights.cut_all(edit blank, nights.by_date(taken))
  added = nights.by_date(blank).map(range => Entry { nights: range, value: filler })
  add_and_join(edit @entries, added, changed: added)
}

// Whether `after` is `before` without the nights before this date.
pub spec fn is_forgotten(after: [Entry], before: [Entry], date: Night) -> Bool {
  every night: Int, value: Value, status: Status {
    holds(after, night, value, status) == (night >= date and holds(before, night, value, status))
  }
}

pub fn Backlog.begins_before(self, date: Night) -> Bool {
  claim result or is_forgotten(@entries, @entries, date)

  @entries.any(entry => entry.nights.first < date)
}

// Drops the nights before this date. What's left of a range may now fit a neighbor.
pub fn Backlog.forget(edit self, date: Night) {
  claim is_forgotten(@entries, old @entries, date)

  var kept = List<Entry>(), trimmed = List<Entry>()
  for done, entry in @entries {
    invariant every night: Int, value: Value, status: Status {
      (holds(kept, night, value, status) or holds(trimmed, night, value, status))
        == (night >= date and holds(@entries[..done], night, value, status))
    }

    if entry.nights.first >= date {
      kept.push(entry)
    } else if entry.nights.between(date, entry.nights.last) is some(rest) {
      trimmed.push(Entry { ..entry, nights: rest })
    }
  }

  add_and_join(edit kept, trimmed, changed: @entries.filter(entry => entry.nights.first < date))
  @entries = kept
}

// ## Sending

pub spec fn has_pending_price(entries: [Entry], night: Int) -> Bool {
  any entry in entries { entry.value is :price(_) and entry.nights.has(night) }
}

pub spec fn is_ready(entries: [Entry], night: Int, value: Value) -> Bool {
  holds(entries, night, value, :waiting)
    and not (value is :open and has_pending_price(entries, night))
}

// Returns all that may be sent now. A reopening is held back for just those nights whose price
// hasn't been confirmed.
pub fn Backlog.ready(self) -> List<Change> {
  claim every night: Int, value: Value {
    rates.sets(result, night, value) == is_ready(@entries, night, value)
  }

  var reopened = List<Entry>()
  parts = reopenings(@entries)
  add_and_join(edit reopened, parts, changed: parts)
  others = @entries.filter(entry => entry.status is :waiting and entry.value is not :open)

  prove every night: Int, value: Value {
    has_value(reopened, night, value) == holds(reopened, night, value, :waiting)
  }

  as_changes(others + reopened)
}

fn as_changes(entries: [Entry]) -> List<Change> {
  claim every night: Int, value: Value {
    rates.sets(result, night, value) == has_value(entries, night, value)
  }

  entries.map(entry => Change { nights: entry.nights, value: entry.value })
}

// Returns the parts of the waiting reopenings that have no pending price.
fn reopenings(entries: [Entry]) -> List<Entry> {
  claim every night: Int, value: Value, status: Status {
    holds(result, night, value, status)
      == (value is :open and status is :waiting and is_ready(entries, night, :open))
  }

  var left = nights_where(entries, entry => entry.value is :open and entry.status is :waiting)
  if left.is_empty() { return [] }
  priced = nights_where(entries, entry => entry.value is :price(_))
  nights.cut_all(edit left, priced.sorted_by(range => range.first))
  left.map(range => Entry { nights: range, value: :open })
}

fn nights_where(entries: [Entry], is_wanted: fn(Entry) -> Bool) -> List<Nights> {
  entries.filter(is_wanted).map(entry => entry.nights)
}

// `send` checks each range with this, so the code that picks a batch can't send a wrong one.
pub fn Backlog.can_send(self, change: Change) -> Bool {
  claim if result {
    every night: Int {
      if change.nights.has(night) { is_ready(@entries, night, change.value) }
    }
  }

  var unmatched: List<Nights> = [change.nights]
  for done, entry in @entries {
    invariant every night: Int {
      if change.nights.has(night) {
        (nights.is_in_any(unmatched, night)
            or holds(@entries[..done], night, change.value, :waiting))
          and not (change.value is :open and has_pending_price(@entries[..done], night))
      }
    }

    if not entry.nights.overlaps(change.nights) { continue }
    if change.value is :open and entry.value is :price(_) { return false }
    if entry.status is :waiting and entry.value == change.value {
      nights.cut(edit unmatched, entry.nights)
    }
  }

  unmatched.is_empty()
}

// Marks a range as sent. It stays in the backlog until it's confirmed.
pub fn Backlog.send(edit self, change: Change, number: Int) {
  require @can_send(change)

  claim is_written(@entries, old @entries, change, :sent(number))

  @entries = written_over(@entries, change, :sent(number))
}

// ## Answers

pub spec fn is_confirmed(after: [Entry], before: [Entry], number: Int) -> Bool {
  every night: Int, value: Value, status: Status {
    holds(after, night, value, status)
      == (holds(before, night, value, status) and status != :sent(number))
  }
}

// Removes the nights that were sent under this number, apart from any that have changed since.
pub fn Backlog.confirm(edit self, number: Int) {
  claim is_confirmed(@entries, old @entries, number)

  @entries.retain(entry => entry.status != :sent(number))
}

pub spec fn is_rejected(after: [Entry], before: [Entry], number: Int, until: Moment) -> Bool {
  every night: Int, value: Value, status: Status {
    holds(after, night, value, status)
      == ((holds(before, night, value, status) and status != :sent(number))
        or (holds(before, night, value, :sent(number)) and status == :rejected(until)))
  }
}

// Sets aside the nights that were sent under this number, apart from any that have changed since.
pub fn Backlog.reject(edit self, number: Int, until: Moment) {
  claim is_rejected(@entries, old @entries, number, until)

  rejected = @entries.filter(entry => entry.status == :sent(number))
  @entries.retain(entry => entry.status != :sent(number))

  // A run is made of waiting nights, and this changes none of those, so it joins only pairs.
  add_in_pairs(edit @entries, with_status(rejected, :rejected(until)))
}

// A wait that's longer than anyone can ask for was set by a clock that has since been put back.
pub fn Status.is_due(self, now: Moment) -> Bool {
  match self {
    :waiting => false
    :sent(_) => true
    :rejected(until) => until <= now or until > now + max_retry_delay
  }
}

pub spec fn is_due(entries: [Entry], night: Int, value: Value, now: Moment) -> Bool {
  any entry in entries {
    entry.status.is_due(now) and entry.nights.has(night) and entry.value == value
  }
}

pub spec fn is_released(after: [Entry], before: [Entry], now: Moment) -> Bool {
  every night: Int, value: Value, status: Status {
    holds(after, night, value, status)
      == ((holds(before, night, value, status) and not status.is_due(now))
        or (status is :waiting and is_due(before, night, value, now)))
  }
}

// Whether a FETCH may send this night now, either for the first time or again.
pub spec fn is_sendable(entries: [Entry], night: Int, value: Value, now: Moment) -> Bool {
  (holds(entries, night, value, :waiting) or is_due(entries, night, value, now))
    and not (value is :open and has_pending_price(entries, night))
}

pub proof fn release_makes_ready(after: [Entry], before: [Entry], now: Moment) {
  about is_released(after, before, now)

  require is_released(after, before, now)

  claim every night: Int {
    has_pending_price(after, night) == has_pending_price(before, night)
  }

  claim every night: Int, value: Value {
    is_ready(after, night, value) == is_sendable(before, night, value, now)
  }

  prove every entry in after {
    every night: Int {
      if entry.nights.has(night) { holds(after, night, entry.value, entry.status) }
    }
  }

  prove every entry in before {
    every night: Int {
      if entry.nights.has(night) {
        holds(before, night, entry.value, entry.status)
          and (holds(after, night, entry.value, entry.status)
            or holds(after, night, entry.value, :waiting))
      }
    }
  }
}

pub proof fn releases_once(last: [Entry], middle: [Entry], first: [Entry], now: Moment) {
  about is_released(last, middle, now), is_released(middle, first, now)

  require is_released(last, middle, now) and is_released(middle, first, now)

  claim is_released(last, first, now)
}

// Puts back in line whatever wasn't answered, and whatever was rejected and has waited long enough.
pub fn Backlog.release(edit self, now: Moment) {
  claim is_released(@entries, old @entries, now)

  due = @entries.filter(entry => entry.status.is_due(now))
  @entries.retain(entry => not entry.status.is_due(now))
  prove every night: Int, value: Value, status: Status {
    holds(@entries, night, value, status)
      == (holds(old @entries, night, value, status) and not status.is_due(now))
  }

  prove every night: Int, value: Value {
    has_value(due, night, value) == is_due(old @entries, night, value, now)
  }

  add_and_join(edit @entries, with_status(due, :waiting), changed: due)
}

fn with_status(entries: [Entry], status: Status) -> List<Entry> {
  claim every night: Int, value: Value, each: Status {
    holds(result, night, value, each) == (each == status and has_value(entries, night, value))
  }

  entries.map(entry => Entry { ..entry, status })
}

// ## Cutting

pub fn written_over(entries: [Entry], change: Change, marked: Status) -> List<Entry> {
  claim is_written(result, entries, change, marked)

  newer = Entry { nights: change.nights, value: change.value, status: marked }
  var kept = List<Entry>(), trimmed = List<Entry>(), changed: List<Entry> = [newer]
  kept.reserve(entries.size + 1)
  for done, older in entries {
    invariant every night: Int, value: Value, status: Status {
      (holds(kept, night, value, status) or holds(trimmed, night, value, status))
        == (holds(entries[..done], night, value, status) and not change.overwrites(night, value))
    }

    if older.value.field() == newer.value.field() and older.nights.overlaps(newer.nights) {
      trimmed.append(older.without(newer.nights))
      changed.push(older)
    } else {
      kept.push(older)
    }
  }

  trimmed.push(newer)
  add_and_join(edit kept, trimmed, changed)
  kept
}

fn Entry.without(self, hole: Nights) -> List<Entry> {
  claim every night: Int, value: Value, status: Status {
    holds(result, night, value, status) == (@is_for(night, value, status) and not hole.has(night))
  }

  @nights.without(hole).map(range => Entry { ..self, nights: range })
}
