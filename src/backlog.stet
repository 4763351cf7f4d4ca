// The changes to one room that one partner has yet to confirm. A newer change cuts its nights out
// of every older one, so a backlog only ever holds the latest values.
import server/store
import ./nights { Nights }
import ./rates { Change, Value }

pub type Status = waiting | sent(number: Int) | rejected(until: Moment)

pub data Entry { nights: Nights, value: Value, status: Status = :waiting }

pub type Backlog { pub readonly entries: List<Entry> = [] }

pub Backlog is store.Row

pub fn Backlog.new() -> Backlog { Backlog {} }

pub spec fn holds(entries: [Entry], night: Int, value: Value, status: Status) -> Bool {
  any entry in entries { entry.is_for(night, value, status) }
}

pub spec fn Entry.is_for(self, night: Int, value: Value, status: Status) -> Bool {
  @nights.has(night) and @value == value and @status == status
}

pub spec fn Entry.overwrites(self, night: Int, value: Value) -> Bool {
  @nights.has(night) and @value.field() == value.field()
}

// Whether `after` is `before` with `entry` written over it.
pub spec fn is_written(after: [Entry], before: [Entry], entry: Entry) -> Bool {
  every night: Int, value: Value, status: Status {
    holds(after, night, value, status)
      == if entry.overwrites(night, value) {
        value == entry.value and status == entry.status
      } else {
        holds(before, night, value, status)
      }
  }
}

// Queues a change from the team.
pub fn Backlog.set(edit self, change: Change) {
  // The change replaces whatever its nights had in that field, and nothing else is touched.
  claim is_written(@entries, old @entries, Entry { nights: change.nights, value: change.value })

  @entries = written_over(@entries, Entry { nights: change.nights, value: change.value })
}

fn written_over(entries: [Entry], newer: Entry) -> List<Entry> {
  claim is_written(result, entries, newer)

  var kept = List<Entry>(), trimmed = List<Entry>()
  for done, older in entries {
    invariant every night: Int, value: Value, status: Status {
      (holds(kept, night, value, status) or holds(trimmed, night, value, status))
        == (holds(entries[..done], night, value, status) and not newer.overwrites(night, value))
    }

    if older.value.field() == newer.value.field() and older.nights.overlaps(newer.nights) {
      trimmed.append(older.without(newer.nights))
    } else {
      kept.push(older)
    }
  }

  trimmed.push(newer)
  add_all_joined(edit kept, trimmed)
  kept
}

fn Entry.without(self, hole: Nights) -> List<Entry> {
  claim every night: Int, value: Value, status: Status {
    holds(result, night, value, status) == (@is_for(night, value, status) and not hole.has(night))
  }

  @nights.without(hole).map(nights => Entry { ..self, nights })
}

fn add_all_joined(edit entries: List<Entry>, added: [Entry]) {
  claim is_union(entries, old entries, added)

  for done, entry in added {
    invariant is_union(entries, old entries, added[..done])

    add_joined(edit entries, entry)
  }
}

// Adds an entry, and joins it to each neighbor that has the same value and status.
fn add_joined(edit entries: List<Entry>, entry: Entry) {
  claim every night: Int, value: Value, status: Status {
    holds(entries, night, value, status)
      == (holds(old entries, night, value, status) or entry.is_for(night, value, status))
  }

  var grown = entry
  while find_neighbor(entries, grown) is some((index, both)) {
    invariant every night: Int, value: Value, status: Status {
      (holds(entries, night, value, status) or grown.is_for(night, value, status))
        == (holds(old entries, night, value, status) or entry.is_for(night, value, status))
    }

    _ = entries.swap_remove(index)
    grown.nights = both
  }

  entries.push(grown)
}

spec fn is_union(all: [Entry], one: [Entry], other: [Entry]) -> Bool {
  every night: Int, value: Value, status: Status {
    holds(all, night, value, status)
      == (holds(one, night, value, status) or holds(other, night, value, status))
  }
}

// Returns the position of an entry that can be joined to this one, and the nights of both.
fn find_neighbor(entries: [Entry], entry: Entry) -> (Int, Nights)? {
  claim if result is some((index, both)) {
    0 <= index < entries.size
      and entries[index].value == entry.value
      and entries[index].status == entry.status
      and every night: Int {
        both.has(night) == (entries[index].nights.has(night) or entry.nights.has(night))
      }
  }

  for index, other in entries {
    if other.value != entry.value or other.status != entry.status { continue }
    if other.nights.joined(entry.nights) is some(both) { return (index, both) }
  }

  none
}
