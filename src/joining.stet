// Joins a backlog's entries that have the same value and status: first any two that one range would
// hold, and then each longer run of waiting nights.
part of backlog

spec fn is_union(all: [Entry], one: [Entry], other: [Entry]) -> Bool {
  every night: Int, value: Value, status: Status {
    holds(all, night, value, status)
      == (holds(one, night, value, status) or holds(other, night, value, status))
  }
}

// Adds entries, and joins in both ways. `changed` has an entry for each value whose waiting nights
// may have been added to, cut or dropped.
fn add_and_join(edit entries: List<Entry>, added: [Entry], changed: [Entry]) {
  claim is_union(entries, old entries, added)

  add_in_pairs(edit entries, added)
  join_runs(edit entries, changed)
}

// ## Pairs

// With more than this many to add, sorting all the entries beats searching them for each one.
const max_searches = 16

// Adds entries, and joins neighbors until no two could be one.
fn add_in_pairs(edit entries: List<Entry>, added: [Entry]) {
  claim is_union(entries, old entries, added)

  if added.size <= max_searches {
    for entry in added { add_joined(edit entries, entry) }
    return
  }

  entries.extend(added)
  loop {
    invariant is_union(entries, old entries, added)

    // An entry that has grown may fit one that the pass had already left behind.
    size_before = entries.size
    entries = joined_by_date(entries.sorted_by(entry => entry.nights.first))
    if entries.size == size_before { return }
  }
}

// Joins entries that are in order. Only a few are near any date, since a field's never overlap.
fn joined_by_date(entries: [Entry]) -> List<Entry> {
  claim is_union(result, entries, [])

  var passed = List<Entry>(), near = List<Entry>()
  for done, entry in entries {
    invariant is_union(entries[..done], passed, near)

    passed.append(near.filter(it => it.nights.is_far_before(entry.nights)))
    near.retain(it => not it.nights.is_far_before(entry.nights))
    add_joined(edit near, entry)
  }

  passed + near
}

// Adds an entry, and joins it to each neighbor that has the same value and status.
fn add_joined(edit entries: List<Entry>, entry: Entry) {
  claim every night: Int, value: Value, status: Status {
    holds(entries, night, value, status)
      == (holds(old entries, night, value, status) or entry.is_for(night, value, status))
  }

  var grown = entry
  while find_neighbor(entries, grown) is some((index, both)) {
    invariant every night: Int, value: Value, status: Status {
      (holds(entries, night, value, status) or grown.is_for(night, value, status))
        == (holds(old entries, night, value, status) or entry.is_for(night, value, status))
    }

    _ = entries.swap_remove(index)
    grown.nights = both
  }

  entries.push(grown)
}

// Returns the position of an entry that can be joined to this one, and the nights of both.
fn find_neighbor(entries: [Entry], entry: Entry) -> (Int, Nights)? {
  claim if result is some((index, both)) {
    0 <= index < entries.size
      and entries[index].value == entry.value
      and entries[index].status == entry.status
      and every night: Int {
        both.has(night) == (entries[index].nights.has(night) or entry.nights.has(night))
      }
  }

  for index, other in entries {
    if other.value != entry.value or other.status != entry.status { continue }
    if other.nights.joined(entry.nights) is some(both) { return (index, both) }
  }

  none
}

// ## Runs

// With more than this many changed, sorting all the waiting entries beats comparing each with them.
const max_comparisons = 16

// A run is waiting nights of one value, with no more than seven days from each to the next. Its
// entries can make up one range though no two of them do, and then this joins them. It needs to
// look only at the values that have changed.
fn join_runs(edit entries: List<Entry>, changed: [Entry]) {
  claim is_union(entries, old entries, [])

  var found = entries.filter(entry => may_join(entry, changed))
  if found.size < 3 { return }
  entries.retain(entry => not may_join(entry, changed))
  found.sort_by(entry => (entry.value.sort_key(), entry.nights.first))
  entries.append(joined_by_run(found))
}

fn may_join(entry: Entry, changed: [Entry]) -> Bool {
  entry.status is :waiting
    and (changed.size > max_comparisons or changed.any(it => it.value == entry.value))
}

// Joins entries that are in order of their values, and then of their first nights.
fn joined_by_run(entries: [Entry]) -> List<Entry> {
  claim is_union(result, entries, [])

  var joined = List<Entry>(), start = 0
  while start < entries.size {
    end = start + run_size(entries[start..])
    add_run(edit joined, entries[start..end])
    start = end
  }

  joined
}

// Returns how many of these entries are in the same run as the first.
fn run_size(entries: [Entry]) -> Int {
  require not entries.is_empty()

  claim 1 <= result <= entries.size
  claim every entry in entries[..result] {
    entry.value == entries[0].value and entry.status == entries[0].status
  }

  head = entries[0]
  var latest = head.nights
  for size in 1..entries.size {
    next = entries[size]
    if next.value != head.value or next.status != head.status { return size }
    if latest.is_far_before(next.nights) { return size }
    if next.nights.last > latest.last { latest = next.nights }
  }

  entries.size
}

fn add_run(edit entries: List<Entry>, run: [Entry]) {
  proved require every entry in run {
    entry.value == run[0].value and entry.status == run[0].status
  }

  claim is_union(entries, old entries, run)

  if run.size > 1 and nights.as_one(run.map(entry => entry.nights)) is some(whole) {
    entries.push(Entry { ..run[0], nights: whole })
  } else {
    entries.extend(run)
  }
}
