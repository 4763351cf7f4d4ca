// Keeps each backlog's place in its partner's line, so that a FETCH reads only the rooms that it
// needs and not the whole backlog.
import server/store
import ./backlog { Backlog, Entry }
import ./batch { Rank }
import ./nights { Night }
import ./rates { Room }

const end_of_time = Moment.epoch() + forever

// The defaults are for a backlog that has just been edited, which the next FETCH reviews. It also
// reviews one that was saved without `reviewed_at`.
pub data Scheduled {
  backlog: Backlog,
  rank: Rank? = none,                   // That of its most urgent range, if any is ready.
  review_at: Moment? = Moment.epoch(),  // When the rank may next be out of date.
  reviewed_at: Moment = end_of_time,    // It may also be if the clock is put back before this.
}

// Each key begins with the partner.
pub data Indexes {
  rank: store.Index<(Text, Int, Night)>,
  review_at: store.Index<(Text, Moment)>,
  reviewed_at: store.Index<(Text, Moment)>,
  range_count: store.Index<Text>,
}

pub Indexes is store.Indexes<(Text, Room), Scheduled> {
  fn add_keys(edit self, key: (Text, Room), row: Scheduled) {
    // A backlog counts toward its own partner's total, and nobody else's.
    claim every name: Text {
      @range_count.has(name) == (name == key.0 or (old @range_count).has(name))
    }

    if row.rank is some((tier, night)) { @rank.add((key.0, tier, night)) }
    if row.review_at is some(moment) { @review_at.add((key.0, moment)) }
    @reviewed_at.add((key.0, row.reviewed_at))
    @range_count.add_amount(key.0, row.backlog.entries.size)
  }
}

pub spec fn Scheduled.needs_review(self, now: Moment) -> Bool {
  now < @reviewed_at or (@review_at is some(moment) and moment <= now)
}

// Whether the next FETCH will review the row, whatever its clock says.
pub spec fn Scheduled.is_marked(self) -> Bool {
  @review_at == Moment.epoch() and @reviewed_at >= Moment.epoch()
}

// Whether the rank is right at this time, and nothing is due to go back in line.
pub spec fn Scheduled.is_ranked(self, now: Moment) -> Bool {
  batch.is_next_rank(@rank, @backlog.entries, now)
    and every entry in @backlog.entries { not entry.status.is_due(now) }
}

// Whether a FETCH at any time will either review the row or find it up to date.
pub spec fn Scheduled.is_on_schedule(self) -> Bool {
  every now: Moment { @needs_review(now) or @is_ranked(now) }
}

// Puts the ranges that are due for a retry back in line, and ranks the backlog.
pub fn Scheduled.review(edit self, now: Moment) {
  claim backlog.is_released(@backlog.entries, old @backlog.entries, now)
  claim @is_ranked(now) and @is_on_schedule()

  @backlog.release(now)
  @rank = batch.next_rank(@backlog, now)
  @review_at = next_review(@backlog, @rank, now)
  @reviewed_at = now
  prove every entry in @backlog.entries {
    backlog.holds(@backlog.entries, entry.nights.first, entry.value, entry.status)
      and not entry.status.is_due(now)
  }
}

// Left alone, a backlog's rank changes only when a retry falls due or its first night passes.
fn next_review(pending: Backlog, rank: Rank?, now: Moment) -> Moment? {
  claim every entry in pending.entries {
    if entry.status is :rejected(until) { result is some(moment) and moment <= until }
  }

  claim if rank is some((_, night)) and not batch.is_past(night, now) {
    result is some(moment) and moment <= batch.end_of(night)
  }

  var moments = List<Moment>()
  for done, entry in pending.entries {
    invariant every earlier in pending.entries[..done] {
      if earlier.status is :rejected(until) { moments.has(until) }
    }

    if entry.status is :rejected(until) { moments.push(until) }
  }

  if rank is some((_, night)) and now < batch.end_of(night) { moments.push(batch.end_of(night)) }
  moments.min()
}
