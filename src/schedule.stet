// Keeps each backlog's place in its partner's line, so that a FETCH reads only the rooms that it
// needs and not the whole backlog.
import server/store
import ./backlog { Backlog }
import ./batch { Rank }
import ./nights { Night }
import ./rates { Room }

// The defaults are for a backlog that has just been edited, which the next FETCH reviews.
pub data Scheduled {
  backlog: Backlog,
  rank: Rank? = none,                   // That of its most urgent range, if any is ready.
  review_at: Moment? = Moment.epoch(),  // When the rank may next be out of date.
}

// Each key begins with the partner.
pub data Indexes { rank: store.Index<(Text, Int, Night)>, review_at: store.Index<(Text, Moment)> }

pub Indexes is store.Indexes<(Text, Room), Scheduled> {
  fn add_keys(edit self, key: (Text, Room), row: Scheduled) {
    if row.rank is some((tier, night)) { @rank.add((key.0, tier, night)) }
    if row.review_at is some(moment) { @review_at.add((key.0, moment)) }
  }
}

// Puts the ranges that are due for a retry back in line, and ranks the backlog.
pub fn Scheduled.review(edit self, now: Moment) {
  claim backlog.is_released(@backlog.entries, old @backlog.entries, now)

  @backlog.release(now)
  @rank = batch.next_rank(@backlog, now)

  // Left alone, a backlog's rank changes only when a retry falls due or its first night passes.
  var moments = List<Moment>()
  for entry in @backlog.entries {
    if entry.status is :rejected(until) { moments.push(until) }
  }

  if @rank is some((_, night)) and now < batch.end_of(night) { moments.push(batch.end_of(night)) }
  @review_at = moments.min()
}
