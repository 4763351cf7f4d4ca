// The saved data.
import server/saved_state
import server/store
import ./backlog { Backlog }
import ./rates { Change, Room }

data Partner {}

pub type State {
  partners: store.Table<Text, Partner> = store.Table(),

  // Each room's latest values, kept as the backlog of a partner who has been sent nothing.
  calendars: store.Table<Room, Backlog> = store.Table(),

  // By partner and room. An empty backlog has no row.
  backlogs: store.Table<(Text, Room), Backlog> = store.Table(),
}

pub State is store.Tables

pub State is saved_state.Stored {
  fn rules(_before: State, _after: State, edit _tx: saved_state.Tx) {}
}

pub const database = saved_state.Database<State>.new()

pub fn State.new() -> State { State {} }

// ## Partners

pub fn State.partner_names(self) -> List<Text> { @partners.all().keys() }

// A new partner has every room's latest values in its backlog. A known one is left alone.
pub fn State.add_partner(edit self, partner: Str) {
  if @partners.has(partner) { return }
  @partners.insert(partner, Partner {})
  for (room, calendar) in @calendars.all().to_list() { @backlogs.put((partner, room), calendar) }
}

pub fn State.remove_partner(edit self, partner: Str) {
  @partners.remove(partner)
  _ = @backlogs.remove_range(:under(partner))
}

// ## Backlogs

pub fn State.backlogs_of(self, partner: Str) -> store.Iter<(Text, Room), Backlog> {
  @backlogs.all().under(partner)
}

fn State.edit_backlog<E>(edit self, partner: Str, room: Room, make_edit: fn(edit Backlog) fails E) {
  var pending = @backlogs.get((partner, room)) else Backlog()
  make_edit(edit pending)
  if pending.entries.is_empty() {
    @backlogs.remove((partner, room))
  } else {
    @backlogs.put((partner, room), pending)
  }
}

// Records a change from the team, and queues it for every partner.
pub fn State.set(edit self, room: Room, change: Change) {
  var calendar = @calendars.get(room) else Backlog()
  calendar.set(change)
  @calendars.put(room, calendar)
  for partner in @partner_names() { @edit_backlog(partner, room, pending => pending.set(change)) }
}
