// The saved data.
import server/saved_state
import server/store

data Partner {}

pub type State { partners: store.Table<Text, Partner> = store.Table() }

pub State is store.Tables

pub State is saved_state.Stored {
  fn rules(_before: State, _after: State, edit _tx: saved_state.Tx) {}
}

pub const database = saved_state.Database<State>.new()

// ## Partners

pub fn State.partner_names(self) -> List<Text> { @partners.all().keys() }

// Does nothing if the partner is already known.
pub fn State.add_partner(edit self, partner: Str) {
  if @partners.has(partner) { return }
  @partners.insert(partner, Partner {})
}

pub fn State.remove_partner(edit self, partner: Str) { @partners.remove(partner) }
