// The relay's tables.
import server/saved_state
import server/store
import ./desks { Declaration }
import ./facts { Name }

pub type State { declarations: store.Table<Name, Declaration> = store.Table() }

pub State is store.Tables

pub State is saved_state.Stored {
  fn rules(_before: State, _after: State, edit _tx: saved_state.Tx) {}
}

pub const database = saved_state.Database<State>.new()

pub fn State.declare(edit self, desk: Name, declaration: Declaration) {
  desks.check_declaration(@declarations.all().to_map(), desk, declaration)
  @declarations.put(desk, declaration)
}
