// The stored data, and the rules that every change to it has to pass.
import server/private_rows { Private }
import server/saved_state { Tx }
import server/store

pub type Title = Text where not it.is_blank() and it.size <= 200, "must have 1 to 200 bytes of text"

pub data Assignment { title: Title }

// Every key begins with an assignment's id, which is also the owner of each `Private` row.
pub type State { pub assignments: store.Table<Text, Private<Assignment>> = store.Table() }
pub State is store.Tables

pub const database = saved_state.Database<State>.new()

pub State is saved_state.Stored {
  keeps_members = true

  fn rules(before: State, after: State, edit tx: Tx) {
    // A new table won't compile until it's listed here.
    State { assignments } = after

    tx.guard_rule("an assignment is kept", assignments.all_old_rows(before.assignments, _ => false))
  }
}
