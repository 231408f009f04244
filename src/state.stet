// The stored data, and the rules that every change to it has to pass.
import json { Json }
import server/private_rows { Private }
import server/saved_state { Tx }
import server/store

pub type Title = Text where not it.is_blank() and it.size <= 200, "must have 1 to 200 bytes of text"

pub data Assignment { title: Title }

pub type Role = instructor | grader
pub Role is Json

// A member's place on an assignment's staff.
pub data Seat { name: Text, role: Role }

pub data SeatIndexes { member: store.Index<Text>, instructor: store.Index<Text> }

pub SeatIndexes is store.Indexes<(Text, Text), Private<Seat>> {
  fn add_keys(edit self, key: (Text, Text), stored: Private<Seat>) {
    @member.add(key.1)
    if stored.read_for_index(@instructor).role is :instructor { @instructor.add(key.1) }
  }
}

// Every key begins with an assignment's id, which is also the owner of each `Private` row.
pub type State {
  pub assignments: store.Table<Text, Private<Assignment>> = store.Table(),

  // By assignment and member.
  pub seats: store.Table<(Text, Text), Private<Seat>, store.InMemory, SeatIndexes> = store.Table(),
}

pub State is store.Tables

fn State.role(self, assignment: Str, member: Str) -> Role? {
  stored = try @seats.get((assignment, member))
  stored.read(private_rows.read_as(assignment))?.role
}

pub const database = saved_state.Database<State>.new()

pub State is saved_state.Stored {
  keeps_members = true

  fn rules(before: State, after: State, edit tx: Tx) {
    // A new table won't compile until it's listed here.
    State { assignments, seats } = after

    tx.guard_rule("an assignment is kept", assignments.all_old_rows(before.assignments, _ => false))

    by_instructor = seats.all_changes(before.seats, ((id, _), _, _) => {
      not before.assignments.has(id) or before.role(id, tx.user_id) == :instructor
    })

    tx.guard_rule("only the instructor chooses the staff", by_instructor)
  }
}
