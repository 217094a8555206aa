// The stored data, and the rules that every change to it follows.
import server/saved_state { Tx }
import server/store
import ./names { Line }
import ./roles { Role }

// A company that flies gearboxes.
pub data Operator { name: Line }

pub type State {
  pub operators: store.Table<Text, Operator> = store.Table(),  // by code
  pub employers: store.Table<Text, Text> = store.Table(),      // an operator's code, by account
}

pub State is store.Tables

pub const database = saved_state.Database<State>.new()

pub State is saved_state.Stored {
  keeps_members = true

  fn rules(before: State, after: State, edit tx: Tx) {
    // A new table won't compile until it's listed here.
    State { operators, employers } = after

    only_added = operators.all_changes(before.operators, (_, was, _) => {
      was is none and tx.role == Role.admin.rank
    })

    tx.guard_rule("only an admin adds an operator, and it stays", only_added)

    admin_assigns = employers.all_changes(before.employers, (_, was, now) => {
      was is none and now is some(code) and operators.has(code) and tx.role == Role.admin.rank
    })

    tx.guard_rule("only an admin gives an account its operator, and it stays", admin_assigns)
  }
}
