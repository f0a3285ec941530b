// The stored data, and the rules that every change to it has to pass.
import server/saved_state { Tx }
import server/store
import ./access { Role }
import ./component { Component }

pub type State {
  pub components: store.Table<Text, Component> = store.Table(),  // by code
}

pub State is store.Tables

pub const database = saved_state.Database<State>.new()

pub State is saved_state.Stored {
  keeps_members = true

  fn rules(before: State, after: State, edit tx: Tx) {
    // A new table won't compile until it's listed here.
    State { components } = after
    is_supervisor = tx.role >= Role.supervisor.rank

    // Moving a component would regroup the visits of every elevator.
    tx.guard_rule(
      "supervisors add components, which then never change",
      components.all_changes(before.components, (_, was, _) => is_supervisor and was is none),
    )
  }
}
