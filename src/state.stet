// The stored data, and the rules that every change to it has to pass.
import error
import time { Date }
import server/private_rows { Private }
import server/saved_state { Tx }
import server/store
import ./access { Role }
import ./component { Component }
import ./contract { Contract, Plan, StartDate }
import ./correction { Amendment, Correction }
import ./diagnosis { Diagnosis }
import ./names { Name }
import ./tariff { Tariff }
import ./visit { Visit }

// Charges are worked out from all of an elevator's rows, so each elevator has a quota.
const max_contract_years = 200
const max_visits = 2_000

// A report of a release has more room, so that repairs can't crowd it out.
const max_visits_for_release = 2_100

pub data Elevator { address: Name, needs_order: Bool = false }

pub data ManagerIndexes { member: store.Index<Text> }

pub ManagerIndexes is store.Indexes<Text, Text> {
  fn add_keys(edit self, _elevator: Text, member_id: Text) { @member.add(member_id) }
}

// The rules can't open a private row, so they count by these indexes, whose keys are elevators.
// The waiting list is read by `with_work_left`, and `followed` finds follow-ups by their visit's
// key.
pub data VisitIndexes {
  without_release: store.Index<Text>,
  with_work_left: store.Index<Text>,
  followed: store.Index<(Text, Text)>,
}

pub data AmendmentIndexes { withdrawn: store.Index<Text> }

pub VisitIndexes is store.Indexes<(Text, Text), Private<Visit>> {
  fn add_keys(edit self, key: (Text, Text), stored: Private<Visit>) {
    if stored.read_for_index(@without_release).work.kind is :repair { @without_release.add(key.0) }
    if stored.read_for_index(@with_work_left).work_left is not none { @with_work_left.add(key.0) }
    if stored.read_for_index(@followed).follows is some(follows) {
      @followed.add((key.0, follows.visit))
    }
  }
}

pub AmendmentIndexes is store.Indexes<(Text, Text), Private<Amendment>> {
  fn add_keys(edit self, key: (Text, Text), stored: Private<Amendment>) {
    if stored.read_for_index(@withdrawn).diagnosis is none { @withdrawn.add(key.0) }
  }
}

// The key is that of a visit whose follow-up is cancelled.
pub data CorrectionIndexes { cancelled: store.Index<(Text, Text)> }

pub CorrectionIndexes is store.Indexes<(Text, Text), Private<Correction>> {
  fn add_keys(edit self, key: (Text, Text), stored: Private<Correction>) {
    made = stored.read_for_index(@cancelled)
    if made.cancels_follow_up { @cancelled.add((key.0, made.visit)) }
  }
}

// The owner of each private row is its elevator's code, which is also the start of its key.
pub type State {
  pub components: store.Table<Text, Component> = store.Table(),  // by code
  pub tariffs: store.Table<Date, Tariff> = store.Table(),        // by first day
  pub plans: store.Table<Text, Plan> = store.Table(),            // by code
  pub elevators: store.Table<Text, Private<Elevator>> = store.Table(),
  pub managers: store.Table<Text, Text, store.InMemory, ManagerIndexes> = store.Table(),
  pub contracts: store.Table<(Text, Date), Private<Contract>> = store.Table(),
  pub visits: store.Table<(Text, Text), Private<Visit>, store.InMemory, VisitIndexes> =
    store.Table(),
  // by visit
  pub amendments: store.Table<(Text, Text), Private<Amendment>, store.InMemory, AmendmentIndexes> =
    store.Table(),
  pub corrections: store.Table<(
    Text,
    Text,
  ), Private<Correction>, store.InMemory, CorrectionIndexes> = store.Table(),
}

pub State is store.Tables

pub const database = saved_state.Database<State>.new()

pub fn State.tariff_on(self, day: Date) -> Tariff? {
  @tariffs.all().through(day).reversed().limit(1).values().first()
}

pub fn State.check_diagnosis(self, diagnosis: Diagnosis) {
  found = @components.get(diagnosis.component)
  _ = error.check_field("diagnosis.component", found, "isn't a component")
}

// Counts the elevator's contracts that share a day with the year from `starts_on`.
pub fn State.contracts_overlapping(self, elevator: Str, starts_on: StartDate) -> Size {
  keys = @contracts.all().under(elevator).keys()
  keys.count(((_, other)) => contract.years_overlap(other, starts_on))
}

pub State is saved_state.Stored {
  keeps_members = true

  fn rules(before: State, after: State, edit tx: Tx) {
    // A new table won't compile until it's listed here.
    State {
      components,
      tariffs,
      plans,
      elevators,
      managers,
      contracts,
      visits,
      amendments,
      corrections,
    } = after

    is_supervisor = tx.role >= Role.supervisor.rank

    // Moving a component would regroup the visits of every elevator.
    tx.guard_rule(
      "supervisors add components, which then never change",
      components.all_changes(before.components, (_, was, _) => is_supervisor and was is none),
    )

    tx.guard_rule(
      "only supervisors change the terms",
      tariffs.all_changes(before.tariffs, (_, _, _) => is_supervisor)
        and plans.all_changes(before.plans, (_, _, _) => is_supervisor),
    )

    tx.guard_rule(
      "only supervisors change an elevator or its manager",
      elevators.all_changes(before.elevators, (_, _, _) => is_supervisor)
        and managers.all_changes(before.managers, (_, _, _) => is_supervisor),
    )

    tx.guard_rule(
      "only supervisors change contracts, and no day is in two of an elevator's",
      contracts.all_changes(before.contracts, ((elevator, starts_on), _, row) => {
        is_supervisor and (row is none or after.contracts_overlapping(elevator, starts_on) == 1)
      }),
    )

    tx.guard_rule(
      "an elevator's contracts are within its quota",
      contracts.all_changes(before.contracts, ((elevator, _), _, _) => {
        contracts.count_under(elevator) <= max_contract_years
      }),
      message: "This elevator has too many contract years.",
    )

    tx.guard_rule(
      "only staff add reports",
      visits.all_changes(before.visits, (_, _, _) => tx.role >= Role.mechanic.rank),
    )

    tx.guard_rule(
      "an elevator's visits are within its quota",
      visits.all_changes(before.visits, ((elevator, _), _, _) => {
        counted = visits.count_under(elevator) - amendments.count_by(it => it.withdrawn, elevator)
        adds_only_releases = visits.count_by(it => it.without_release, elevator)
          == before.visits.count_by(it => it.without_release, elevator)
        counted <= if adds_only_releases { max_visits_for_release } else { max_visits }
      }),
      message: "This elevator has too many visits.",
    )

    tx.guard_rule(
      "only supervisors amend a report",
      amendments.all_changes(before.amendments, (_, _, _) => is_supervisor),
    )

    is_recorded = tx.keeps_rule(
      "each amendment is recorded as a correction",
      amendments.all_changes(before.amendments, ((elevator, _), _, _) => {
        corrections.count_under(elevator) > before.corrections.count_under(elevator)
      }),
    )
    proved require is_recorded

    tx.guard_rule(
      "a withdrawal is final",
      amendments.all_old_rows(
        before.amendments,
        row => row != Private(row.owner, Amendment { diagnosis: none }),
      ),
    )

    tx.guard_rule(
      "only supervisors add corrections",
      corrections.all_changes(before.corrections, (_, _, _) => is_supervisor),
    )

    is_kept = tx.keeps_rule(
      "reports and corrections never change",
      visits.all_old_rows(before.visits, _ => false)
        and corrections.all_old_rows(before.corrections, _ => false),
    )
    proved require is_kept
  }
}
