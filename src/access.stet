// Who may do what.
import error
import server/http { SignedIn }
import server/private_rows { Private, Reader }
import server/store
import server/verbs
import ./state { State }

// Each role may do all that those before it may. Whoever signs up starts as a building manager,
// who has no elevators. The accounts store the rank.
pub table Role | rank: Int {
  manager      | 0
  mechanic     | 1
  supervisor   | 2
}

pub fn Role.of_rank(rank: Int) -> Role {
  Role.all.first_where(role => role.rank == rank) else panic("an account's rank is a role's")
}

// Callers who have at least that role.
pub type Mechanic = verbs.HasRole<Text, 1>
pub type Supervisor = verbs.HasRole<Text, 2>

// The right to read one elevator's rows.
pub check Viewer { reader: Reader }

// Someone else's elevator gets 404, as if it didn't exist.
pub fn viewer_for(state: State, caller: SignedIn<Text>, elevator: Str) -> Viewer {
  claim if succeeds { result.reader.owner == elevator }
  claim if succeeds and caller.role == Role.manager.rank {
    state.managers.row(elevator) == some(caller.id)
  }

  may_see = is_staff(caller) or (state.managers.get(elevator) is some(id) and id == caller.id)
  if not (may_see and state.elevators.has(elevator)) { fail error.not_found() }
  Viewer { reader: private_rows.read_as(elevator) }
}

fn is_staff(caller: SignedIn<Text>) -> Bool { caller.role >= Role.mechanic.rank }

pub fn Viewer.elevator(self) -> Str { @reader.owner }

pub fn Viewer.open<T: Copy>(self, stored: Private<T>) -> read T {
  stored.read(@reader) else panic("a row is kept under its own elevator")
}

// What a claim finds in a table's row. That's none if there's no row, or it's another elevator's.
pub fn Viewer.sees<T: Copy + Owned>(self, row: Private<T>?) -> T? { (try row).read(@reader) }

// Returns a page of codes.
pub fn visible_elevators(
  state: State,
  caller: SignedIn<Text>,
  from: Str,
  limit: Int,
) -> store.Page<Text> {
  if is_staff(caller) {
    return state.elevators.all().page<Text>(from, limit, (code, _) => code)
  }

  state.managers.all_with_key(it => it.member, caller.id).page<Text>(from, limit, (code, _) => code)
}

// Goes through the caller's elevators in order, from that code on, until `goes_on` returns false.
pub fn scan_elevators(
  state: State,
  caller: SignedIn<Text>,
  first: Str,
  goes_on: fn(Viewer) -> Bool,
) {
  if is_staff(caller) {
    for row in state.elevators.all().from(first) {
      if not goes_on(viewer_for(state, caller, row.key())) { return }
    }
  } else {
    for row in state.managers.all_with_key(it => it.member, caller.id).from(first) {
      if not goes_on(viewer_for(state, caller, row.key())) { return }
    }
  }
}
