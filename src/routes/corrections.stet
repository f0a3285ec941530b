// The routes by which a supervisor corrects a report, and sees the charges change.
import error
import json { Json }
import server/http { Created, Reply, Request, Response, SignedIn }
import server/private_rows { Private }
import server/saved_state { Tx }
import server/verbs { Verbs }
import /src/access { Supervisor, Viewer }
import /src/changes { ChargeChange }
import /src/correction { Amendment, Correction }
import /src/diagnosis { Diagnosis }
import /src/follow_up
import /src/history
import /src/names { Code, Remarks }
import /src/standing { Standing }
import /src/state { State, database }
import ./paging { Page, Wanted }

pub fn add_routes(edit router: http.Router<Text>) {
  router.read("GET /elevators/:elevator/corrections", list)
  router.write("POST /elevators/:elevator/visits/:id/corrections", correct)
  router.write("POST /elevators/:elevator/visits/:id/withdrawal", withdraw)
  router.write("POST /elevators/:elevator/visits/:id/follow-up/cancellation", cancel_follow_up)
}

data CorrectionView {
  visit: Text,
  supervisor: Text,
  made_at: Moment,
  explanation: Text,
  before: Diagnosis,
  after: Diagnosis?,
  changes: List<ChargeChange>,
  cancels_follow_up: Bool??,  // It's left out unless it's true.
}

CorrectionView is Json { writes_null = true }

fn view(row: Correction) -> CorrectionView {
  CorrectionView {
    visit: row.visit,
    supervisor: row.supervisor,
    made_at: row.made_at,
    explanation: row.explanation,
    before: row.before,
    after: row.after,
    changes: row.changes,
    cancels_follow_up: if row.cancels_follow_up { some(true) } else { none },
  }
}

fn list(
  caller: SignedIn<Text>,
  request: Request,
  elevator: Code,
  wanted: Wanted,
) -> Page<CorrectionView> {
  database.read(request, state => {
    viewer = access.viewer_for(state, caller, elevator)
    rows = state.corrections.all().under(elevator)
    paging.reply(rows.page(wanted.from, wanted.limit, (_, stored) => view(viewer.open(stored))))
  })
}

data NewDiagnosis is Json { diagnosis: Diagnosis, explanation: Remarks }

fn correct(
  supervisor: Supervisor,
  request: Request,
  elevator: Code,
  id: Str,
  new: NewDiagnosis,
) -> Response {
  database.write(request, supervisor.caller, (state, tx) => {
    viewer = access.viewer_for(state, supervisor.caller, elevator)
    state.check_diagnosis(new.diagnosis)
    if error.found(standing.find(state, viewer, id)).reported.follows is not none {
      fail error.conflict("correct the first report of its chain", code: "is_follow_up")
    }

    amend(edit state, edit tx, viewer, id, Amendment { diagnosis: new.diagnosis }, new.explanation)
  })
}

data Explained is Json { explanation: Remarks }

// For a report with the wrong times, parts or elevator, which the mechanic can then make again.
fn withdraw(
  supervisor: Supervisor,
  request: Request,
  elevator: Code,
  id: Str,
  withdrawal: Explained,
) -> Response {
  database.write(request, supervisor.caller, (state, tx) => {
    viewer = access.viewer_for(state, supervisor.caller, elevator)
    reported = error.found(standing.find(state, viewer, id)).reported
    if follow_up.status(state, viewer, id, reported) is some(:done) {
      fail error.conflict("withdraw its follow-up first", code: "has_follow_up")
    }

    amend(edit state, edit tx, viewer, id, Amendment { diagnosis: none }, withdrawal.explanation)
  })
}

fn cancel_follow_up(
  supervisor: Supervisor,
  request: Request,
  elevator: Code,
  id: Str,
  cancellation: Explained,
) -> Response {
  database.write(request, supervisor.caller, (state, tx) => {
    viewer = access.viewer_for(state, supervisor.caller, elevator)
    Standing { reported, diagnosis } = error.found(standing.find(state, viewer, id))
    if follow_up.status(state, viewer, id, reported) is not some(:open) {
      fail follow_up.not_open()
    }

    row = Correction {
      visit: id,
      supervisor: tx.user_id,
      made_at: tx.now,
      explanation: cancellation.explanation,
      before: diagnosis,
      after: diagnosis,
      changes: [],
      cancels_follow_up: true,
    }

    record(edit state, edit tx, elevator, row)
  })
}

fn amend(
  edit state: State,
  edit tx: Tx,
  viewer: Viewer,
  id: Str,
  amendment: Amendment,
  explanation: Remarks,
) -> Response {
  elevator = viewer.elevator()
  before = history.load(state, viewer)
  position = error.found(before.position(id))
  state.amendments.put((elevator, id), Private(elevator, amendment))
  row = Correction {
    visit: id,
    supervisor: tx.user_id,
    made_at: tx.now,
    explanation,
    before: before.entries[position].diagnosis,
    after: amendment.diagnosis,
    changes: changes.between(before, history.load(state, viewer)),
  }

  record(edit state, edit tx, elevator, row)
}

fn record(edit state: State, edit tx: Tx, elevator: Str, row: Correction) -> Response {
  state.corrections.insert((elevator, tx.new_id()), Private(elevator, row))
  Created(view(row)).respond()
}
