// The routes by which a supervisor corrects a report, and sees the charges change.
import error
import json { Json }
import server/http { Created, Reply, Request, Response, SignedIn }
import server/private_rows { Private }
import server/verbs { Verbs }
import /src/access { Supervisor }
import /src/correction { Amendment, Correction }
import /src/history { ChargeChange }
import /src/names { Code, Remarks }
import /src/state { database }
import /src/visit { Diagnosis }
import ./paging { Page, Wanted }

pub fn add_routes(edit router: http.Router<Text>) {
  router.read("GET /elevators/:elevator/corrections", list)
  router.write("POST /elevators/:elevator/visits/:id/corrections", correct)
}

data CorrectionView {
  visit: Text,
  supervisor: Text,
  made_at: Moment,
  explanation: Text,
  before: Diagnosis,
  after: Diagnosis,
  changes: List<ChargeChange>,
}

CorrectionView is Json

fn view(row: Correction) -> CorrectionView {
  CorrectionView {
    visit: row.visit,
    supervisor: row.supervisor,
    made_at: row.made_at,
    explanation: row.explanation,
    before: row.before,
    after: row.after,
    changes: row.changes,
  }
}

fn list(
  caller: SignedIn<Text>,
  request: Request,
  elevator: Code,
  wanted: Wanted,
) -> Page<CorrectionView> {
  database.read(request, state => {
    viewer = access.viewer_for(state, caller, elevator)
    rows = state.corrections.all().under(elevator)
    paging.reply(rows.page(wanted.from, wanted.limit, (_, stored) => view(viewer.open(stored))))
  })
}

data NewDiagnosis is Json { diagnosis: Diagnosis, explanation: Remarks }

fn correct(
  supervisor: Supervisor,
  request: Request,
  elevator: Code,
  id: Str,
  new: NewDiagnosis,
) -> Response {
  database.write(request, supervisor.caller, (state, tx) => {
    viewer = access.viewer_for(state, supervisor.caller, elevator)
    state.check_diagnosis(new.diagnosis)
    before = history.load(state, viewer)
    position = error.found(before.position(id))
    state.amendments.put((elevator, id), Private(elevator, Amendment { diagnosis: new.diagnosis }))
    row = Correction {
      visit: id,
      supervisor: tx.user_id,
      made_at: tx.now,
      explanation: new.explanation,
      before: before.entries[position].diagnosis,
      after: new.diagnosis,
      changes: history.load(state, viewer).changes_since(before),
    }

    state.corrections.insert((elevator, tx.new_id()), Private(elevator, row))
    Created(view(row)).respond()
  })
}
