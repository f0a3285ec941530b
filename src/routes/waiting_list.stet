// The route that lists the visits whose follow-up is open.
import error
import json { Json }
import server/http { Request, SignedIn }
import server/verbs { Verbs }
import /src/access { Viewer }
import /src/diagnosis { Diagnosis }
import /src/follow_up
import /src/standing
import /src/state { State, database }
import /src/visit { Visit }
import ./paging { Page, Wanted }

pub fn add_routes(edit router: http.Router<Text>) { router.read("GET /follow-ups", list) }

data Waiting is Json {
  elevator: Text,
  visit: Text,
  work_left: Text,
  diagnosis: Diagnosis,
  since: Moment,
}

// The cursor is the place of a page's first item, so it doesn't need that item to be there.
fn Waiting.cursor(self) -> Text { "{@elevator}.{@visit}" }

// Returns the key of the visit to start from.
fn read_cursor(cursor: Str) -> (Text, Text) {
  if cursor.is_empty() { return ("", "") }
  (elevator, visit) = cursor.cut('.')
  (elevator, error.check_field("from", visit, "isn't a page's next"))
}

fn list(caller: SignedIn<Text>, request: Request, wanted: Wanted) -> Page<Waiting> {
  start = read_cursor(wanted.from)
  database.read(request, state => {
    // This gets one item too many, if there's a next page.
    var items = List<Waiting>()
    access.scan_elevators(state, caller, start.0, viewer => {
      announced = state.visits.all_with_key(it => it.with_work_left, viewer.elevator())
      for row in announced.from(start) {
        items.push(waiting(state, viewer, row.key().1, viewer.open(row.value())) else continue)
        if items.size > wanted.limit { return false }
      }

      true
    })

    next: Text? = if items.size > wanted.limit { items.remove(wanted.limit).cursor() } else { none }
    Page { items, next }
  })
}

// Returns none if the visit isn't on the list.
fn waiting(state: State, viewer: Viewer, id: Str, reported: Visit) -> Waiting? {
  if follow_up.status(state, viewer, id, reported) is not some(:open) { return none }
  Waiting {
    elevator: viewer.elevator(),
    visit: id,
    work_left: try reported.work_left,
    diagnosis: try standing.current_diagnosis(state, viewer, id, reported),
    since: reported.work.finished_at,
  }
}
