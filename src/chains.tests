// Drawn reports, follow-ups and supervisors' changes, checked against a plain list of the reports.
import json
import server/scenarios { Reply, TestClient }
import ./diagnosis { Cause, Diagnosis }
import ./scenes {
  Site, follow_up_on, morning_on, refusal, report, waiting_in, with_readme_site, withdraw,
}

with scenarios

type Place = doors | belt | lock

// The second is inside the repeat window of the first, and the last is after the contract.
table Day | date: Str {
  first   | "2026-03-02"
  second  | "2026-03-09"
  third   | "2026-06-01"
  last    | "2027-01-05"
}

type Hour = Int where 10 <= it <= 12
type Hours = Int where 1 <= it <= 2
type Who = Int where 0 <= it < 3
data Shift { who: Who, day: Day, start: Hour, hours: Hours, leaves_work: Bool }

fn Shift.begins(self) -> Int { Int(@day) * 24 + @start }
fn Shift.ends(self) -> Int { @begins() + @hours }

fn Shift.overlaps(self, other: Shift) -> Bool {
  max(@begins(), other.begins()) < min(@ends(), other.ends())
}

// `which` picks one of the reports, even if it was withdrawn.
type Step =
  | call(Shift, Place, Cause)
  | follow(which: u8, Shift)
  | join(who: Who, start: Hour, hours: Hours)  // the latest follow-up, on its day
  | correct(which: u8, Place, Cause)
  | withdraw(which: u8)
  | cancel(which: u8)

// A report has its own diagnosis, or the position of the one that it follows.
type Source = own(Diagnosis) | follows(Size)

data Row {
  id: Text,
  shift: Shift,
  source: Source,
  is_withdrawn: Bool = false,
  is_cancelled: Bool = false,
}

type Model { site: Site, staff: List<TestClient>, rows: List<Row> = [] }

fn Model.followers(self, at: Size) -> List<Row> {
  @rows.filter(row => row.source == :follows(at) and not row.is_withdrawn)
}

fn Model.follow_up(self, at: Size) -> Text {
  if not @rows[at].shift.leaves_work { return "" }
  if @rows[at].is_cancelled { return "cancelled" }
  if @followers(at).is_empty() { "open" } else { "done" }
}

fn Model.diagnosis(self, at: Size) -> Diagnosis {
  match @rows[at].source {
    :own(diagnosis) => diagnosis
    :follows(earlier) => @diagnosis(earlier)
  }
}

fn Model.is_busy(self, shift: Shift) -> Bool {
  @rows.any(
    row => not row.is_withdrawn and row.shift.who == shift.who and row.shift.overlaps(shift)
  )
}

// Expects the first of the refusals that fits, or else success. Returns whether it was accepted.
fn is_accepted(reply: Reply, refusals: [(Bool, Str)]) -> Bool {
  expected = refusals.first_where(it => it.0)?.1 else "201"
  expect (if reply.status() == 201 { "201" } else { refusal(reply) }) == expected
  reply.status() == 201
}

fn Model.call(edit self, shift: Shift, diagnosis: Diagnosis) {
  var draft =
    morning_on(shift.day.date, "belt", "{shift.start}:00", "{shift.start + shift.hours}:00")
  draft.diagnosis = diagnosis
  if shift.leaves_work { draft = draft.leaving_work() }
  reply = report(@staff[shift.who], draft)
  if is_accepted(reply, [(@is_busy(shift), "409 already_reported")]) {
    @rows.push(Row { id: reply.text_at("id"), shift, source: :own(diagnosis) })
  }
}

fn Model.follow(edit self, at: Size, shift: Shift) {
  (from, to) = ("{shift.start}:00", "{shift.start + shift.hours}:00")
  var draft = follow_up_on(shift.day.date, @rows[at].id, from, to)
  if shift.leaves_work { draft = draft.leaving_work() }
  reply = report(@staff[shift.who], draft)
  is_colleague = @follow_up(at) == "done" and @followers(at).any(row => row.shift.overlaps(shift))
  if is_accepted(reply, [
    (@rows[at].is_withdrawn, "400 bad_follow_up"),
    (shift.begins() < @rows[at].shift.ends(), "400 bad_times"),
    (@follow_up(at) != "open" and not is_colleague, "409 no_follow_up"),
    (@is_busy(shift), "409 already_reported"),
  ]) {
    @rows.push(Row { id: reply.text_at("id"), shift, source: :follows(at) })
  }
}

fn Model.apply(edit self, step: Step) {
  match step {
    :call(shift, place, cause) => @call(shift, Diagnosis { component: place.name, cause })
    :follow(which, shift) => @follow(which % @rows.size, shift)
    :join(who, start, hours) => {
      latest = @rows.last_where(row => row.source is :follows(_)) else return
      if latest.source is :follows(at) { @follow(at, Shift { ..latest.shift, who, start, hours }) }
    }
    :correct(which, place, cause) => {
      at = which % @rows.size
      reply = scenes.rediagnose(@site.sabine, @rows[at].id, place.name, cause)
      if @may_change(at, reply, @rows[at].source is :follows(_), "409 is_follow_up") {
        @rows[at].source = :own(Diagnosis { component: place.name, cause })
      }
    }
    :withdraw(which) => {
      at = which % @rows.size
      reply = withdraw(@site.sabine, @rows[at].id)
      if @may_change(at, reply, @follow_up(at) == "done", "409 has_follow_up") {
        @rows[at].is_withdrawn = true
      }
    }
    :cancel(which) => {
      at = which % @rows.size
      reply = scenes.cancel_follow_up(@site.sabine, @rows[at].id)
      if @may_change(at, reply, @follow_up(at) != "open", "409 no_follow_up") {
        @rows[at].is_cancelled = true
      }
    }
  }
}

fn Model.may_change(self, at: Size, reply: Reply, is_refused: Bool, conflict: Str) -> Bool {
  is_accepted(reply, [(@rows[at].is_withdrawn, "404 not_found"), (is_refused, conflict)])
}

fn Model.expect_shown(self) {
  page = json.parse(@site.ann.get("/elevators/e1/visits").body)
  items = page.at("items").items().list()
  expect items.size == @rows.count(row => not row.is_withdrawn)

  var waiting = List<Text>()
  for at, row in @rows {
    if row.is_withdrawn { continue }
    shown = items.first_where(it => it.at("id").as_text() == row.id) else panic("it's listed")
    expect (shown.at("follow_up").opt_text() else "") == @follow_up(at)
    expect shown.at("diagnosis").at("component").text() == @diagnosis(at).component
    expect shown.at("diagnosis").at("cause").text() == @diagnosis(at).cause.name
    if @follow_up(at) == "open" { waiting.push(row.id) }

    :follows(earlier) = row.source else continue
    followed =
      items.first_where(it => it.at("id").as_text() == @rows[earlier].id) else panic("it's listed")
    (charge, first) = (shown.at("charge"), followed.at("charge"))
    expect shown.at("failed_at").text() == followed.at("failed_at").text()
    expect charge.at("episode").text() == first.at("episode").text()

    // With one contract year, it has the very reason of that visit, but never uses the callout.
    expect charge.at("reason").text()
      == first.at("reason").text().replace("callout_used", "same_callout")
  }

  expect waiting_in(@site.ann.get("/follow-ups")) == waiting
}

test "follow-ups are taken, shown, listed and charged as a plain list of the reports says" (
  steps: [Step; 24],
) {
  set_time_limit(120s)
  with_readme_site(site => {
    staff = [site.max, site.sabine, site.mia]
    var model = Model { site, staff }
    first = Shift { who: 0, day: :first, start: 10, hours: 1, leaves_work: true }
    model.apply(:call(first, :belt, :wear))
    model.apply(:follow(0, Shift { ..first, day: :second }))
    for step in steps {
      model.apply(step)
      model.expect_shown()
    }
  })
}
