// Reports at an elevator that needs order numbers.
import json
import server/scenarios { Reply, TestClient }
import ./diagnosis { Cause }
import ./scenes {
  Draft, Site, billed, follow_up_on, morning_on, refusal, report, with_readme_site, withdraw,
}

with scenarios

fn Site.details(self, needs_order: Bool) -> Text {
  manager = @sabine.get("/elevators/e1").text_at("manager")
  body = json.object().put("address", "Ring 1").put("manager", manager)
  body.put("needs_order", needs_order).finish()
}

fn Site.set_needs_order(self, needs_order: Bool) {
  expect @sabine.put("/elevators/e1", @details(needs_order)).status() == 200
}

fn with_callouts_used_up(needs_order: Bool = true, scene: fn(Site)) {
  with_readme_site(site => {
    if needs_order { site.set_needs_order(true) }
    for day in ["2026-01-05", "2026-02-16"] {
      expect billed(report(site.max, morning_on(day, "light"))) == included
    }

    scene(site)
  })
}

const included = "included callout_used 150.00 0.00 0.00"
const beyond_callouts = "chargeable no_callouts_left 0.00 0.00 150.00"
const march_2 = morning_on("2026-03-02", "doors")

fn Draft.numbered(self) -> Draft { Draft { ..self, order_number: "PO-4711" } }

// All that Ann can read of what happened at e1.
fn Site.pages(self) -> List<Text> {
  paths = ["visits", "callouts", "corrections"].map(name => "/elevators/e1/{name}")
  (paths + ["/follow-ups"]).map(path => @ann.get(path).body)
}

test "a repair beyond the callouts is refused until it has a number, which is then kept" {
  repair = march_2.with_motor()
  with_callouts_used_up(site => {
    // Even the key of a refused report isn't left behind.
    (max, before) = (site.max.with_header("idempotency-key", "march-2"), site.pages())
    expect refusal(report(max, repair)) == "409 order_needed"
    expect site.pages() == before

    accepted = report(max, repair.numbered())
    expect accepted.status() == 201
    expect billed(accepted) == "chargeable no_callouts_left 0.00 0.00 950.00"

    scenarios.kill()
    scenarios.start([])
    expect site.ann.get("/elevators/e1/visits").int_at("items.size") == 3
    expect site.show(accepted.text_at("id")).text_at("order_number") == "PO-4711"
    expect site.ann.get("/elevators/e1").json_at("needs_order") == "true"
  })
}

test "a supervisor turns the need on and off, for new reports alone" {
  with_callouts_used_up(needs_order: false, site => {
    expect site.ann.get("/elevators/e1").json_at("needs_order") == "false"
    expect billed(report(site.max, march_2)) == beyond_callouts

    (before, next) = (site.pages(), morning_on("2026-03-03", "drive"))
    expect site.ann.put("/elevators/e1", site.details(true)).status() == 403
    site.set_needs_order(true)
    expect site.pages() == before
    expect refusal(report(site.max, next)) == "409 order_needed"

    expect site.sabine.put("/elevators/e1", `{"address":"Ring 1"}`).json_at("needs_order")
      == "false"
    expect report(site.max, next).status() == 201
  })
}

test "a free return, damage and a visit without a contract need no number" {
  with_callouts_used_up(site => {
    expect billed(report(site.max, march_2.numbered())) == beyond_callouts
    expect billed(report(site.max, morning_on("2026-03-09", "doors")))
      == "free_return fault_not_fixed 0.00 150.00 0.00"
    expect billed(report(site.max, morning_on("2026-03-10", "drive").caused_by(:misuse)))
      == "chargeable damage 0.00 0.00 150.00"
    expect billed(report(site.max, morning_on("2027-01-05", "doors")))
      == "chargeable no_contract 0.00 0.00 150.00"
  })
}

test "colleagues and follow-ups each give the number themselves" {
  with_callouts_used_up(site => {
    a = report(site.max, march_2.numbered().leaving_work()).text_at("id")
    colleague = morning_on("2026-03-02", "doors", "09:30", "10:30")
    (fitting, before) = (follow_up_on("2026-03-09", a), site.pages())
    expect refusal(report(site.sabine, colleague)) == "409 order_needed"
    expect refusal(report(site.max, fitting)) == "409 order_needed"
    expect refusal(report(site.max, fitting.leaving_work())) == "409 order_needed"
    expect site.show(a).text_at("follow_up") == "open" and site.pages() == before

    expect billed(report(site.sabine, colleague.numbered())) == beyond_callouts
    expect billed(report(site.max, fitting.numbered())) == beyond_callouts
    expect site.show(a).text_at("follow_up") == "done"
  })
}

test "a late report may take the callout of a visit that has no number" {
  with_readme_site(site => {
    site.set_needs_order(true)
    expect billed(report(site.max, morning_on("2026-02-16", "light"))) == included
    a = report(site.max, march_2)
    expect billed(a) == included
    expect billed(report(site.max, morning_on("2026-01-05", "light"))) == included

    shown = site.show(a.text_at("id"))
    expect billed(shown) == beyond_callouts and not shown.contains("order_number")
  })
}

test "a withdrawal, a correction and a new contract may each charge a visit that has no number" {
  with_callouts_used_up(site => {
    first = report(site.max, march_2.numbered()).text_at("id")
    back = report(site.max, morning_on("2026-03-09", "doors")).text_at("id")
    expect withdraw(site.sabine, first).status() == 201

    damage = report(site.max, morning_on("2026-03-10", "drive").caused_by(:misuse)).text_at("id")
    expect scenes.rediagnose(site.sabine, damage, "drive", :wear).status() == 201

    expect site.sabine.delete("/elevators/e1/contracts/2026-01-01").status() == 204
    uncovered = report(site.max, morning_on("2026-06-01", "doors")).text_at("id")
    expect scenes.add_contract(site.sabine, "e1", "2026-01-01").status() == 201
    for id in [back, damage, uncovered] { expect billed(site.show(id)) == beyond_callouts }
  })
}

test "an included report may have a number, and the other refusals come first" {
  with_readme_site(site => {
    site.set_needs_order(true)
    first = report(site.max, Draft { ..morning_on("2026-01-05", "light"), order_number: "PO-1" })
    expect billed(first) == included and first.text_at("order_number") == "PO-1"
    expect billed(report(site.max, morning_on("2026-02-16", "light"))) == included
    expect report(site.max, Draft { ..march_2, order_number: "" }).status() == 400
    expect refusal(report(site.max, morning_on("2026-03-02", "doors", "10:00", "09:00")))
      == "400 bad_times"

    a = report(site.max, march_2.numbered()).text_at("id")
    expect refusal(report(site.max, march_2)) == "409 already_reported"
    expect refusal(report(site.max, follow_up_on("2026-03-09", a))) == "409 no_follow_up"
  })
}

test "a report that freed a passenger needs no number, but its colleague and its follow-up do" {
  with_callouts_used_up(site => {
    expect billed(report(site.max, morning_on("2026-02-23", "drive").as_release()))
      == "included passenger_release 150.00 0.00 0.00"

    freed_at = march_2.started_at + 30m
    both = report(site.max, Draft { ..march_2.leaving_work(), passenger_freed_at: freed_at })
    expect billed(both) == "chargeable no_callouts_left 100.00 0.00 50.00"
    expect refusal(report(site.sabine, march_2)) == "409 order_needed"
    expect refusal(report(site.max, follow_up_on("2026-03-09", both.text_at("id"))))
      == "409 order_needed"
  })
}

test "of three faults that are reported at once, two get the callouts and one is refused" (
  lags: [scenes.Lag; 3],
) {
  set_time_limit(120s)
  with_readme_site(site => {
    site.set_needs_order(true)
    staff = [site.max, site.sabine, site.mia]
    places = ["doors", "drive", "light"]
    replies = scenes.race(lags, i => report(staff[i], morning_on("2026-03-02", places[i])))
    outcomes = replies.map(it => if it.status() == 201 { billed(it) } else { refusal(it) })
    expect outcomes.sorted() == ["409 order_needed", included, included]
    expect site.ann.get("/elevators/e1/visits").int_at("items.size") == 2
  })
}

type Place = doors | drive | light

// The second is inside the repeat window of the first, and the last is after the contract.
table Day | date: Str {
  first   | "2026-03-02"
  second  | "2026-03-09"
  third   | "2026-06-01"
  fourth  | "2026-09-01"
  last    | "2027-01-05"
}

type Kind = repair | release | both
data Sender { is_max: Bool, gives_number: Bool }

// `which` picks one of the reports, even if it was withdrawn.
type Step =
  | repair(Sender, Day, Place)
  | call(Sender, Day, Place, Cause, Kind)
  | follow(Sender, Day, which: u8)
  | correct(which: u8, Place, Cause)
  | withdraw(which: u8)
  | set_need(Bool)

// e2 gets all that e1 does, but never needs a number or is given one. `ids` has each report's at
// both.
type Twins { site: Site, needs_order: Bool = true, ids: List<(Text, Text)> = [] }

// `draft_for` takes the elevator.
fn Twins.report_to_both(
  edit self,
  sender: Sender,
  frees_passenger: Bool,
  draft_for: fn(Str) -> Draft,
) {
  mechanic = if sender.is_max { @site.max } else { @site.sabine }
  number: Text? = if sender.gives_number { "PO-{@ids.size}" } else { none }
  plain = report(mechanic, draft_for("e2"), "e2")
  before = @site.pages()
  var reply = report(mechanic, Draft { ..draft_for("e1"), order_number: number })
  if plain.status() != 201 {
    expect refusal(reply) == refusal(plain)
    return
  }

  is_needed = @needs_order and plain.text_at("charge.reason") == "no_callouts_left"
  if is_needed and number is none and not frees_passenger {
    expect refusal(reply) == "409 order_needed" and @site.pages() == before
    reply = report(mechanic, draft_for("e1").numbered())
  }

  expect billed(reply) == billed(plain)
  @ids.push((reply.text_at("id"), plain.text_at("id")))
}

fn Twins.apply(edit self, step: Step) {
  match step {
    :repair(sender, day, place) => @apply(:call(sender, day, place, :wear, :repair))
    :call(sender, day, place, cause, kind) => {
      var draft = morning_on(day.date, place.name).caused_by(cause)
      if kind is not :repair { draft.passenger_freed_at = draft.started_at + 30m }
      if kind is :release { draft.release_only = true } else { draft.work_left = "Ordered" }
      @report_to_both(sender, kind is not :repair, _ => draft)
    }
    :follow(sender, day, which) => {
      (id, twin) = copy @ids[which % @ids.size]
      @report_to_both(sender, false, elevator => {
        follow_up_on(day.date, if elevator == "e1" { id } else { twin })
      })
    }
    :correct(which, place, cause) => {
      (id, twin) = @ids[which % @ids.size]
      expect scenes.rediagnose(@site.sabine, id, place.name, cause).status()
        == scenes.rediagnose(@site.sabine, twin, place.name, cause, "e2").status()
    }
    :withdraw(which) => {
      (id, twin) = @ids[which % @ids.size]
      expect withdraw(@site.sabine, id).status() == withdraw(@site.sabine, twin, "e2").status()
    }
    :set_need(needs_order) => {
      @site.set_needs_order(needs_order)
      @needs_order = needs_order
    }
  }
}

fn Twins.expect_same_charges(self) {
  (ours, plain) = (@site.ann.get("/elevators/e1/visits"), @site.ann.get("/elevators/e2/visits"))
  expect ours.int_at("items.size") == plain.int_at("items.size")
  for i in 0..ours.int_at("items.size") {
    expect billed(ours, "items.{i}.charge") == billed(plain, "items.{i}.charge")
    for path in ["items.{i}.id", "items.{i}.charge.episode"] {
      expect @ids.has((ours.text_at(path), plain.text_at(path)))
    }
  }
}

test "an elevator with order numbers is charged as its twin without them" (steps: [Step; 20]) {
  set_time_limit(120s)
  with_readme_site(site => {
    site.set_needs_order(true)
    expect scenes.add_elevator(site.sabine, "e2", scenes.member_id("ann")).status() == 201
    expect scenes.add_contract(site.sabine, "e2", "2026-01-01").status() == 201
    var twins = Twins { site }
    for place in [Place.light, Place.drive] {
      twins.apply(:repair(Sender { is_max: place is :light, gives_number: false }, :second, place))
    }

    for step in steps { twins.apply(step) }
    twins.expect_same_charges()
  })
}
