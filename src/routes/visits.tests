import server/scenarios
import /src/diagnosis { Cause }
import /src/samples
import /src/scenes {
  Draft, billed, ids_in, morning_on, release_on, repair_on, report, tariff_from, with_readme_site,
  with_site, withdraw,
}

with scenarios

test "a manager sees an included visit, a free return and a chargeable visit" {
  with_site(site => {
    first = report(site.max, repair_on("2027-02-06", "motor").with_motor())  // a Saturday
    second = report(site.max, Draft { ..repair_on("2027-02-08", "belt"), trip_counter: 1_000 })
    third = report(site.max, Draft { ..repair_on("2027-02-09", "belt"), trip_counter: 2_001 })
    expect billed(first) == "included callout_used 550.00 0.00 450.00"
    expect billed(second) == "free_return fault_not_fixed 0.00 150.00 0.00"
    expect billed(third) == "chargeable no_callouts_left 0.00 0.00 150.00"
    expect second.text_at("charge.episode") == first.text_at("id")

    // A tariff that's set afterward changes none of them.
    _ = site.sabine.post("/tariffs", tariff_from("2026-01-01", "999"))
    page = site.ann.get("/elevators/e1/visits?limit=2")
    expect page.json_at("items") == "[{first.body},{second.body}]"
    rest = site.ann.get("/elevators/e1/visits?from={page.text_at("next")}")
    expect rest.json_at("items") == "[{third.body}]" and rest.json_at("next") == "null"
  })
}

test "passengers are freed at the plan's cost on a weekend with no callouts left" {
  with_site(site => {
    _ = report(site.max, repair_on("2027-02-01", "belt"))
    alone = report(site.max, release_on("2027-02-06", "drive"))
    expect billed(alone) == "included passenger_release 200.00 0.00 0.00"
    with_repair =
      report(site.max, Draft { ..release_on("2027-02-07", "brake"), release_only: false })
    expect billed(with_repair) == "chargeable no_callouts_left 125.00 0.00 75.00"
  })
}

test "a public holiday has no surcharge, and a release with no contract is the customer's" {
  with_readme_site(site => {
    expect billed(report(site.max, morning_on("2026-05-01", "belt").caused_by(:not_found)))
      == "included callout_used 150.00 0.00 0.00"
    rescue = report(site.max, morning_on("2027-01-05", "belt").as_release())
    expect rescue.status() == 201 and billed(rescue) == "chargeable no_contract 0.00 0.00 150.00"
  })
}

test "damage from outside a release's window has its own episode" {
  damage = morning_on("2026-03-02", "belt").caused_by(:misuse)
  with_readme_site(site => {
    expect report(site.max, morning_on("2026-01-05", "belt").as_release()).status() == 201
    reply = report(site.max, damage)
    expect reply.text_at("charge.episode") == reply.text_at("id")
  })
}

test "a late report takes its place by when the visit began" {
  with_site(site => {
    id = report(site.max, repair_on("2027-02-08", "belt")).text_at("id")
    expect report(site.max, repair_on("2027-02-01", "belt")).text_at("charge.decision")
      == "included"
    expect site.show(id).text_at("charge.decision") == "free_return"
  })
}

test "the day of the failure in Germany decides the contract year" {
  with_site(site => {
    new_year = samples.at("2026-12-31T23:00:00Z")
    before = report(site.max, Draft { ..repair_on("2027-01-04", "belt"), failed_at: new_year - 1s })
    after = report(site.max, Draft { ..repair_on("2027-01-05", "drive"), failed_at: new_year })
    expect billed(before) == "chargeable no_contract 0.00 0.00 150.00"
    expect billed(after) == "included callout_used 150.00 0.00 0.00"
  })
}

test "a page's next still works after its visit is withdrawn" {
  with_readme_site(site => {
    ids = [2, 3, 4].map(day => report(site.max, morning_on("2026-03-0{day}", "belt")).text_at("id"))
    next = site.ann.get("/elevators/e1/visits?limit=1").text_at("next")
    for at in 1..=2 {
      expect withdraw(site.sabine, ids[at]).status() == 201
      page = site.ann.get("/elevators/e1/visits?limit=1&from={next}")
      expect page.status() == 200
      expect ids_in(page) == ids[at + 1..] and page.json_at("next") == "null"
    }
  })
}

test "a list can't start from what was never a visit of its elevator" {
  with_site(site => {
    draft = repair_on("2027-02-01", "belt")
    expect report(site.max, draft).status() == 201
    expect scenes.add_elevator(site.sabine, "e2", scenes.member_id("ann")).status() == 201
    other = report(site.max, draft, "e2").text_at("id")
    unknown = site.ann.get("/elevators/e1/visits?from=nothing")
    expect unknown.status() == 400 and unknown.text_at("field") == "from"
    expect site.ann.get("/elevators/e1/visits?from={other}").status() == 400

    expect withdraw(site.sabine, other, "e2").status() == 201
    expect site.ann.get("/elevators/e1/visits?from={other}").status() == 400
  })
}

// There are few of each, so that visits often begin together, and are often a crew's.
table Found   | component: Str | cause: Cause {
  worn_belt   | "belt"         | :wear
  worn_drive  | "drive"        | :wear
  forced_belt | "belt"         | :misuse
}

data Listed { is_late: Bool, is_long: Bool, found: Found, corrected: Found? }
type Limit = Int where 1 <= it <= 4

// Each report is a different mechanic's, since their times overlap.
fn add_visits(site: scenes.Site, reports: [Listed]) {
  for i, listed in reports {
    var draft = repair_on("2027-02-01", listed.found.component, listed.found.cause)
    if listed.is_late { draft.started_at += 1s }
    if listed.is_long { draft.finished_at += 1h }
    mechanic = scenes.hire(site.sabine, "mechanic{i}", "mechanic")
    id = report(mechanic, draft).text_at("id")
    if listed.corrected is some(found) {
      expect scenes.rediagnose(site.sabine, id, found.component, found.cause).status() == 201
    }
  }
}

test "a list goes on with the visits after a withdrawn one, in drawn histories with ties" (
  reports: [Listed; 5],
  limit: Limit,
  is_also_withdrawn: [Bool; 4],
) {
  set_time_limit(120s)
  with_site(site => {
    add_visits(site, reports)
    whole = site.ann.get("/elevators/e1/visits")
    ids = ids_in(whole)
    next = site.ann.get("/elevators/e1/visits?limit={limit}").text_at("next")

    // The page has all that the reader hasn't seen, and starts with one of them.
    expect withdraw(site.sabine, ids[limit]).status() == 201
    standing = ids_in(site.ann.get("/elevators/e1/visits"))
    first_unseen = standing.find_where(id => not ids[..limit].has(id)) else standing.size
    expect ids_in(site.ann.get("/elevators/e1/visits?from={next}")) == standing[first_unseen..]

    // Other withdrawals can move only the visits that began with it.
    for i, id in standing {
      if is_also_withdrawn[i] { expect withdraw(site.sabine, id).status() == 201 }
    }

    rest = ids_in(site.ann.get("/elevators/e1/visits?from={next}"))
    starts = List.filled_by(ids.size, i => samples.at(whole.text_at("items.{i}.started_at")))
    left = ids_in(site.ann.get("/elevators/e1/visits"))
    for i, id in ids {
      if starts[i] != starts[limit] {
        expect rest.has(id) == (left.has(id) and starts[i] > starts[limit])
      }
    }
  })
}
