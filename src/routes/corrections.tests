import server/scenarios
import /src/scenes {
  billed, morning_on, rediagnose, repair_on, report, with_readme_site, with_site,
}

with scenarios

test "a correction shows every charge that it changes, and correcting it back restores them" {
  with_site(site => {
    first = report(site.max, repair_on("2027-02-01", "belt")).text_at("id")
    _ = report(site.max, repair_on("2027-02-02", "belt"))
    third = report(site.max, repair_on("2027-02-03", "drive")).text_at("id")
    original = site.ann.get("/elevators/e1/visits").body

    // The callout passes from the first visit to the third.
    reply = rediagnose(site.sabine, first, "belt", :misuse)
    expect reply.int_at("changes.size") == 2
    expect reply.text_at("changes.0.visit") == first and reply.text_at("changes.1.visit") == third
    expect billed(reply, "changes.0.before") == "included callout_used 150.00 0.00 0.00"
    expect billed(reply, "changes.0.after") == "chargeable damage 0.00 0.00 150.00"
    expect billed(reply, "changes.1.after") == "included callout_used 150.00 0.00 0.00"
    expect site.show(first).text_at("diagnosis.cause") == "misuse"

    undone = rediagnose(site.sabine, first, "belt", :wear)
    expect undone.text_at("before.cause") == "misuse"
    expect site.ann.get("/elevators/e1/visits").body == original
    expect site.ann.get("/elevators/e1/corrections").json_at("items")
      == "[{reply.body},{undone.body}]"
  })
}

test "a corrected component can join two episodes" {
  with_site(site => {
    first = report(site.max, repair_on("2027-02-01", "belt")).text_at("id")
    second = report(site.max, repair_on("2027-02-02", "drive")).text_at("id")
    reply = rediagnose(site.sabine, second, "motor", :wear)
    expect billed(reply, "changes.0.after") == "free_return fault_not_fixed 0.00 150.00 0.00"
    expect reply.text_at("changes.0.after.episode") == first
  })
}

test "a report on a broad component links two faults, until it's corrected to the exact one" {
  with_readme_site(site => {
    release = report(site.max, morning_on("2026-03-02", "doors", "08:15", "08:30").as_release())
    expect report(site.max, morning_on("2026-03-02", "lock")).status() == 201
    belt = report(site.max, morning_on("2026-03-09", "belt").with_motor())
    expect billed(belt) == "free_return fault_not_fixed 0.00 950.00 0.00"

    expect rediagnose(site.sabine, release.text_at("id"), "lock", :wear).status() == 201
    expect billed(site.show(belt.text_at("id"))) == "included callout_used 550.00 0.00 400.00"
  })
}

test "a correction needs a supervisor, a visit and a component" {
  with_site(site => {
    id = report(site.max, repair_on("2027-02-01", "belt")).text_at("id")
    expect rediagnose(site.max, id, "belt", :misuse).status() == 403
    expect rediagnose(site.ann, id, "belt", :misuse).status() == 403
    expect rediagnose(site.sabine, "nothing", "belt", :misuse).status() == 404
    expect rediagnose(site.sabine, id, "wings", :misuse).status() == 400
    expect site.ann.get("/elevators/e1/corrections").int_at("items.size") == 0
  })
}

test "a withdrawn report counts for nothing, and can be made again" {
  with_site(site => {
    first = report(site.max, repair_on("2027-02-01", "belt")).text_at("id")
    _ = report(site.max, repair_on("2027-02-02", "belt"))
    expect scenes.withdraw(site.max, first).status() == 403

    reply = scenes.withdraw(site.sabine, first)
    expect reply.json_at("after") == "null" and reply.json_at("changes.0.after") == "null"
    expect billed(reply, "changes.1.after") == "included callout_used 150.00 0.00 0.00"
    expect scenes.withdraw(site.sabine, first).status() == 404
    expect rediagnose(site.sabine, first, "belt", :wear).status() == 404
    expect report(site.max, repair_on("2027-02-01", "belt")).text_at("charge.reason")
      == "callout_used"
  })
}

test "a withdrawn report can't be read, and loses its correction if it's made again" {
  draft = morning_on("2026-03-02", "belt").with_motor()
  with_readme_site(site => {
    a = report(site.max, draft).text_at("id")
    expect rediagnose(site.sabine, a, "belt", :misuse).status() == 201
    expect billed(site.show(a)) == "chargeable damage 0.00 0.00 950.00"
    expect scenes.withdraw(site.sabine, a).status() == 201
    expect site.sabine.get("/elevators/e1/visits/{a}").status() == 404
    expect billed(report(site.max, draft)) == "included callout_used 550.00 0.00 400.00"
  })
}
