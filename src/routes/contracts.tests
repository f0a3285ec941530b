import tasks
import server/scenarios { wait }
import /src/scenes { add_contract, repair_on, report, with_site }

with scenarios

test "contract years don't overlap, and a wrong one can be replaced" {
  with_site(site => {
    expect add_contract(site.max, "e1", "2028-01-01").status() == 403
    expect add_contract(site.sabine, "e9", "2028-01-01").status() == 404
    for day in ["2026-01-02", "2027-01-01", "2027-12-31"] {
      expect add_contract(site.sabine, "e1", day).text_at("error") == "overlap"
    }

    expect add_contract(site.sabine, "e1", "9999-01-01").status() == 400
    expect add_contract(site.sabine, "e1", "2028-01-01", 250_000).int_at("allowance") == 3
    expect site.sabine.delete("/elevators/e1/contracts/2028-01-01").status() == 204
    expect site.sabine.delete("/elevators/e1/contracts/2028-01-01").status() == 404
    expect add_contract(site.sabine, "e1", "2028-02-01").text_at("renews_on") == "2029-02-01"
  })
}

test "a manager sees the callouts that remain in today's contract year" {
  with_site(site => {
    expect site.ann.get("/elevators/e1/callouts").int_at("remaining") == 1
    for day in ["2027-02-01", "2027-02-02"] { _ = report(site.max, repair_on(day, "belt")) }
    expect site.ann.get("/elevators/e1/callouts").int_at("remaining") == 0

    _ = site.sabine.delete("/elevators/e1/contracts/2027-01-01")
    expect site.ann.get("/elevators/e1/callouts").body == `{"remaining":null,"years":[]}`

    // A contract that's entered late covers the visits already made. This one ends today.
    expect add_contract(site.sabine, "e1", "2026-03-02", 200_000).int_at("used") == 1
    expect add_contract(site.sabine, "e1", "2027-03-02", 400_000).int_at("used") == 0
    expect site.ann.get("/elevators/e1/callouts").int_at("remaining") == 2
    wait(14h)
    expect site.ann.get("/elevators/e1/callouts").int_at("remaining") == 5
  })
}

test "two mechanics who report at once can't both have the last callout" (lags: [scenes.Lag; 2]) {
  set_time_limit(120s)
  with_site(site => {
    mechanics = [site.max, site.mia]
    drafts = [repair_on("2027-02-01", "belt"), repair_on("2027-02-01", "drive")]
    replies = scenes.race(lags, i => report(mechanics[i], drafts[i]))
    reasons = replies.map(reply => reply.text_at("charge.reason"))
    expect reasons.sorted() == ["callout_used", "no_callouts_left"]
    expect site.callouts_used() == 1
  })
}
