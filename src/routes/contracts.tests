import server/scenarios
import /src/scenes { add_contract, with_site }

with scenarios

test "contract years don't overlap, and a wrong one can be replaced" {
  with_site(site => {
    expect add_contract(site.max, "e1", "2028-01-01").status() == 403
    expect add_contract(site.sabine, "e9", "2028-01-01").status() == 404
    for day in ["2026-01-02", "2027-01-01", "2027-12-31"] {
      expect add_contract(site.sabine, "e1", day).text_at("error") == "overlap"
    }

    expect add_contract(site.sabine, "e1", "9999-01-01").status() == 400
    expect add_contract(site.sabine, "e1", "2028-01-01", 250_000).int_at("allowance") == 3
    expect site.sabine.delete("/elevators/e1/contracts/2028-01-01").status() == 204
    expect site.sabine.delete("/elevators/e1/contracts/2028-01-01").status() == 404
    expect add_contract(site.sabine, "e1", "2028-02-01").text_at("renews_on") == "2029-02-01"
  })
}
