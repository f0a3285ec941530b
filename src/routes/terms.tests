import server/scenarios
import /src/scenes { basis_plan, hire, log_in, tariff_from, with_server }

with scenarios

test "a supervisor adds a plan once" {
  with_server(() => {
    sabine = log_in("sabine")
    expect hire(sabine, "max", "mechanic").post("/plans", basis_plan).status() == 403
    expect sabine.post("/plans", basis_plan.replace(":50,", ":101,")).status() == 400
    expect sabine.post("/plans", basis_plan.replace(":100000,", ":0,")).status() == 400
    expect sabine.post("/plans", basis_plan).status() == 201
    expect sabine.post("/plans", basis_plan).status() == 409
    expect sabine.get("/plans").int_at("items.0.coverage.major_parts_percent") == 50
  })
}

test "a tariff replaces one that starts on the same day" {
  with_server(() => {
    sabine = log_in("sabine")
    for (day, rate) in [("2027-01-01", "90"), ("2026-01-01", "80"), ("2027-01-01", "95.5")] {
      expect sabine.post("/tariffs", tariff_from(day, rate)).status() == 201
    }

    for rate in ["-1", "0.001", "1000000.01"] {
      expect sabine.post("/tariffs", tariff_from("2027-01-01", rate)).status() == 400
    }

    tariffs = sabine.get("/tariffs")
    expect tariffs.int_at("items.size") == 2
    expect tariffs.json_at("items.1.rates.hourly_rate") == "95.50"
  })
}
