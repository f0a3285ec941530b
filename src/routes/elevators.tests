import server/scenarios
import /src/scenes { add_elevator, hire, log_in, member_id, sign_up, with_server }

with scenarios

test "managers see their own elevators, and staff see them all" {
  with_server(() => {
    (sabine, ann, _) = (log_in("sabine"), sign_up("ann"), sign_up("bo"))
    expect add_elevator(sabine, "e1", member_id("ann")).status() == 201
    expect add_elevator(sabine, "e2", member_id("bo")).status() == 201
    expect add_elevator(sabine, "e2", member_id("ann")).status() == 409
    expect add_elevator(sabine, "e3", "nobody").text_at("field") == "manager"

    expect ann.get("/elevators").int_at("items.size") == 1
    expect ann.get("/elevators/e1").status() == 200
    expect ann.get("/elevators/e2").status() == 404
    expect hire(sabine, "max", "mechanic").get("/elevators").int_at("items.size") == 2
  })
}

test "an elevator's last manager loses it to the next" {
  with_server(() => {
    (sabine, ann, bo) = (log_in("sabine"), sign_up("ann"), sign_up("bo"))
    _ = add_elevator(sabine, "e1", member_id("ann"))
    details = json.object().put("address", "Ring 1").put("manager", member_id("bo")).finish()
    expect ann.put("/elevators/e1", details).status() == 403
    expect sabine.put("/elevators/e1", details).status() == 200
    expect ann.get("/elevators/e1").status() == 404
    expect bo.get("/elevators/e1").text_at("address") == "Ring 1"

    expect sabine.put("/elevators/e1", `{"address":"Ring 1","manager":null}`).status() == 200
    expect bo.get("/elevators").int_at("items.size") == 0
  })
}

test "an elevator shows needs_order, which is false wherever it's left out" {
  with_server(() => {
    sabine = log_in("sabine")
    made = sabine.post("/elevators", `{"code":"e1","address":"Ring 1","needs_order":true}`)
    plain = sabine.post("/elevators", `{"code":"e2","address":"Ring 2"}`)
    expect made.json_at("needs_order") == "true" and plain.json_at("needs_order") == "false"
    expect sabine.get("/elevators").json_at("items") == "[{made.body},{plain.body}]"

    expect sabine.put("/elevators/e1", `{"address":"Ring 1"}`).json_at("needs_order") == "false"
    details = `{"address":"Ring 2","needs_order":true}`
    expect sabine.put("/elevators/e2", details).json_at("needs_order") == "true"
    for bad in ["null", "1", `"true"`] {
      expect sabine.put("/elevators/e2", details.replace("true", bad)).text_at("field")
        == "needs_order"
    }
  })
}
