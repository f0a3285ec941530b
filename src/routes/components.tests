import server/scenarios
import /src/scenes { add_component, log_in, sign_up, with_server }

with scenarios

test "a supervisor builds the tree from the top down" {
  with_server(() => {
    sabine = log_in("sabine")
    expect add_component(sabine, "belt", "doors").text_at("field") == "parent"
    expect add_component(sabine, "doors").status() == 201
    expect add_component(sabine, "belt", "doors").json_at("lineage") == `["doors","belt"]`
    expect add_component(sabine, "doors", "belt").status() == 409
    expect add_component(sign_up("ann"), "drive").status() == 403

    first = sabine.get("/components?limit=1")
    expect first.text_at("items.0.code") == "belt"
    expect sabine.get("/components?from={first.text_at("next")}").text_at("items.0.code") == "doors"
  })
}

test "the tree is at most 12 levels deep" {
  with_server(() => {
    sabine = log_in("sabine")
    expect add_component(sabine, "c1").status() == 201
    for level in 2..=12 {
      expect add_component(sabine, "c{level}", "c{level - 1}").status() == 201
    }

    expect add_component(sabine, "c13", "c12").status() == 400
  })
}
