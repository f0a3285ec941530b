import tasks
import server/scenarios
import /src/scenes { hire, member_id, sign_up, with_server }

with scenarios

test "only a supervisor gives and takes roles" {
  with_server(() => {
    (sabine, max) = (scenes.log_in("sabine"), sign_up("max"))
    id = member_id("max")
    expect scenes.set_role(max, id, "supervisor").status() == 403
    expect max.get("/components").status() == 403

    expect scenes.set_role(sabine, id, "mechanic").status() == 204
    expect sabine.get("/members").text_at("items.1.role") == "mechanic"
    expect max.get("/components").status() == 200
    expect max.get("/members").status() == 403

    expect scenes.set_role(sabine, id, "manager").status() == 204
    expect max.get("/components").status() == 403
    expect scenes.set_role(sabine, "nobody", "mechanic").status() == 404
  })
}

test "a supervisor is left when two demote each other at once" {
  with_server(() => {
    sabine = scenes.log_in("sabine")
    both = [sabine, hire(sabine, "sven", "supervisor")]
    ids = [member_id("sabine"), member_id("sven")]
    expect scenes.set_role(sabine, ids[0], "manager").status() == 409

    _ = simulate(only: [], () => {
      tasks.map_index(2, i => scenes.set_role(both[i], ids[1 - i], "manager"))
    })

    expect both.count(client => client.get("/members").status() == 200) == 1
  })
}

test "a manager who has logged out no longer sees their elevator" {
  scenes.with_site(site => {
    expect site.ann.get("/elevators/e1/visits").status() == 200
    _ = site.ann.post("/logout", "")
    expect site.ann.get("/elevators/e1/visits").status() == 401
  })
}
