import server/scenarios
import /src/scenes {
  announcing, cancel_follow_up, follow_up_on, member_id, report, sign_up, waiting_in,
  with_open_follow_up, withdraw,
}

with scenarios

test "an open follow-up is listed for staff and for its manager, with its current diagnosis" {
  with_open_follow_up((site, a) => {
    expect scenes.rediagnose(site.sabine, a, "lock", :misuse).status() == 201
    item = json.object()
      .put("elevator", "e1")
      .put("visit", a)
      .put("work_left", "Motor ordered")
      .object("diagnosis", json.object().put("component", "lock").put("cause", "misuse"))
      .put("since", "2026-03-02T09:00:00.000Z")
      .finish()
    for client in [site.max, site.sabine, site.ann] {
      expect client.get("/follow-ups").body == "\{\"items\":[{item}],\"next\":null}"
    }

    expect waiting_in(sign_up("bo").get("/follow-ups")) == []
    expect scenarios.anonymous().get("/follow-ups").status() == 401
  })
}

test "a visit is off the list while it's followed, and once it's cancelled or withdrawn" {
  is_cancelled = each(true, false)
  with_open_follow_up((site, a) => {
    b = report(site.max, follow_up_on("2026-03-09", a).leaving_work()).text_at("id")
    expect waiting_in(site.ann.get("/follow-ups")) == [b]
    expect withdraw(site.sabine, b).status() == 201
    expect waiting_in(site.ann.get("/follow-ups")) == [a]

    reply = if is_cancelled { cancel_follow_up(site.sabine, a) } else { withdraw(site.sabine, a) }
    expect reply.status() == 201
    scenarios.kill()
    scenarios.start([])
    expect waiting_in(site.ann.get("/follow-ups")) == []
  })
}

test "the list is in the order reported, and goes on after the next item has left it" {
  with_open_follow_up((site, a) => {
    ids = ["2026-02-02", "2026-02-03"].map(day => report(site.max, announcing(day)).text_at("id"))
    first = site.ann.get("/follow-ups?limit=1")
    expect waiting_in(first) == [a]
    expect cancel_follow_up(site.sabine, ids[0]).status() == 201
    rest = site.ann.get("/follow-ups?limit=1&from={first.text_at("next")}")
    expect waiting_in(rest) == [ids[1]] and rest.json_at("next") == "null"
  })
}

test "pages go through the caller's elevators by code" {
  limit = each(1, 2, 3, 200)
  with_open_follow_up((site, a) => {
    bo = sign_up("bo")
    for (code, manager) in [
      ("e10", "ann"),
      ("e1-b", "bo"),
      ("e", "ann"),
      ("e0", "ann"),
      ("f", "bo"),
    ] {
      expect scenes.add_elevator(site.sabine, code, member_id(manager)).status() == 201
    }

    days = ["2026-03-09", "2026-03-02"]
    [e10, f, e1_b, e] = ["e10", "f", "e1-b", "e"].map(
      code => days.map(day => report(site.max, announcing(day), code).text_at("id"))
    ) else panic("each elevator has its ids")
    for (client, expected) in [
      (site.max, e + [a] + e1_b + e10 + f),
      (site.ann, e + [a] + e10),
      (bo, e1_b + f),
    ] {
      var from = ""
      for chunk in expected.chunks(limit) {
        page = client.get("/follow-ups?limit={limit}&from={from}")
        expect waiting_in(page) == chunk
        if chunk.last() == expected.last() {
          expect page.json_at("next") == "null"
        } else {
          from = page.text_at("next")
        }
      }
    }
  })
}

test "a cursor has to name a place, but needn't name a visit" {
  with_open_follow_up((site, a) => {
    expect site.ann.get("/follow-ups?from={a}").text_at("field") == "from"
    expect waiting_in(site.ann.get("/follow-ups?from=a.z")) == [a]
    for from in ["e1.{"z".repeat(10_000)}", "{"z".repeat(10_000)}.", "e1%00.%00"] {
      for client in [site.ann, site.max] {
        expect waiting_in(client.get("/follow-ups?from={from}")) == []
      }
    }
  })
}
