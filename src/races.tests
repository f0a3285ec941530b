// Requests that arrive at the same moment have to end as if they had come one at a time.
import server/scenarios
import ./scenes { Lag, follow_up_on, race, rediagnose, repair_on, report, with_site, withdraw }

with scenarios

type Place = doors | drive

test "simultaneous reports are decided in the order that they were saved" (
  places: [Place; 3],
  lags: [Lag; 3],
) {
  set_time_limit(120s)
  with_site(site => {
    staff = [site.max, site.sabine, site.mia]
    replies = race(lags, i => { report(staff[i], repair_on("2027-02-01", places[i].name)) })

    saved = replies.sorted_by(reply => reply.text_at("id"))
    expect saved[0].text_at("charge.reason") == "callout_used"
    for reply in saved[1..] {
      is_colleague = reply.json_at("diagnosis") == saved[0].json_at("diagnosis")
      expect reply.text_at("charge.reason")
        == if is_colleague { "same_callout" } else { "no_callouts_left" }
    }

    for reply in saved { expect site.show(reply.text_at("id")).body == reply.body }
  })
}

test "a report that's sent three times at once is billed once" (lags: [Lag; 3]) {
  set_time_limit(120s)
  with_site(site => {
    replies = race(lags, _ => report(site.max, repair_on("2027-02-01", "belt")))
    expect replies.map(reply => reply.status()).sorted() == [201, 409, 409]
    expect site.ann.get("/elevators/e1/visits").int_at("items.size") == 1
  })
}

test "a withdrawal that races a correction and a colleague's report is final" (lags: [Lag; 3]) {
  set_time_limit(120s)
  with_site(site => {
    draft = repair_on("2027-02-01", "belt")
    id = report(site.sabine, draft).text_at("id")
    [withdrawal, correction, colleague] = race(lags, i => match i {
      0 => withdraw(site.sabine, id)
      1 => rediagnose(site.sabine, id, "belt", :misuse)
      else => report(site.max, draft)
    }) else panic("each request has a reply")

    recorded = site.ann.get("/elevators/e1/corrections").json_at("items")
    if withdrawal.text_at("before.cause") == "misuse" {
      expect recorded == "[{correction.body},{withdrawal.body}]"
    } else {
      expect recorded == "[{withdrawal.body}]" and correction.status() == 404
    }

    // The colleague ends up with the callout and the episode. Any change since their reply is
    // listed.
    page = site.ann.get("/elevators/e1/visits")
    expect page.int_at("items.size") == 1 and page.text_at("items.0.id") == colleague.text_at("id")
    expect page.text_at("items.0.charge.reason") == "callout_used"
    expect recorded.contains(colleague.text_at("id"))
      == (colleague.json_at("charge") != page.json_at("items.0.charge"))
  })
}

test "of follow-ups on different days that are sent at once, one is taken" (lags: [Lag; 3]) {
  set_time_limit(120s)
  scenes.with_open_follow_up((site, a) => {
    replies = race(lags, i => report(site.max, follow_up_on("2026-03-1{i}", a)))
    expect replies.map(reply => reply.status()).sorted() == [201, 409, 409]
    expect site.ann.get("/elevators/e1/visits").int_at("items.size") == 2
  })
}

test "a follow-up that races a cancellation and a withdrawal wins against both or neither" (
  lags: [Lag; 3],
) {
  set_time_limit(120s)
  scenes.with_open_follow_up((site, a) => {
    statuses = race(lags, i => match i {
      0 => report(site.max, follow_up_on("2026-03-09", a))
      1 => scenes.cancel_follow_up(site.sabine, a)
      else => withdraw(site.sabine, a)
    }).map(reply => reply.status())

    visits = site.ann.get("/elevators/e1/visits").int_at("items.size")
    if statuses[0] == 201 {
      expect statuses == [201, 409, 409] and visits == 2
    } else {
      expect statuses is [409, 201, 201] | [400, 201, 201] | [400, 404, 201] and visits == 0
    }
  })
}
