// Drawn reports, corrections and withdrawals, checked against what the building manager reads.
import server/scenarios { Reply, TestClient, kill, start }
import ./diagnosis { Cause }
import ./scenes { Draft, Site, motor, rediagnose, release_on, repair_on, report, withdraw }

with scenarios

type Day = Int where 1 <= it <= 6  // in February 2027, when the 6th is a Saturday
type Place = doors | belt | motor | drive | brake

// `which` picks one of the reports that still stand.
type Amend = correct(which: u8, place: Place, cause: Cause) | withdraw(which: u8) | crash
type Amends = List<Amend> where it.size <= 6

data Call { day: Day, place: Place, cause: Cause, is_release: Bool }

fn Call.draft(self) -> Draft {
  day = "2027-02-0{@day}"
  draft = if @is_release {
    release_on(day, @place.name)
  } else {
    repair_on(day, @place.name).with_motor()
  }

  draft.caused_by(@cause)
}

// Whoever was free at that time reports it. Returns none if nobody was.
fn Call.attend(self, staff: [TestClient]) -> Text? {
  for member in staff {
    reply = report(member, @draft())
    if reply.status() == 201 { return reply.text_at("id") }
    expect reply.text_at("error") == "already_reported"
  }

  none
}

// Returns the JSON of each visit's charge, by its id and in the order that they're listed.
fn read_charges(site: Site) -> Map<Text, Text> {
  page = site.ann.get("/elevators/e1/visits")
  var charges = Map<Text, Text>()
  for at in 0..page.int_at("items.size") {
    charges[page.text_at("items.{at}.id")] = page.json_at("items.{at}.charge")
  }

  used = charges.count((_, charge) => charge.contains("callout_used"))
  expect site.ann.get("/elevators/e1/callouts").int_at("remaining") == 1 - used
  charges
}

fn expect_changes(reply: Reply, before: Map<Text, Text>, after: Map<Text, Text>) {
  changed = before.keys().filter(id => after.get(id) != before.get(id))
  expect reply.int_at("changes.size") == changed.size
  for at, id in changed {
    expect reply.text_at("changes.{at}.visit") == id
    expect reply.json_at("changes.{at}.before") == before[id]
    expect reply.json_at("changes.{at}.after") == (after.get(id) else "null")
  }
}

test "a correction or a withdrawal lists just the charges that read differently after it" (
  calls: [Call; 7],
  amends: Amends,
) {
  set_time_limit(120s)
  scenes.with_site(site => {
    var standing = calls.filter_map(call => call.attend([site.max, site.sabine]))
    var recorded = List<Text>()
    for amend in amends {
      if standing.is_empty() { break }
      before = read_charges(site)
      reply = match amend {
        :correct(which, place, cause) =>
          rediagnose(site.sabine, standing[which % standing.size], place.name, cause)
        :withdraw(which) => withdraw(site.sabine, standing.remove(which % standing.size))
        :crash => {
          kill()
          start([])
          expect read_charges(site) == before
          continue
        }
      }

      after = read_charges(site)
      expect after.keys().sorted() == standing
      expect_changes(reply, before, after)
      recorded.push(reply.body)
    }

    // Later corrections leave the earlier ones as they were written.
    expect site.ann.get("/elevators/e1/corrections").json_at("items") == "[{recorded.join(",")}]"
  })
}
