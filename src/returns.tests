// Scenes about who gets a free return, on README's terms.
import server/scenarios
import ./samples { at }
import ./scenes { Draft, Site, billed, morning_on, motor, with_readme_site }

with scenarios

fn with_motor(draft: Draft) -> Draft { Draft { ..draft, parts: [motor] } }

fn Site.charge_of(self, id: Str) -> Text { billed(@show(id)) }

test "a repair's trips count from the reading at its end, if the report gives one" {
  (free, included) =
    ("free_return fault_not_fixed 0.00 950.00 0.00", "included callout_used 550.00 0.00 400.00")
  cases: List<(Int?, Int, Bool)> = [
    (13_000, 13_500, true),
    (none, 13_500, false),
    (13_000, 23_000, true),
    (13_000, 23_001, false),
    (0, 10_000, true),
    (0, 10_001, false),
  ]
  (trip_counter_at_finish, trip_counter, is_free) = each(cases)
  failed_at = at("2026-03-02T08:00:00+01:00")
  with_readme_site(site => {
    a = site.report(Draft { ..morning_on("2026-03-20", "belt"), failed_at, trip_counter_at_finish })
    b = site.report(Draft { ..with_motor(morning_on("2026-03-23", "belt")), trip_counter })
    expect billed(b) == if is_free { free } else { included }
    expect (b.text_at("charge.episode") == a.text_at("id")) == is_free
    expect site.callouts_left() == if is_free { 1 } else { 0 }

    scenarios.kill()
    scenarios.start([])
    expect site.charge_of(b.text_at("id")) == billed(b)
    expect not site.show(b.text_at("id")).contains("trip_counter_at_finish")
    shown = site.show(a.text_at("id"))
    if trip_counter_at_finish is some(reading) {
      expect shown.int_at("trip_counter_at_finish") == reading
    } else {
      expect not shown.contains("trip_counter_at_finish")
    }
  })
}
