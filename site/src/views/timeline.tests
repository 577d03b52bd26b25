import test_tabs { css, open_tab, role, wait }
import ../helpers { open_with, watch }
import ../month/people
import ../rules/clauses { Clause }
import ../rules/queue

with test_tabs

test "the clock plays, pauses, and stops when it's moved by hand" {
  tab = open_tab("/")
  tab.click("Play")
  wait(250ms)
  tab.click("Pause")
  wait(5s)
  expect tab.texts(css(".clock")) == ["Fri 12 Mar, 12:00"]
  tab.click("Play")
  tab.click("Start of the month")
  wait(5s)
  expect tab.texts(css(".clock")) == ["Mon 1 Mar, 00:00"]
  expect tab.is_disabled("Previous event") and tab.is_visible("Nothing has arrived yet.")
}

test "the clock stops at the end of the month, and plays again from the start" {
  tab = open_tab("/")
  tab.type("Hour of the month", "740")
  tab.click("Play")
  wait(5s)
  expect tab.texts(css(".clock")) == ["Thu 1 Apr, 00:00"] and tab.is_disabled("Next event")
  tab.click("Play")
  wait(60ms)
  expect tab.texts(css(".clock")) == ["Mon 1 Mar, 02:00"]
}

test "the arrows step from one event to the next" {
  tab = open_tab("/")
  tab.click("Next event")
  expect tab.texts(css(".clock")) == ["Sat 13 Mar, 00:00"]
  tab.click("Previous event")
  tab.click("Previous event")
  expect tab.texts(css(".clock")) == ["Fri 12 Mar, 08:00"]
}

test "a bar, a deed and the clock's line are drawn at their hours" {
  set_time_limit(120s)
  tab = open_tab("/")
  track = tab.bounding_box(css(".deeds .track"))
  (per_hour, overhang) = (track.width / 744.0, 5.5)
  bar = tab.bounding_box("New arrivals, due Fri 12 Mar, 09:00. 47 hours late.")
  purchase = tab.bounding_box(css(`[aria-label="Wed 17 Mar, 19:00: made a purchase"]`))
  drawn = [
    (bar.x + overhang, march(12, 9)),
    (bar.x + bar.width - overhang, march(14, 8)),
    (purchase.x + purchase.width / 2.0, march(17, 19)),
    (tab.bounding_box(css(".future")).x + 1.0, march(12, 9)),
  ]
  for (x, hour) in drawn { expect ((x - track.x) / per_hour).round() == F64(hour) }
}

test "each email is in its campaign's lane, marked with what became of it" {
  tab = open_tab("/")
  lane = `.lane:has([aria-label^="Growing guide"])`
  expect tab.texts(css("{lane} .name")) == ["Growing guide"]
  expect tab.attribute(css("{lane} .on_time"), "aria-label")
    == "Growing guide, due Sat 6 Mar, 09:00. On time."
  expect tab.count(css("{lane} .late")) == 2 and tab.count(css("{lane} .lost")) == 1
}

test "the keyboard can find out what a customer did, and when" {
  set_time_limit(120s)
  tab = open_tab("/")
  tab.press_in("Hour of the month", "tab")
  wait(1s)
  expect tab.texts(role(:tooltip)) == ["Fri 12 Mar, 08:00: visited the shop"]
}

// One of Gwen's review requests is due at 18:00, and the other at 08:00 the next day.
test "two emails of one campaign that go in the same hour both have a mark to see" {
  set_time_limit(120s)
  tab = open_with([Clause { id: 1, rule: :quiet(18, 8) }])
  watch(tab, "Gwen Ivanov")
  late = tab.bounding_box(css(`[aria-label^="Review request, due Sat 20 Mar"].late .mark`))
  on_time = tab.bounding_box(css(`[aria-label^="Review request, due Sun 21 Mar"].on_time .mark`))
  expect not late.overlaps(on_time)
}

// How many hours lie between the closest two marks of any lane.
fn closest_marks(clauses: [Clause], customer: Customer) -> Int {
  trips = queue.play(clauses, customer)
  trips
      .flat_map(
        one => trips
          .filter(other => other.email.campaign == one.email.campaign and other.email != one.email)
          .map(other => (other.ended_at() - one.ended_at()).abs())
      )
      .min()
    else month_hours
}

test "no mark is half hidden by another, under the clauses that bring a customer's closest" {
  set_time_limit(120s)
  customer = each(
    people.everyone().filter(
      customer => customer.emails.any(
        one => customer.emails.any(
          other => other.campaign == one.campaign and one.due < other.due <= one.expires
        )
      )
    )
  )

  // Each lets emails go in just one hour of the day, and has them wait out a gap for some days.
  var choices = List<List<Clause>>()
  for hour in 0..24 {
    quiet = Clause { id: 1, rule: :quiet((hour + 1) % 24, hour) }
    choices.push([quiet])
    choices.push([quiet, Clause { id: 2, rule: :gap(336), waiver: 48 }])
  }

  tab = open_with(choices.min_by(clauses => closest_marks(clauses, customer)) else [])
  watch(tab, customer.name)
  for width in [1280, 390] {
    tab.resize(width, 800)
    marks = tab.bounding_boxes(css(".trip .mark"))
    expect marks.size == customer.emails.size
    for index, one in marks {
      expect marks[..index].all(
        other => max((one.x - other.x).abs(), (one.y - other.y).abs()) >= one.width / 2.0
      )
    }
  }
}

// A lane has room for only two marks, one above the other.
test "whatever the clauses, no mark can be close to two others" {
  for customer in people.everyone() {
    for email in customer.emails {
      within_reach = customer.emails.count(
        other => other.campaign == email.campaign
          and other.due < email.expires + close_hours
          and email.due < other.expires + close_hours
      )
      expect within_reach <= 2
    }
  }
}
