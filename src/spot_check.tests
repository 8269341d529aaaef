import ./audience { Identifier }
import ./calendar { Mailing, Status }
import ./inbox
import ./outcome { Outcome }

const limits = Limits { min_gap_minutes: 24 * 60, weekly_limit: 2 }

// It includes everyone on the list but `omitted`.
fn booked(people: Str, after: Duration, status: Status = :open, omitted: Str = "") -> Booked {
  audience = Audience.of(people.words().map(id => Identifier(id)))
  verdicts = audience.ids.map(id => {
    if id == omitted { some(inbox.Reason.too_close(Moment.epoch())) } else { none }
  })

  mailing = Mailing { list_id: people, send_at: Moment.epoch() + after, priority: 3 }
  outcome = Frozen.of(Outcome.of(verdicts))
  Booked {
    booking: Booking { name: "", team: none, mailing, number: 0, status, outcome },
    audience: Frozen.of(audience),
  }
}

test "the gap applies to someone who is included in both mailings" {
  first = booked("a b", 0s, each(Status.all))
  expect not passes([first, booked("b c", each(0s, 24h - 1us))], limits, 0)
  expect passes([first, booked("b c", 24h)], limits, 0)
  expect passes([first, booked("aa c", 0s)], limits, 0)
  expect passes([first, booked("b c", 0s, omitted: "b")], limits, 0)
}

test "a gap of more than a week applies too" {
  monthly = Limits { min_gap_minutes: 31 * 24 * 60, weekly_limit: 2 }
  expect not passes([booked("a", 0s, :sent), booked("a", 24h * 31 - 1us)], monthly, 0)
}

test "a week counts the mailings on both sides of an unsent one" {
  unsent = each(0..3)
  status = List.filled_by(3, i => if i == unsent { Status.frozen } else { :sent })
  two = [booked("a", 0s, status[0]), booked("a", 48h, status[1])]
  expect not passes(two + [booked("a", 168h - 1us, status[2])], limits, 0)
  expect passes(two + [booked("a", 168h, status[2])], limits, 0)
}

test "mailings that have gone may have been under looser limits" {
  gone = List.filled(3, booked("a", 0s, :sent))
  expect passes(gone, limits, 0) and passes(gone + [booked("a", 168h)], limits, 0)
}

test "a small sample reaches everyone in turn" {
  all = [booked("a b c", 200h), booked("d e f g", 0s), booked(each("d", "e", "f", "g"), 1h, :sent)]
  caught = List.filled_by(4, seed => not passes(all, limits, seed, max_lookups: 6))
  expect caught.count(it => it) == 1
}
