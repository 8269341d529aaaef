import ./audience { Identifier }

fn day(n: Int) -> Moment { Moment.epoch() + 24h * n }

// Each list is named by its people, who are letters.
fn calendar_of(gap_days: Int, weekly_limit: Int, names: [Str]) -> Calendar {
  var lists = Map<Text, Frozen<Audience>>()
  for name in names {
    lists[name] = Frozen.of(Audience.of(name.char_list().map(letter => Identifier("{letter}"))))
  }

  Calendar.new(
    day(0),
    Limits { min_gap_minutes: gap_days * 1440, weekly_limit },
    hours.always,
    lists,
    Map(),
  )
}

fn Calendar.add(edit self, id: Str, list_id: Str, on_day: Int, priority: Priority = 3) {
  @book(id, id, none, Mailing { list_id, send_at: day(on_day), priority })
}

fn Calendar.go_to(edit self, now: Moment) {
  self = Calendar.new(now, @limits, @hours, @lists, @bookings)
}

fn Calendar.gets(self, id: Str) -> Text {
  booking = @booking(id)
  audience = @lists.get(booking.mailing.list_id) else panic("no list")
  booking.outcome.split(audience).included.join("")
}

test "only the people who are on both lists are contested, and the first to book keeps them" {
  var calendar = calendar_of(2, 5, ["abc", "cd"])
  calendar.add("first", "abc", 11)
  calendar.add("second", "cd", 10)
  expect calendar.gets("first") == "abc" and calendar.gets("second") == "d"
}

test "a higher priority takes a recipient, which can free them for a third mailing" {
  var calendar = calendar_of(2, 5, ["a"])
  calendar.add("middle", "a", 11, 3)
  calendar.add("low", "a", 12, 1)
  expect calendar.gets("low") == ""
  calendar.add("high", "a", 10, 5)
  expect ["high", "middle", "low"].map(id => calendar.gets(id)) == ["a", "", "a"]
}

test "a mailing that has gone keeps its recipients, and still counts" {
  var calendar = calendar_of(31, 5, ["a", "ab"])
  calendar.add("gone", "a", 1, 1)
  calendar.go_to(day(30))
  calendar.add("next", "ab", 31, 5)
  expect calendar.gets("gone") == "a" and calendar.gets("next") == "b"
}

test "a booking needs a list and a time in the future" {
  var calendar = calendar_of(0, 1, ["a"])
  expect calendar.add("x", "b", 1) fails :no_such_list
  expect calendar.add("x", "a", 0) fails :in_the_past
}

test "each quota has room up to its number" {
  (status, on_day, count, size) = each(
    (Status.sent, -40, 10_000, 1),
    (Status.open, 1, 1_000, 1),
    (Status.sent, -30, 2_000, 10_000),
  )

  var calendar = calendar_of(0, 1, [])
  mailing = Mailing { list_id: "", send_at: day(on_day), priority: 1 }
  outcome = Frozen.of(Outcome.of(List.filled(size, none)))
  booking = Booking { name: "", team: none, mailing, number: 0, status, outcome }
  for i in 1..count { calendar.bookings["{i}"] = booking }
  expect calendar.fits_quotas(size)
  calendar.bookings["last"] = booking
  expect not calendar.fits_quotas(1)
}

test "a frozen list neither loses recipients nor gains them" {
  var calendar = calendar_of(2, 5, ["a", "ab", "b"])
  calendar.add("rival", "a", 10, 3)
  calendar.add("frozen", "ab", 10, 1)
  calendar.freeze("frozen")
  calendar.add("urgent", "b", 10, 5)
  calendar.remove("rival")
  expect calendar.gets("frozen") == "b" and calendar.gets("urgent") == ""
}

test "canceling a booking gives its recipients back" {
  var calendar = calendar_of(2, 5, ["ab"])
  calendar.add("first", "ab", 10)
  calendar.add("second", "ab", 11)
  calendar.freeze("first")
  calendar.remove("first")
  expect calendar.gets("second") == "ab"
}

test "a moved booking frees its old time, and comes last at its priority" {
  var calendar = calendar_of(2, 5, ["ab", "a", "b"])
  calendar.add("moved", "ab", 10)
  calendar.add("left", "a", 10)
  calendar.add("joined", "b", 20)
  expect calendar.move("moved", day(20), false) fails Reduced { .. }
  expect ["moved", "left", "joined"].map(id => calendar.gets(id)) == ["ab", "", "b"]
  calendar.move("moved", day(20), true)
  expect ["moved", "left", "joined"].map(id => calendar.gets(id)) == ["a", "a", "b"]
}

test "a move to the time that a booking has changes nothing, unless it's sent" {
  var calendar = calendar_of(2, 5, ["a"])
  for id in ["first", "second"] { calendar.add(id, "a", 10) }
  before = copy calendar.bookings
  id = each("first", "second")
  calendar.move(id, day(10), false)
  expect calendar.bookings == before
  calendar.go_to(day(10))
  expect calendar.move(id, day(each(10, 11)), true) fails :sent
}

test "a frozen list moves as it is, and takes nobody whom it leaves out" {
  var calendar = calendar_of(2, 5, ["a", "ab"])
  calendar.add("rival", "a", 10)
  calendar.add("frozen", "ab", 10)
  calendar.add("low", "ab", 20, 1)
  calendar.freeze("frozen")
  outcome = calendar.booking("frozen").outcome
  expect calendar.move("frozen", day(20), false) fails Reduced { .. }
  calendar.move("frozen", day(20), true)
  expect calendar.booking("frozen").status is :frozen
  expect calendar.booking("frozen").outcome == outcome and calendar.gets("low") == "a"
}

test "a frozen list can't move to where a new booking would lose one of its recipients" {
  (priority, status) =
    each((5, Status.open), (3, Status.open), (1, Status.frozen), (1, Status.sent))
  var calendar = calendar_of(2, 5, ["a", "ab"])
  calendar.add("frozen", "ab", 20)
  calendar.freeze("frozen")
  calendar.add("rival", "a", 10, priority)
  if status is :frozen { calendar.freeze("rival") }
  if status is :sent { calendar.go_to(day(10)) }
  before = copy calendar.bookings
  expect calendar.move("frozen", day(11), each(false, true)) fails :move_breaks_freeze(day(12))
  expect calendar.bookings == before
}

test "a full calendar doesn't stop a move" {
  var calendar = calendar_of(0, 1, ["a", "b"])
  calendar.add("moved", "a", 10)
  calendar.add("other", "b", 10)
  other = copy calendar.booking("other")
  for number in 3..=1_000 { calendar.bookings["{number}"] = Booking { ..other, number } }
  expect calendar.add("new", "a", 20) fails :over_quota
  calendar.move("moved", day(20), false)
  expect calendar.booking("moved").mailing.send_at == day(20) and calendar.bookings.size == 1_000
}

test "a sent booking is kept for as long as any limits could count it" {
  var calendar = calendar_of(0, 1, ["a"])
  calendar.add("gone", "a", 1)
  calendar.go_to(each(day(1), day(32) - 1us))
  expect calendar.remove("gone") fails :still_counts
  calendar.go_to(day(32))
  calendar.remove("gone")
  expect calendar.bookings.is_empty()
}

test "new limits reduce and restore the open bookings" {
  var calendar = calendar_of(0, 2, ["a"])
  calendar.add("first", "a", 10)
  calendar.add("second", "a", 16)
  calendar.set_limits(Limits { min_gap_minutes: 0, weekly_limit: 1 })
  expect calendar.gets("first") == "a" and calendar.gets("second") == ""
  calendar.set_limits(Limits { min_gap_minutes: 0, weekly_limit: 2 })
  expect calendar.gets("second") == "a"
}

test "limits that a frozen list would break are refused until it has gone" {
  strict = Limits { min_gap_minutes: 0, weekly_limit: 1 }
  var calendar = calendar_of(0, 2, ["a"])
  calendar.add("first", "a", 10)
  calendar.add("second", "a", 16)
  calendar.freeze("second")
  calendar.go_to(day(10))

  var early = copy calendar
  expect early.set_limits(strict) fails :limits_break_freeze("second")
  calendar.go_to(day(16))
  calendar.set_limits(strict)
}

test "a reason stands until the recipients are next shared out" {
  var calendar = calendar_of(2, 2, ["a"])
  for on_day in [4, 6] { calendar.add("high {on_day}", "a", on_day, 5) }
  calendar.add("middle", "a", 10, 3)
  calendar.add("low", "a", 11, 1)
  calendar.freeze("low")
  expect calendar.booking("middle").outcome.verdict(0) == :full_week(day(4))
  calendar.add("unrelated", "a", 100)
  expect calendar.booking("middle").outcome.verdict(0) == :too_close(day(11))
}

test "a calendar that couldn't be booked has no best times" {
  window = Window { from: day(1), before: day(2) }
  var calendar = calendar_of(0, 1, ["a"])
  expect calendar.best_times("b", window) fails :no_such_list

  calendar.add("0", "a", 100)
  booking = copy calendar.booking("0")
  for number in 1..1_000 { calendar.bookings["{number}"] = booking }
  expect calendar.best_times("a", window) fails :over_quota
}
