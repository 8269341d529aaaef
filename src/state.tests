// These tests break each rule in `State.rules` on purpose. The routes never do, so nothing else
// would notice if a rule were weakened or removed.
import ./audience { Identifier }
import ./calendar { Mailing, Status }
import ./hours { Days }
import ./inbox { GapMinutes, WeeklyLimit }
import ./outcome { Outcome }

// The client "tea" has the manager Mali and the planner Pim. No booking uses its list "spare".
fn office() -> State {
  var state = State {}
  set_limits(edit state, 0, 4)
  state.seats.put(("tea", "mali"), :manager)
  state.seats.put(("tea", "pim"), :planner("red"))
  state.lists.put(("tea", "vip"), list_of(["a", "b"]))
  state.lists.put(("tea", "spare"), list_of(["a", "b"]))
  for status in Status.all { put(edit state, status.name, booking_of(status)) }
  state
}

fn list_of(ids: List<Identifier>) -> Private<MailingList> {
  Private("tea", MailingList { name: "VIP", team: none, audience: Frozen.of(Audience.of(ids)) })
}

fn booking_of(status: Status) -> Booking { booking_on("vip", status) }

fn booking_on(list_id: Str, status: Status) -> Booking {
  mailing = Mailing { list_id, send_at: Moment.epoch() + 1h, priority: 3 }
  outcome = Frozen.of(Outcome.of([none, none]))
  Booking { name: "Sale", team: "red", mailing, number: 1, status, outcome }
}

fn put(edit state: State, id: Str, booking: Booking) {
  state.bookings.put(("tea", id), Private("tea", booking))
}

// The name of the rule that refuses this change, or "" if none does.
fn broken_rule(before: State, member: Str, now: Moment, make_edit: fn(edit State)) -> Text {
  var after = copy before, tx = saved_state.fake_tx(member, now)
  make_edit(edit after)
  saved_state.run_rules(before, after, edit tx)
  tx.broken_rule.map(rule => "{rule.text()}") else ""
}

fn revise(edit state: State) {
  client = state.clients.get("tea")?.read(private_rows.read_as("tea")) else panic("no client")
  state.clients.put("tea", Private("tea", client.revised()))
}

// The same for a change to the office that raises its revision, as the routes do.
fn refusal(member: Str, now: Moment = Moment.epoch(), make_edit: fn(edit State)) -> Text {
  broken_rule(office(), member, now, state => {
    make_edit(edit state)
    revise(edit state)
  })
}

test "only the admin adds a client" {
  silk = Private("silk", Client { name: "Silk" })
  expect refusal("mali", state => state.clients.put("silk", silk)) == "only the admin adds a client"
}

test "only a client's manager changes its seats" {
  rule = "only a client's manager changes its seats"
  expect refusal("mali", state => state.seats.put(("tea", "pim"), :manager)) == ""
  expect refusal("pim", state => state.seats.put(("tea", "pim"), :manager)) == rule
  expect refusal("mali", state => state.seats.put(("silk", "mali"), :manager)) == rule
}

test "only a client's people change its lists" {
  expect refusal("pim", state => state.lists.remove(("tea", "spare"))) == ""
  expect refusal("stranger", state => state.lists.remove(("tea", "spare")))
    == "only a client's people change its lists"
}

test "a list is kept while a booking uses it" {
  var before = office()
  put(edit before, "only", booking_on("spare", each(Status.all)))
  broken = broken_rule(before, "mali", Moment.epoch(), state => {
    state.lists.remove(("tea", "spare"))
    revise(edit state)
  })

  expect broken == "a list is kept while a booking uses it"
}

test "a list never changes" {
  expect refusal("mali", state => state.lists.put(("tea", "vip"), list_of(["a"])))
    == "a list never changes"
}

test "only a client's people change its bookings" {
  expect refusal("pim", state => put(edit state, "new", booking_of(:open))) == ""
  expect refusal("stranger", state => put(edit state, "new", booking_of(:open)))
    == "only a client's people change its bookings"
}

const frozen_rule = "a frozen list never changes, and a sent one is kept while it counts"

fn reduced(status: Status) -> Booking {
  Booking {
    ..booking_of(status),
    outcome: Frozen.of(Outcome.of([none, :too_close(Moment.epoch())])),
  }
}

test "a frozen list never changes" {
  status = each(Status.all)
  changed = delayed(each(reduced(status), booking_on("spare", status)), each(0s, 1m))
  expect refusal("mali", state => put(edit state, status.name, changed))
    == if status is :open { "" } else { frozen_rule }

  reopened = delayed(booking_of(:open), each(0s, 1m))
  expect refusal("mali", state => put(edit state, "frozen", reopened)) == frozen_rule
}

fn delayed(take booking: Booking, delay: Duration) -> Booking {
  booking.mailing.send_at += delay
  booking
}

test "a booking moves only until it's sent, and a frozen one only to the future" {
  status = each(Status.all)
  (due, moved) = (booking_of(status).mailing.send_at, delayed(booking_of(status), 1m))
  expect refusal("mali", due - 1ms, state => put(edit state, status.name, moved))
    == if status is :sent { frozen_rule } else { "" }
  expect refusal("mali", due, state => put(edit state, status.name, moved)) == frozen_rule

  past = delayed(booking_of(:frozen), -1m)
  expect refusal("mali", due - 1m, state => put(edit state, "frozen", past)) == frozen_rule
}

test "only a booking's team or a manager moves it" {
  (member, team) = (each("mali", "pim"), each(some("red"), some("blue"), none))
  var before = office()
  booking = Booking { ..booking_of(:open), team }
  put(edit before, "open", booking)
  broken = broken_rule(before, member, Moment.epoch(), state => {
    put(edit state, "open", delayed(booking, 1m))
    revise(edit state)
  })

  is_allowed = member == "mali" or booking.team == "red"
  expect broken == if is_allowed { "" } else { "only a booking's team or a manager moves it" }
}

test "a list is frozen from its sending time on" {
  due = booking_of(:open).mailing.send_at
  expect refusal("mali", due - 1ms, state => put(edit state, "open", reduced(:open))) == ""
  expect refusal("mali", due, state => put(edit state, "open", reduced(:open))) == frozen_rule
}

test "a sent booking is kept while it counts" {
  status = each(Status.all)
  expect refusal("mali", state => state.bookings.remove(("tea", status.name)))
    == if status is :sent { frozen_rule } else { "" }

  end = booking_of(status).mailing.send_at + 24h * 31
  expect refusal("mali", end - 1ms, state => state.bookings.remove(("tea", status.name)))
    == frozen_rule
  expect refusal("mali", end, state => state.bookings.remove(("tea", status.name))) == ""
}

test "a booking is sent to the recipients that it had" {
  rule = "a booking is sent to the recipients that it had"
  expect refusal("mali", state => put(edit state, "open", booking_of(:sent))) == ""
  expect refusal("mali", state => put(edit state, "open", reduced(:sent))) == rule
  expect refusal("mali", state => put(edit state, "new", booking_of(:sent))) == rule
}

test "a booking has a verdict for each person on its list" {
  rule = "a booking has a verdict for each person on its list"
  short = Booking { ..booking_of(:open), outcome: Frozen.of(Outcome.of([none])) }
  expect refusal("mali", state => put(edit state, "new", short)) == rule
  expect refusal("mali", state => put(edit state, "new", booking_on("missing", :open))) == rule
}

fn set_limits(edit state: State, min_gap_minutes: GapMinutes, weekly_limit: WeeklyLimit) {
  client = Client { name: "Tea", limits: Limits { min_gap_minutes, weekly_limit } }
  state.clients.put("tea", Private("tea", client))
}

test "only a client's manager sets its limits" {
  expect refusal("mali", state => set_limits(edit state, 0, 100)) == ""
  expect refusal("pim", state => set_limits(edit state, 0, 100))
    == "only a client's manager sets its limits"
}

test "a change to a calendar raises its client's revision" {
  kind = each(0..5)
  broken = broken_rule(office(), "mali", Moment.epoch(), state => match kind {
    0 => put(edit state, "new", booking_of(:open))
    1 => put(edit state, "open", booking_of(:frozen))
    2 => state.bookings.remove(("tea", "open"))
    3 => state.lists.remove(("tea", "spare"))
    else => set_limits(edit state, 0, 100)
  })

  expect broken == "a change to a calendar raises its client's revision"
}

test "nobody in a sample of recipients is over the limits" {
  rule = "nobody in a sample of recipients is over the limits"
  expect refusal("mali", state => set_limits(edit state, 0, 3)) == ""
  expect refusal("mali", state => set_limits(edit state, 0, 2)) == rule
  expect refusal("mali", state => set_limits(edit state, 1, 3)) == rule
  two_more = refusal("pim", state => {
    for id in ["fourth", "fifth"] { put(edit state, id, booking_on("spare", :open)) }
  })

  expect two_more == rule
}

// The office's bookings are at 08:00 on a Thursday, in Bangkok.
fn set_days(edit state: State, days: Days) {
  client = state.clients.get("tea")?.read(private_rows.read_as("tea")) else panic("no client")
  state.clients.put("tea", Private("tea", Client {
    ..client,
    hours: Hours { ..client.hours, days },
  }))
}

test "only a client's manager sets its hours" {
  expect refusal("mali", state => set_days(edit state, [:thu])) == ""
  expect refusal("pim", state => set_days(edit state, [:thu]))
    == "only a client's manager sets its hours"
}

test "no unsent booking is outside its client's hours" {
  rule = "no unsent booking is outside its client's hours"
  var before = office(), friday = booking_of(each(Status.all))
  friday.mailing.send_at += 24h
  put(edit before, "friday", friday)
  narrowed = broken_rule(before, "mali", Moment.epoch(), state => {
    set_days(edit state, [:thu])
    revise(edit state)
  })

  expect narrowed == if friday.status is :sent { "" } else { rule }

  before = office()
  set_days(edit before, [:thu])
  booked = broken_rule(before, "pim", Moment.epoch(), state => {
    put(edit state, "friday", Booking { ..friday, status: :open })
    revise(edit state)
  })

  expect booked == rule
}
