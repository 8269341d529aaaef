// These tests break each rule in `State.rules` on purpose. The routes never do, so nothing else
// would notice if a rule were weakened or removed.
import ./audience { Identifier }
import ./calendar { Mailing, Status }
import ./outcome { Outcome }

// The client "tea" has the manager Mali and the planner Pim. No booking uses its list "spare".
fn office() -> State {
  var state = State {}
  state.clients.put("tea", Private("tea", Client { name: "Tea" }))
  state.seats.put(("tea", "mali"), :manager)
  state.seats.put(("tea", "pim"), :planner("red"))
  state.lists.put(("tea", "vip"), list_of(["a", "b"]))
  state.lists.put(("tea", "spare"), list_of(["a", "b"]))
  for status in Status.all { put(edit state, status.name, booking_of(status)) }
  state
}

fn list_of(ids: List<Identifier>) -> Private<MailingList> {
  Private("tea", MailingList { name: "VIP", team: none, audience: Frozen.of(Audience.of(ids)) })
}

fn booking_of(status: Status) -> Booking { booking_on("vip", status) }

fn booking_on(list_id: Str, status: Status) -> Booking {
  mailing = Mailing { list_id, send_at: Moment.epoch() + 1h, priority: 3 }
  outcome = Frozen.of(Outcome.of([none, none]))
  Booking { name: "Sale", team: "red", mailing, number: 1, status, outcome }
}

fn put(edit state: State, id: Str, booking: Booking) {
  state.bookings.put(("tea", id), Private("tea", booking))
}

fn broken_rule(before: State, member: Str, make_edit: fn(edit State)) -> Text? {
  var after = copy before, tx = saved_state.fake_tx(member, Moment.epoch())
  make_edit(edit after)
  saved_state.run_rules(before, after, edit tx)
  tx.broken_rule.map(rule => "{rule.text()}")
}

fn is_allowed(member: Str, make_edit: fn(edit State)) -> Bool {
  broken_rule(office(), member, make_edit) is none
}

test "only the admin adds a client" {
  silk = Private("silk", Client { name: "Silk" })
  expect not is_allowed("mali", state => state.clients.put("silk", silk))
}

test "only a client's manager changes its seats" {
  expect is_allowed("mali", state => state.seats.put(("tea", "pim"), :manager))
  expect not is_allowed("pim", state => state.seats.put(("tea", "pim"), :manager))
  expect not is_allowed("mali", state => state.seats.put(("silk", "mali"), :manager))
}

test "only a client's people change its lists" {
  expect is_allowed("pim", state => state.lists.remove(("tea", "spare")))
  expect not is_allowed("stranger", state => state.lists.remove(("tea", "spare")))
}

test "a list is kept while a booking uses it" {
  var before = office()
  put(edit before, "only", booking_on("spare", each(Status.all)))
  broken = broken_rule(before, "mali", state => state.lists.remove(("tea", "spare")))
  expect broken == "a list is kept while a booking uses it"
}

test "a list never changes" {
  expect not is_allowed("mali", state => state.lists.put(("tea", "vip"), list_of(["a"])))
}

test "only a client's people change its bookings" {
  expect is_allowed("pim", state => put(edit state, "new", booking_of(:open)))
  expect not is_allowed("stranger", state => put(edit state, "new", booking_of(:open)))
}

test "a frozen list never changes, and a sent one is kept while it counts" {
  status = each(Status.all)
  reduced = Frozen.of(Outcome.of([none, :too_close(Moment.epoch())]))
  changed = Booking { ..booking_of(status), outcome: reduced }
  expect is_allowed("mali", state => put(edit state, status.name, changed)) == (status is :open)
  expect not is_allowed("mali", state => put(edit state, "frozen", booking_of(:open)))
  expect is_allowed("mali", state => state.bookings.remove(("tea", status.name)))
    == (status is not :sent)
}

test "a booking has a verdict for each person on its list" {
  short = Booking { ..booking_of(:open), outcome: Frozen.of(Outcome.of([none])) }
  expect not is_allowed("mali", state => put(edit state, "new", short))
}

test "only a client's manager sets its limits" {
  loose = Client { name: "Tea", limits: Limits { min_gap_minutes: 0, weekly_limit: 100 } }
  expect is_allowed("mali", state => state.clients.put("tea", Private("tea", loose)))
  expect not is_allowed("pim", state => state.clients.put("tea", Private("tea", loose)))
}
