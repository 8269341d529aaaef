// The one way to change a client's calendar.
//
// Sharing out the recipients of long lists takes too long to do inside a change to the store, which
// every other writer waits for. So it's done on a snapshot, and then only saved if the snapshot
// still holds. A client's changes run one at a time (queues.stet), so it nearly always does.
import error
import server/http { Request, Response, SignedIn }
import server/private_rows { Private }
import ./access { Viewer }
import ./calendar { Booking, Calendar }
import ./queues
import ./state { Client, database, Seat, State }

// In whole milliseconds, like `tx.now`, so that a later change never has an earlier time.
fn clock_now() -> Moment { Clock.now().round_down(1ms) }

// What to save, and what that was worked out from. `replaced` has the saved rows of the bookings
// that are changed.
data Plan {
  now: Moment,
  seat: Seat,
  client: Client,
  changed: Map<Text, Booking>,
  replaced: Map<Text, Booking>,
  removed: Map<Text, Booking>,
}

// Plans to save a calendar that was loaded from this state, and may have been edited since.
fn Plan.of(state: State, viewer: Viewer, calendar: Calendar) -> Plan {
  claim viewer.saved_client(state)?.revision == result.client.revision
  claim if every id: Text { viewer.saved_list(state, id) == calendar.lists.get(id) } {
    result.leads_to(state, viewer, calendar)
  }

  before = viewer.bookings_by_id(state)
  var changed = copy calendar.bookings, replaced = copy before, removed = copy before
  changed.retain((id, booking) => before.get(id) != some(booking))
  replaced.retain((id, _) => changed.has(id))
  removed.retain((id, _) => not calendar.bookings.has(id))
  client = Client { ..viewer.client(state), limits: calendar.limits, hours: copy calendar.hours }
  Plan { now: calendar.now, seat: viewer.seat, client, changed, replaced, removed }
}

fn plan_change(state: State, viewer: Viewer, now: Moment, decide: Decide) -> (Plan, Response) {
  // Whichever route decides, saving its plan over sound rows would leave sound ones.
  claim if succeeds and viewer.is_sound(state) { result.0.is_sound(state, viewer) }

  var calendar = viewer.calendar(state, now)
  response = decide(viewer, edit calendar)
  plan = Plan.of(state, viewer, calendar)
  prove plan.leads_to(state, viewer, calendar)
  (plan, response)
}

// Loading a calendar marks what's due as sent, and shares out nothing, so this is quick.
fn plan_marking_sent(state: State, viewer: Viewer, now: Moment) -> Plan {
  claim if viewer.is_sound(state) { result.is_sound(state, viewer) }

  Plan.of(state, viewer, viewer.calendar(state, now))
}

// A plan is out of date if the client's data has changed, or a booking that it touches has come
// due, at either its old time or its new one.
fn Plan.still_holds(self, state: State, viewer: Viewer, now: Moment) -> Bool {
  came_due =
    @any_came_due(@changed, now) or @any_came_due(@replaced, now) or @any_came_due(@removed, now)
  viewer.seat == @seat and viewer.client(state).revision == @client.revision and not came_due
}

fn Plan.any_came_due(self, bookings: Map<Text, Booking>, now: Moment) -> Bool {
  bookings.any((_, booking) => booking.status_at(now) != booking.status_at(@now))
}

// The rows are those that the plan was worked out from, since a change to any of them has to raise
// the revision (State.rules). That step isn't proved.
fn Plan.save(self, edit state: State, viewer: Viewer) {
  proved require viewer.saved_client(state)?.revision == @client.revision
  claim every calendar: Calendar {
    if @leads_to(old state, viewer, calendar) { viewer.has_saved(state, calendar) }
  }

  claim if @is_sound(old state, viewer) { viewer.is_sound(state) }

  owner = viewer.client_id()
  state.clients.put(owner, Private(owner, @client.revised()))
  for id, booking in @changed {
    invariant every key: Text {
      is_done = @changed.has(key) and not _rest.has(key)
      viewer.saved_booking(state, key)
        == if is_done { @changed.get(key) } else { viewer.saved_booking(old state, key) }
    }

    state.bookings.put(viewer.key(id), Private(owner, booking))
  }

  spec before = state
  for id, _ in @removed {
    invariant every key: Text {
      is_done = @removed.has(key) and not _rest.has(key)
      viewer.saved_booking(state, key)
        == if is_done { none } else { viewer.saved_booking(before, key) }
    }

    state.bookings.remove(viewer.key(id))
  }
}

// The plan's edits turn the saved rows into that calendar.
spec fn Plan.leads_to(self, state: State, viewer: Viewer, calendar: Calendar) -> Bool {
  @client.limits == calendar.limits
    and @client.hours == calendar.hours
    and (every id: Text {
      calendar.bookings.get(id)
        == if @removed.has(id) {
          none
        } else if @changed.has(id) {
          @changed.get(id)
        } else {
          viewer.saved_booking(state, id)
        }
    })
    and every id: Text { viewer.saved_list(state, id) == calendar.lists.get(id) }
}

spec fn Plan.is_sound(self, state: State, viewer: Viewer) -> Bool {
  any calendar: Calendar { @leads_to(state, viewer, calendar) and calendar.is_sound() }
}

// Edits the calendar and returns the response. If it fails or returns a 4xx, nothing is saved.
pub type Decide = pure fn(Viewer, edit Calendar) -> Response fails error.Error

const max_attempts = 3

pub fn change(caller: SignedIn<Text>, request: Request, client: Str, decide: Decide) -> Response {
  queues.after_other_changes(caller, client, () => {
    for _ in 0..max_attempts {
      return attempt(caller, request, client, decide) catch failure {
        if failure.code == "out_of_date" { continue }
        fail failure
      }
    }

    fail error.unavailable("the calendar kept changing", code: "out_of_date")
  })
}

fn attempt(caller: SignedIn<Text>, request: Request, client: Str, decide: Decide) -> Response {
  now = clock_now()
  (plan, response) = database.read(request, state => {
    plan_change(state, access.viewer_for(state, caller, client), now, decide)
  }) catch refusal {
    // Refuse inside a write, so that a repeat of a request that succeeded gets its first response.
    return database.write(request, caller, (_, _) => fail refusal)
  }

  database.write(request, caller, (state, tx) => {
    viewer = access.viewer_for(state, caller, client)
    if not plan.still_holds(state, viewer, tx.now) {
      tx.rollback()  // This lets the request write again.
      fail error.unavailable(code: "out_of_date")
    }

    if response.status < 400 { plan.save(edit state, viewer) }
    response
  })
}

fn saved_booking(caller: SignedIn<Text>, client: Str, id: Str) -> Booking {
  state = database.state()
  access.viewer_for(state, caller, client).booking(state, id)
}

// Saves a booking as sent if its time has come. Going by the clock alone, it would be unsent again
// if the clock were set back.
pub fn save_if_sent(caller: SignedIn<Text>, client: Str, id: Str) {
  booking = saved_booking(caller, client, id)
  if booking.status_at(clock_now()) == booking.status { return }

  queues.before_waiting_changes(caller, client, () => {
    // A request that was ahead may have saved it, and saving again would only hold up the changes.
    if saved_booking(caller, client, id).status is :sent { return }

    database.change(caller, (state, tx) => {
      tx.allow_when_full()
      viewer = access.viewer_for(state, caller, client)
      now = max(tx.now, booking.mailing.send_at)  // The clock may have gone back during the wait.
      plan_marking_sent(state, viewer, now).save(edit state, viewer)
    })
  }) catch failure {
    // A frozen list is final already, so it's handed out even if nothing can be saved.
    if booking.status is :open { fail failure }
  }
}

// A booking of the list could be planned and not yet saved, so deleting it waits in line too.
pub fn remove_list(caller: SignedIn<Text>, request: Request, client: Str, id: Str) -> Response {
  queues.after_other_changes(caller, client, () => database.write(request, caller, (state, _) => {
    viewer = access.viewer_for(state, caller, client)
    viewer.require_team(viewer.list(state, id).team)
    if viewer.bookings(state).any(((_, booking)) => booking.mailing.list_id == id) {
      fail error.conflict("A booking uses this list.", code: "list_in_use")
    }

    state.lists.remove(viewer.key(id))
    state.clients.put(client, Private(client, viewer.client(state).revised()))
    http.empty(204)
  }))
}
