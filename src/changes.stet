// The one way to change a client's calendar.
//
// Sharing out the recipients of long lists takes too long to do inside a change to the store, which
// every other writer waits for. So it's done on a snapshot, and then only saved if the snapshot
// still holds. A client's requests take turns, so it nearly always does.
import error
import semaphore { Semaphore }
import tasks
import server/http { Request, Response, SignedIn }
import server/private_rows { Private }
import ./access { Viewer }
import ./calendar { Booking, Calendar }
import ./state { Client, database, Seat, State }

// For the routes that work out a calendar. These fit one that's at all of its quotas.
pub const limits_for_work = http.Options { cpu: 60s, time_limit: 120s, memory: 2 << 30 }

pub type Queues { by_client: Map<Text, Semaphore> = Map() }
pub locked port Turns = Queues { handle }

pub fn Queues.new() -> Queues { Queues {} }

fn Queues.handle(edit self, client: Str, request: semaphore.Request) -> semaphore.Response {
  @by_client.get_or_insert_by(client, () => Semaphore(1)).handle(request)
}

// Calls `f` while no other request is working on this client's calendar.
pub fn in_turn<R: Any>(caller: SignedIn<Text>, client: Str, f: fn() -> R fails error.Error) -> R {
  _ = access.viewer_for(database.state(), caller, client)  // A stranger can't join the queue.
  semaphore.with_permit_from(
    request => Turns.handle(client, request),
    forever,
    f,
  ) catch tasks.CancelReason(_) {
    fail error.unavailable("the calendar stayed busy")
  }
}

// In whole milliseconds, like `tx.now`, so that a later change never has an earlier time.
fn clock_now() -> Moment { Clock.now().round_down(1ms) }

// The time, once no change is on its way to the disk. A booking that's due by then is final in any
// later read, whereas a change that began just before it came due could otherwise still land.
pub fn settled_now(caller: SignedIn<Text>, client: Str) -> Moment {
  in_turn(caller, client, clock_now)
}

pub fn load(state: State, viewer: Viewer, now: Moment) -> Calendar {
  lists = Map.of(viewer.lists(state), ((id, row)) => (id, row.audience))
  Calendar(now, viewer.client(state).limits, lists, Map.of_pairs(viewer.bookings(state)))
}

// What to save, and what that was worked out from.
data Plan {
  now: Moment,
  seat: Seat,
  client: Client,
  changed: List<(Text, Booking)>,
  removed: List<(Text, Booking)>,
  response: Response,
}

fn plan_change(state: State, viewer: Viewer, now: Moment, decide: Decide) -> Plan {
  var calendar = load(state, viewer, now)
  response = decide(viewer, edit calendar)
  stored = viewer.bookings(state)
  before = Map.of_pairs(stored)
  changed = calendar.bookings.filter_map((id, booking) => {
    if before.get(id) == some(booking) { none } else { some((copy id, copy booking)) }
  })

  removed = stored.filter(((id, _)) => not calendar.bookings.has(id))
  client = Client { ..viewer.client(state), limits: calendar.limits }
  Plan { now, seat: viewer.seat, client, changed, removed, response }
}

// A plan is out of date if the client's data has changed, or a booking that it touches has come
// due.
fn Plan.still_holds(self, state: State, viewer: Viewer, now: Moment) -> Bool {
  touched = @changed + @removed
  came_due = touched.any(((_, booking)) => booking.status_at(now) != booking.status_at(@now))
  viewer.seat == @seat and viewer.client(state).revision == @client.revision and not came_due
}

fn Plan.save(self, edit state: State, viewer: Viewer) {
  owner = viewer.client_id()
  state.clients.put(owner, Private(owner, @client.revised()))
  for (id, booking) in @changed { state.bookings.put(viewer.key(id), Private(owner, booking)) }
  for (id, _) in @removed { state.bookings.remove(viewer.key(id)) }
}

// Edits the calendar and returns the response. If it fails or returns a 4xx, nothing is saved.
pub type Decide = pure fn(Viewer, edit Calendar) -> Response fails error.Error

const max_attempts = 3

pub fn change(caller: SignedIn<Text>, request: Request, client: Str, decide: Decide) -> Response {
  in_turn(caller, client, () => {
    for _ in 0..max_attempts {
      return attempt(caller, request, client, decide) catch failure {
        if failure.code == "out_of_date" { continue }
        fail failure
      }
    }

    fail error.unavailable("the calendar kept changing", code: "out_of_date")
  })
}

fn attempt(caller: SignedIn<Text>, request: Request, client: Str, decide: Decide) -> Response {
  now = clock_now()
  plan = database.read(request, state => {
    plan_change(state, access.viewer_for(state, caller, client), now, decide)
  }) catch refusal {
    // Refuse inside a write, so that a repeat of a request that succeeded gets its first response.
    return database.write(request, caller, (_, _) => fail refusal)
  }

  database.write(request, caller, (state, tx) => {
    viewer = access.viewer_for(state, caller, client)
    if not plan.still_holds(state, viewer, tx.now) {
      tx.rollback()  // This lets the request write again.
      fail error.unavailable(code: "out_of_date")
    }

    if plan.response.status < 400 { plan.save(edit state, viewer) }
    plan.response
  })
}
