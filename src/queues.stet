// Where a client's requests wait for each other.
import error
import semaphore { Semaphore }
import tasks
import server/http { SignedIn }
import ./access
import ./state { database }

pub const time_limit = 120s

// For the routes that work out a calendar, or wait for one that does. These fit one that's at all
// of its quotas.
pub const limits_for_work = http.Options { cpu: 60s, time_limit, memory: 2 << 30 }

// Each client has these lines, and each line runs one request at a time. Only the request at the
// front of `editing` may plan and save. A change joins that line only from the front of `changes`,
// and a fetch goes straight there, so at most one change is ahead of it.
pub type Line = changes | editing | offers

pub type Semaphores { by_line: Map<(Text, Line), Semaphore> = Map() }
pub locked port Lines = Semaphores { handle }

pub fn Semaphores.new() -> Semaphores { Semaphores {} }

fn Semaphores.handle(
  edit self,
  client: Str,
  line: Line,
  request: semaphore.Request,
) -> semaphore.Response {
  @by_line.get_or_insert_by((client, line), () => Semaphore(1)).handle(request)
}

// Calls `f` once the changes that were asked for earlier are done, while no other request is
// changing this client's calendar.
pub fn after_other_changes<R: Any>(
  caller: SignedIn<Text>,
  client: Str,
  f: fn() -> R fails error.Error,
) -> R {
  in_line(caller, client, :changes, () => in_line(caller, client, :editing, f))
}

// The same, but it waits for the running change alone.
pub fn before_waiting_changes<R: Any>(
  caller: SignedIn<Text>,
  client: Str,
  f: fn() -> R fails error.Error,
) -> R {
  in_line(caller, client, :editing, f)
}

// Offers and suggestions save nothing, and wait only so that a client can't have many in memory at
// once.
pub fn after_other_offers<R: Any>(
  caller: SignedIn<Text>,
  client: Str,
  f: fn() -> R fails error.Error,
) -> R {
  in_line(caller, client, :offers, f)
}

fn in_line<R: Any>(
  caller: SignedIn<Text>,
  client: Str,
  line: Line,
  f: fn() -> R fails error.Error,
) -> R {
  _ = access.viewer_for(database.state(), caller, client)  // A stranger can't join the queue.
  semaphore.with_permit_from(
    request => Lines.handle(client, line, request),
    forever,
    f,
  ) catch tasks.CancelReason(_) {
    fail error.unavailable("the calendar stayed busy")
  }
}
