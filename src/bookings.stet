// The routes for bookings.
import error
import format
import json { Json }
import tasks
import time { Date, Timestamp }
import uuid
import server/http { Created, Reply, Request, Response, SignedIn }
import server/verbs { Verbs }
import ./access { Viewer }
import ./calendar { Mailing, Priority, Reduced, Refusal }
import ./changes
import ./queues
import ./refusals
import ./state { database, Name, State }
import ./views { BookingView, SplitView }

pub fn add_routes(edit router: http.Router<Text>) {
  router.read("GET /clients/:client/bookings", list)
  router.read("GET /clients/:client/bookings/:id", show)
  router.with(queues.limits_for_work, group => {
    group.write("POST /clients/:client/bookings", book)
    group.write("POST /clients/:client/bookings/:id/freeze", freeze)
    group.write("POST /clients/:client/bookings/:id/move", move)
    group.write("DELETE /clients/:client/bookings/:id", delete)

    // It writes if the booking has come due, to save that.
    group.write("GET /clients/:client/bookings/:id/recipients", recipients)
  })
}

data Period is http.Query { from: Timestamp?, before: Timestamp? }
data BookingsView is Json { bookings: List<BookingView> }

fn Period.has(self, moment: Moment) -> Bool {
  (@from?.moment() else moment) <= moment and not (@before is some(end) and end.moment() <= moment)
}

fn list(caller: SignedIn<Text>, request: Request, client: Str, period: Period) -> BookingsView {
  now = Clock.now()
  database.read(request, state => {
    var found = access.viewer_for(state, caller, client).bookings(state)
    found.retain(((_, booking)) => period.has(booking.mailing.send_at))
    found.sort_by(((_, booking)) => booking.place())
    BookingsView { bookings: found.map(((id, booking)) => views.of_booking(id, booking, now)) }
  })
}

fn show(caller: SignedIn<Text>, request: Request, client: Str, id: Str) -> BookingView {
  now = Clock.now()
  database.read(request, state => {
    views.of_booking(id, access.viewer_for(state, caller, client).booking(state, id), now)
  })
}

data RecipientsView is Json { is_final: Bool, split: format.Flat<SplitView> }

fn recipients(caller: SignedIn<Text>, request: Request, client: Str, id: Str) -> RecipientsView {
  changes.save_if_sent(caller, client, id)

  // That may have used up the request's time, and the list still has to be handed out.
  tasks.uncanceled(queues.time_limit, () => database.read(request, state => {
    recipients_of(state, access.viewer_for(state, caller, client), id)
  }))
}

fn recipients_of(state: State, viewer: Viewer, id: Text) -> RecipientsView {
  // A list is called final just if it's saved as frozen or sent, which no later change may undo
  // (State.rules).
  claim if succeeds {
    viewer.saved_booking(state, id) is some(saved)
      and result.is_final == (saved.status is not :open)
  }

  booking = viewer.booking(state, id)
  split = booking.outcome.split(viewer.list(state, booking.mailing.list_id).audience)
  RecipientsView {
    is_final: booking.status is not :open,
    split: format.Flat(views.of_split(split)),
  }
}

pub const usual_priority = 3

// RFC 3339 ends with 9999, and a clear time can be a month after the last booking.
pub const end_of_bookings = Date { year: 9999, month: 1, day: 1 }.start_of_day()
pub type SendTime = Timestamp where it.moment() < end_of_bookings, "must be before the year 9999"

data NewBooking is Json {
  name: Name,
  list: Text,
  send_at: SendTime,
  priority: Priority = usual_priority,
  accept_reduced: Bool = false,
}

fn book(caller: SignedIn<Text>, request: Request, client: Str, new: NewBooking) -> Response {
  id = "{uuid.v4(Random.bytes(16))}"
  mailing = Mailing { list_id: new.list, send_at: new.send_at.moment(), priority: new.priority }
  changes.change(caller, request, client, (viewer, calendar) => {
    before = copy calendar
    calendar.book(id, new.name, viewer.team(), mailing) catch refusal {
      return refusals.reply(refusal)
    }

    if calendar.booking(id).outcome.omitted() > 0 and not new.accept_reduced {
      advice = "Book the clear time, or set accept_reduced."
      return refusals.would_be_reduced(views.of_offer(before, calendar, id), advice)
    }

    Created(views.of_booking(id, calendar.booking(id), calendar.now)).respond()
  })
}

fn freeze(caller: SignedIn<Text>, request: Request, client: Str, id: Str) -> Response {
  changes.change(caller, request, client, (viewer, calendar) => {
    viewer.require_team(error.found(calendar.bookings.get(id)).team)
    calendar.freeze(id)
    http.json_of(200, views.of_booking(id, calendar.booking(id), calendar.now))
  })
}

data Move is Json { send_at: SendTime, accept_reduced: Bool = false }

fn move(caller: SignedIn<Text>, request: Request, client: Str, id: Str, wanted: Move) -> Response {
  changes.change(caller, request, client, (viewer, calendar) => {
    viewer.require_team(error.found(calendar.bookings.get(id)).team)
    calendar.move(id, wanted.send_at.moment(), wanted.accept_reduced) catch failure {
      match failure {
        Refusal(refusal) => return refusals.reply(refusal)
        Reduced(it) => {
          advice = if calendar.booking(id).status is :frozen {
            "Its list is frozen, so accept_reduced covers only those whom it already leaves out."
          } else {
            "Move it to the clear time, or set accept_reduced."
          }

          offer = views.of_offer(calendar.without(id), it.trial, id)
          return refusals.would_be_reduced(offer, advice)
        }
      }
    }

    http.json_of(200, views.of_booking(id, calendar.booking(id), calendar.now))
  })
}

fn delete(caller: SignedIn<Text>, request: Request, client: Str, id: Str) -> Response {
  changes.change(caller, request, client, (viewer, calendar) => {
    viewer.require_team(error.found(calendar.bookings.get(id)).team)
    calendar.remove(id) catch refusal { return refusals.reply(refusal) }
    http.empty(204)
  })
}
