// Who may do what. Handlers look inside a client's rows only through a Viewer, and don't test the
// caller themselves.
import error
import server/http { SignedIn }
import server/private_rows { Private, Reader }
import ./audience { Audience }
import ./calendar { Booking, Calendar }
import ./state { admin_role, Client, MailingList, Seat, State }

// Someone who has a seat at one client.
pub check Viewer { reader: Reader, pub readonly seat: Seat }

// To anyone without a seat, the client doesn't exist.
pub fn viewer_for(state: State, caller: SignedIn<Text>, client: Str) -> Viewer {
  claim if succeeds {
    caller.role >= admin_role or state.seats.row((result.reader.owner, caller.id)) is not none
  }

  // It's for that client, and has the caller's own seat there.
  claim if succeeds {
    result.reader.owner == client
      and if caller.role >= admin_role {
        result.seat is :manager
      } else {
        state.seats.row((result.reader.owner, caller.id)) == result.seat
      }
  }

  if not state.clients.has(client) { fail error.not_found() }
  seat = error.found(state.seat_of(caller.id, caller.role, client))
  Viewer { reader: private_rows.read_as(client), seat }
}

// The ids of the clients at which the caller has a seat.
pub fn clients_of(state: State, caller: SignedIn<Text>) -> List<Text> {
  if caller.role >= admin_role { return state.clients.all().keys() }
  state.seats.all_with_key(it => it.member, caller.id).keys().map(((client, _)) => client)
}

pub fn Viewer.client_id(self) -> Str { @reader.owner }

// The key of one of the client's rows.
pub fn Viewer.key(self, id: Str) -> (Text, Text) { (@client_id(), id) }

fn Viewer.open<T: Copy>(self, stored: Private<T>) -> T {
  stored.read(@reader) else panic("a row is under another client's key")
}

pub fn Viewer.client(self, state: State) -> Client {
  @open(state.clients.get(@client_id()) else panic("clients are never removed"))
}

pub fn Viewer.list(self, state: State, id: Str) -> MailingList {
  @open(error.found(state.lists.get(@key(id))))
}

pub fn Viewer.lists(self, state: State) -> List<(Text, MailingList)> {
  claim every (id, list) in result { @saved_list(state, id) == list.audience }
  claim every id: Text {
    @saved_list(state, id) is none or any (key, _) in result { key == id }
  }

  state.lists.all().under(@client_id()).to_list().map(((key, row)) => (key.1, @open(row)))
}

pub fn Viewer.booking(self, state: State, id: Str) -> Booking {
  @open(error.found(state.bookings.get(@key(id))))
}

pub fn Viewer.bookings(self, state: State) -> List<(Text, Booking)> {
  claim every (id, booking) in result { @saved_booking(state, id) == booking }
  claim every id: Text {
    @saved_booking(state, id) is none or any (key, _) in result { key == id }
  }

  state.bookings.all().under(@client_id()).to_list().map(((key, row)) => (key.1, @open(row)))
}

pub fn Viewer.bookings_by_id(self, state: State) -> Map<Text, Booking> {
  claim every id: Text { result.get(id) == @saved_booking(state, id) }

  Map.of_pairs(@bookings(state))
}

// The client's calendar, with the bookings that have come due by now marked as sent.
pub fn Viewer.calendar(self, state: State, now: Moment) -> Calendar {
  claim if @is_sound(state) { result.is_sound() }
  claim every id: Text { result.lists.get(id) == @saved_list(state, id) }

  // A new client starts out sound.
  claim if every id: Text { @saved_booking(state, id) is none } {
    @has_saved(state, result) and result.is_sound()
  }

  lists = Map.of_pairs(@lists(state).map(((id, row)) => (id, row.audience)))
  prove every id: Text { lists.get(id) == @saved_list(state, id) }
  client = @client(state)
  Calendar(now, client.limits, client.hours, lists, @bookings_by_id(state))
}

// A manager is in no team.
pub fn Viewer.team(self) -> Text? {
  match @seat {
    :manager => none
    :planner(team) => team
  }
}

// A planner may change only what belongs to their own team, and a manager may change anything.
pub fn Viewer.require_team(self, owner: Text?) {
  claim succeeds == match @seat {
    :manager => true
    :planner(team) => owner is some(name) and name == team
  }

  if @seat is not :manager and @team() != owner {
    fail error.forbidden("Only its own team or a manager may do that.", code: "not_your_team")
  }
}

pub fn Viewer.require_manager(self) {
  if @seat is not :manager {
    fail error.forbidden("Only the client's manager may do that.", code: "not_manager")
  }
}

// The terms of the claims about what's saved for the viewer's client.

pub spec fn Viewer.saved_client(self, state: State) -> Client? {
  state.clients.row(@reader.owner)?.read(@reader)
}

pub spec fn Viewer.saved_list(self, state: State, id: Text) -> Frozen<Audience>? {
  state.lists.row((@reader.owner, id))?.read(@reader)?.audience
}

pub spec fn Viewer.saved_booking(self, state: State, id: Text) -> Booking? {
  state.bookings.row((@reader.owner, id))?.read(@reader)
}

// The saved limits, hours and bookings are that calendar's, and so are the lists that they use.
pub spec fn Viewer.has_saved(self, state: State, calendar: Calendar) -> Bool {
  @saved_client(state)?.limits == calendar.limits
    and @saved_client(state)?.hours == calendar.hours
    and (every id: Text { @saved_booking(state, id) == calendar.bookings.get(id) })
    and every _, it in calendar.bookings {
      @saved_list(state, it.mailing.list_id) == calendar.lists.get(it.mailing.list_id)
    }
}

pub spec fn Viewer.is_sound(self, state: State) -> Bool {
  any calendar: Calendar { @has_saved(state, calendar) and calendar.is_sound() }
}
