// The routes for the agency's clients, and for the people who work on each.
import error
import json { Json }
import server/http { Created, Reply, Request, Response, SignedIn, Staff }
import server/private_rows { Private }
import server/verbs { Verbs }
import ./access { Viewer }
import ./changes
import ./hours { Hours }
import ./inbox { Limits }
import ./queues
import ./refusals
import ./state { Client, database, Name, Seat, State }

pub fn add_routes(edit router: http.Router<Text>) {
  router.write("POST /clients", create)
  router.read("GET /clients", list)
  router.read("GET /clients/:client", show)
  router.read("GET /clients/:client/people", list_people)
  router.write("PUT /clients/:client/people/:name", give_seat)
  router.write("DELETE /clients/:client/people/:name", remove_seat)
  router.with(queues.limits_for_work, group => {
    group.write("PUT /clients/:client/limits", set_limits)
    group.write("PUT /clients/:client/hours", set_hours)
  })
}

data NewClient is Json { name: Name }
data ClientView is Json { id: Text, name: Text, limits: Limits, hours: Hours }
data ClientsView is Json { clients: List<ClientView> }

fn view(id: Str, client: Client) -> ClientView {
  ClientView { id, name: client.name, limits: client.limits, hours: client.hours }
}

fn create(admin: Staff<Text>, request: Request, new: NewClient) -> Response {
  database.write(request, admin, (state, tx) => {
    id = tx.new_id()
    client = Client { name: new.name }
    state.clients.insert(id, Private(id, client))
    Created(view(id, client)).respond()
  })
}

fn list(caller: SignedIn<Text>, request: Request) -> ClientsView {
  database.read(request, state => {
    ids = access.clients_of(state, caller)
    ClientsView {
      clients: ids.map(id => view(id, access.viewer_for(state, caller, id).client(state))),
    }
  })
}

fn show(caller: SignedIn<Text>, request: Request, client: Str) -> ClientView {
  database.read(
    request,
    state => view(client, access.viewer_for(state, caller, client).client(state)),
  )
}

fn set_limits(caller: SignedIn<Text>, request: Request, client: Str, limits: Limits) -> Response {
  changes.change(caller, request, client, (viewer, calendar) => {
    viewer.require_manager()
    calendar.set_limits(limits) catch refusal { return refusals.reply(refusal) }
    http.json_of(200, limits)
  })
}

fn set_hours(caller: SignedIn<Text>, request: Request, client: Str, hours: Hours) -> Response {
  changes.change(caller, request, client, (viewer, calendar) => {
    viewer.require_manager()
    calendar.set_hours(hours.tidied()) catch refusal { return refusals.reply(refusal) }
    http.json_of(200, calendar.hours)
  })
}

type Role = manager | planner
data NewSeat is Json { role: Role, team: Name? }
data Person is Json { name: Text, role: Role, team: Text? }
data People is Json { people: List<Person> }

fn NewSeat.seat(self) -> Seat {
  match (@role, @team) {
    (:manager, none) => :manager
    (:planner, some(team)) => :planner(team)
    else => fail error.bad_request("A planner needs a team, and a manager has none.")
  }
}

fn person(name: Str, seat: Seat) -> Person {
  match seat {
    :manager => Person { name, role: :manager, team: none }
    :planner(team) => Person { name, role: :planner, team }
  }
}

fn list_people(caller: SignedIn<Text>, request: Request, client: Str) -> People {
  seats = database.read(request, state => {
    state.seats.all().under(access.viewer_for(state, caller, client).client_id()).to_list()
  })

  members = database.members()
  people = seats.map((((_, id), seat)) => {
    person((members.get(id) else panic("members are never removed")).name, seat)
  })

  People { people: people.sorted_by(it => it.name[..]) }
}

fn give_seat(
  caller: SignedIn<Text>,
  request: Request,
  client: Str,
  name: Str,
  new: NewSeat,
) -> Response {
  database.write(request, caller, (state, tx) => {
    viewer = access.viewer_for(state, caller, client)
    viewer.require_manager()
    seat = new.seat()
    member = error.found(tx.members.by_name(name))
    state.seats.put(viewer.key(member.id), seat)
    http.json_of(200, person(member.name, seat))
  })
}

fn remove_seat(caller: SignedIn<Text>, request: Request, client: Str, name: Str) -> Response {
  database.write(request, caller, (state, tx) => {
    viewer = access.viewer_for(state, caller, client)
    viewer.require_manager()
    member = error.found(tx.members.by_name(name))
    if not state.seats.has(viewer.key(member.id)) { fail error.not_found() }
    state.seats.remove(viewer.key(member.id))
    tx.withhold_stored_responses(member.id)
    http.empty(204)
  })
}
