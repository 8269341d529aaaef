// The stored data, and the rules that it follows. Rows are kept in memory, and each change is
// synced to a log on disk before its response is sent.
import server/private_rows { Private }
import server/saved_state { Tx }
import server/store
import ./audience { Audience }
import ./calendar { Booking }
import ./hours { Hours }
import ./inbox { Limits }
import ./spot_check { Booked }

// The role of the agency's admin in server/members. Everyone else has 0.
pub const admin_role = 1

pub type Name = Text
  where not it.is_blank() and it.char_count() <= 200, "must have 1 to 200 characters"

// `revision` goes up with each change that could spoil a plan for its calendar (changes.stet).
pub data Client {
  name: Name,
  limits: Limits = Limits { min_gap_minutes: 24 * 60, weekly_limit: 3 },
  hours: Hours = hours.always,
  revision: Int = 0,
}

pub fn Client.revised(self) -> Client { Client { ..self, revision: @revision + 1 } }

// What a member is to one client. A planner works for the team with that name.
pub type Seat = manager | planner(Name)

pub data SeatIndexes { member: store.Index<Text> }

pub SeatIndexes is store.Indexes<(Text, Text), Seat> {
  fn add_keys(edit self, key: (Text, Text), _seat: Seat) { @member.add(key.1) }
}

// `team` is the team that uploaded it, or none if a manager did.
pub data MailingList { name: Name, team: Text?, audience: Frozen<Audience> }

// A key of two parts begins with a client's id. That's also the owner of each private row, which
// only access.stet can look inside.
pub type State {
  pub clients: store.Table<Text, Private<Client>> = store.Table(),
  pub seats: store.Table<(Text, Text), Seat, store.InMemory, SeatIndexes> = store.Table(),
  pub lists: store.Table<(Text, Text), Private<MailingList>> = store.Table(),
  pub bookings: store.Table<(Text, Text), Private<Booking>> = store.Table(),
}

pub State is store.Tables

pub const database = saved_state.Database<State>.new()

// The admin is a manager of every client.
pub fn State.seat_of(self, member: Str, role: Int, client: Str) -> Seat? {
  if role >= admin_role { :manager } else { @seats.get((client, member)) }
}

fn State.books_list(self, client: Str, list_id: Str) -> Bool {
  reader = private_rows.read_as(client)
  @bookings.all().under(client).values().any(row => row.read(reader)?.mailing.list_id == list_id)
}

// It's also false if a booking doesn't match its list, since nobody can tell who gets that.
fn State.passes_spot_check(self, client: Str) -> Bool {
  reader = private_rows.read_as(client)
  Client { limits, revision, .. } = @clients.get(client)?.read(reader) else return true
  var all = List<Booked>()
  for row in @bookings.all().under(client).values() {
    booking = row.read(reader) else return false
    list = @lists.get((client, booking.mailing.list_id))?.read(reader) else return false
    if booking.outcome.size() != list.audience.size() { return false }
    all.push(Booked { booking, audience: list.audience })
  }

  spot_check.passes(all, limits, seed: revision)
}

fn State.keeps_hours(self, client: Str) -> Bool {
  reader = private_rows.read_as(client)
  Client { hours, .. } = @clients.get(client)?.read(reader) else return true
  @bookings.all().under(client).values().all(row => {
    row.read(reader) is some(it) and (it.status is :sent or hours.has(it.mailing.send_at))
  })
}

// It's -1 for a client that doesn't exist.
fn State.revision(self, client: Str) -> Int {
  @clients.get(client)?.read(private_rows.read_as(client))?.revision else -1
}

// Whether they go to the same people at the same time.
fn is_same(a: Booking, b: Booking) -> Bool { a.mailing == b.mailing and a.outcome == b.outcome }

// Whether `new` goes to the same people as `was`, at any time that's still to come.
fn is_moved_whole(was: Booking, new: Booking, now: Moment) -> Bool {
  var moved = copy was
  moved.mailing.send_at = new.mailing.send_at
  is_same(moved, new) and new.status_at(now) is :frozen
}

fn may_become(was: Booking, new: Booking?, now: Moment) -> Bool {
  status = was.status_at(now)
  match new {
    none => status is not :sent or not was.is_recent(now)
    some(booking) => status is :open
      or (booking.status is not :open and is_same(was, booking))
      or (status is :frozen and is_moved_whole(was, booking, now))
  }
}

pub State is saved_state.Stored {
  keeps_members = true

  // This runs after every change, whichever route made it. If a rule is broken, nothing is saved.
  fn rules(before: State, after: State, edit tx: Tx) {
    // A new table won't compile until it's listed here.
    State { clients, seats, lists, bookings } = after

    added_by_admin = clients.all_changes(before.clients, (id, _, _) => {
      before.clients.has(id) or tx.role >= admin_role
    })

    tx.guard_rule("only the admin adds a client", added_by_admin)

    set_by_manager = clients.all_changes(before.clients, (id, was, now) => {
      reader = private_rows.read_as(id)
      was?.read(reader)?.limits == now?.read(reader)?.limits
        or before.seat_of(tx.user_id, tx.role, id) is some(:manager)
    })

    tx.guard_rule("only a client's manager sets its limits", set_by_manager)

    timed_by_manager = clients.all_changes(before.clients, (id, was, now) => {
      reader = private_rows.read_as(id)
      was?.read(reader)?.hours == now?.read(reader)?.hours
        or before.seat_of(tx.user_id, tx.role, id) is some(:manager)
    })

    tx.guard_rule("only a client's manager sets its hours", timed_by_manager)

    seated_by_manager = seats.all_changes(before.seats, ((client, _), _, _) => {
      before.seat_of(tx.user_id, tx.role, client) is some(:manager)
    })

    tx.guard_rule("only a client's manager changes its seats", seated_by_manager)

    own_lists = lists.all_changes(before.lists, ((client, _), _, _) => {
      before.seat_of(tx.user_id, tx.role, client) is not none
    })

    tx.guard_rule("only a client's people change its lists", own_lists)

    lists_are_fixed = lists.all_changes(before.lists, (_, was, now) => was is none or now is none)
    tx.guard_rule("a list never changes", lists_are_fixed)

    used_lists_stay = lists.all_changes(before.lists, ((client, id), _, now) => {
      now is not none or not after.books_list(client, id)
    })

    tx.guard_rule("a list is kept while a booking uses it", used_lists_stay)

    own_bookings = bookings.all_changes(before.bookings, ((client, _), _, _) => {
      before.seat_of(tx.user_id, tx.role, client) is not none
    })

    tx.guard_rule("only a client's people change its bookings", own_bookings)

    moved_by_team = bookings.all_changes(before.bookings, ((client, _), was, now) => {
      reader = private_rows.read_as(client)
      old_row = was?.read(reader) else return true
      booking = now?.read(reader) else return true
      booking.mailing.send_at == old_row.mailing.send_at
        or match before.seat_of(tx.user_id, tx.role, client) {
          some(:manager) => true
          some(:planner(team)) => old_row.team is some(owner) and owner == team
          none => false
        }
    })

    tx.guard_rule("only a booking's team or a manager moves it", moved_by_team)

    frozen_stay = bookings.all_changes(before.bookings, ((client, _), was, now) => {
      reader = private_rows.read_as(client)
      old_row = was?.read(reader) else return true
      may_become(old_row, now?.read(reader), tx.now)
    })

    tx.guard_rule(
      "a frozen list never changes, and a sent one is kept while it counts",
      frozen_stay,
    )

    // The limits no longer apply to a sent booking, so it can't gain anyone as it's marked sent.
    sent_as_booked = bookings.all_changes(before.bookings, ((client, _), was, now) => {
      reader = private_rows.read_as(client)
      booking = now?.read(reader) else return true
      booking.status is not :sent
        or (was?.read(reader) is some(old_row) and is_same(old_row, booking))
    })

    tx.guard_rule("a booking is sent to the recipients that it had", sent_as_booked)

    cover_lists = bookings.all_changes(before.bookings, ((client, _), _, now) => {
      reader = private_rows.read_as(client)
      booking = now?.read(reader) else return true
      list = lists.get((client, booking.mailing.list_id)) else return false
      list.read(reader)?.audience.size() == booking.outcome.size()
    })

    tx.guard_rule("a booking has a verdict for each person on its list", cover_lists)

    // A plan is saved if its client's revision is still the same, so that has to mean that what it
    // was worked out from is too.
    is_revised = bookings.all_changes(before.bookings, ((client, _), _, _) => {
      after.revision(client) > before.revision(client)
    })
      and lists.all_changes(before.lists, ((client, _), was, _) => {
        was is none or after.revision(client) > before.revision(client)
      })
      and clients.all_changes(
        before.clients,
        (id, _, _) => after.revision(id) > before.revision(id),
      )

    tx.guard_rule("a change to a calendar raises its client's revision", is_revised)

    // Each change to a calendar changes its client's row, by the rule above.
    within_limits = clients.all_changes(before.clients, (id, _, _) => after.passes_spot_check(id))
    tx.guard_rule("nobody in a sample of recipients is over the limits", within_limits)

    within_hours = clients.all_changes(before.clients, (id, _, _) => after.keeps_hours(id))
    tx.guard_rule("no unsent booking is outside its client's hours", within_hours)
  }
}
