// The conditions of `State.rules`, in its order. Each starts from the rows that were edited.
part of state

// One change to the store, who made it, and when.
data Change { before: read State, after: read State, member: Text, role: Int, now: Moment }

// The seat that its maker had there.
fn Change.seat_at(self, client: Str) -> Seat? { @before.seat_of(@member, @role, client) }

// Whether `rule(client, was, new)` is true of each client's row that changed. A row is none if it
// didn't exist, or no longer does.
fn Change.all_clients(self, rule: fn(Str, read Client?, read Client?) -> Bool) -> Bool {
  @after.clients.all_changes(@before.clients, (client, was, new) => {
    reader = private_rows.read_as(client)
    rule(client, was?.read(reader), new?.read(reader))
  })
}

// The same for each booking.
fn Change.all_bookings(self, rule: fn(Str, read Booking?, read Booking?) -> Bool) -> Bool {
  @after.bookings.all_changes(@before.bookings, ((client, _), was, new) => {
    reader = private_rows.read_as(client)
    rule(client, was?.read(reader), new?.read(reader))
  })
}

// Clients and seats

fn Change.adds_clients_as_admin(self) -> Bool {
  @all_clients((client, _, _) => @before.clients.has(client) or @role >= admin_role)
}

fn Change.sets_as_manager<T: Equal + Copy>(self, setting: fn(Client) -> T) -> Bool {
  @all_clients((client, was, new) => {
    was.map(setting) == new.map(setting) or @seat_at(client) is some(:manager)
  })
}

fn Change.changes_seats_as_manager(self) -> Bool {
  @after.seats.all_changes(@before.seats, ((client, _), _, _) => @seat_at(client) is some(:manager))
}

// Lists

fn Change.edits_own_lists(self) -> Bool {
  @after.lists.all_changes(@before.lists, ((client, _), _, _) => @seat_at(client) is not none)
}

fn Change.keeps_lists_fixed(self) -> Bool {
  @after.lists.all_changes(@before.lists, (_, was, new) => was is none or new is none)
}

fn Change.keeps_used_lists(self) -> Bool {
  @after.lists.all_changes(@before.lists, ((client, id), _, new) => {
    new is not none or not @after.books_list(client, id)
  })
}

fn State.books_list(self, client: Str, list_id: Str) -> Bool {
  reader = private_rows.read_as(client)
  @bookings.all().under(client).values().any(row => row.read(reader)?.mailing.list_id == list_id)
}

// Bookings

fn Change.edits_own_bookings(self) -> Bool {
  @all_bookings((client, _, _) => @seat_at(client) is not none)
}

fn Change.moves_as_team(self) -> Bool {
  @all_bookings((client, was, new) => {
    (some(old_row), some(booking)) = (was, new) else return true
    booking.mailing.send_at == old_row.mailing.send_at or match @seat_at(client) {
      some(:manager) => true
      some(:planner(team)) => old_row.team is some(owner) and owner == team
      none => false
    }
  })
}

fn Change.keeps_final_lists(self) -> Bool {
  @all_bookings((_, was, new) => may_become(was else return true, new, @now))
}

// Whether they go to the same people at the same time.
fn is_same(a: Booking, b: Booking) -> Bool { a.mailing == b.mailing and a.outcome == b.outcome }

// Whether `new` goes to the same people as `was`, at any time that's still to come.
fn is_moved_whole(was: Booking, new: Booking, now: Moment) -> Bool {
  var moved = copy was
  moved.mailing.send_at = new.mailing.send_at
  is_same(moved, new) and new.status_at(now) is :frozen
}

fn may_become(was: Booking, new: Booking?, now: Moment) -> Bool {
  status = was.status_at(now)
  match new {
    none => status is not :sent or not was.is_recent(now)
    some(booking) => status is :open
      or (booking.status is not :open and is_same(was, booking))
      or (status is :frozen and is_moved_whole(was, booking, now))
  }
}

// The limits no longer apply to a sent booking, so it can't gain anyone as it's marked sent.
fn Change.sends_as_booked(self) -> Bool {
  @all_bookings((_, was, new) => {
    booking = new else return true
    booking.status is not :sent or (was is some(old_row) and is_same(old_row, booking))
  })
}

fn Change.covers_lists(self) -> Bool {
  @all_bookings((client, _, new) => {
    booking = new else return true
    list = @after.lists.get((client, booking.mailing.list_id)) else return false
    list.read(private_rows.read_as(client))?.audience.size() == booking.outcome.size()
  })
}

// Whole calendars

// A plan is saved if its client's revision is still the same, so that has to mean that what it was
// worked out from is too.
fn Change.raises_revision(self) -> Bool {
  @all_bookings((client, _, _) => @revises(client))
    and @after.lists.all_changes(
      @before.lists,
      ((client, _), was, _) => was is none or @revises(client),
    )
    and @all_clients((client, _, _) => @revises(client))
}

fn Change.revises(self, client: Str) -> Bool { @after.revision(client) > @before.revision(client) }

// It's -1 for a client that doesn't exist.
fn State.revision(self, client: Str) -> Int {
  @clients.get(client)?.read(private_rows.read_as(client))?.revision else -1
}

// By the rule above, each change to a calendar changes its client's row. So this rule and the next
// need look only at those clients.
fn Change.keeps_limits(self) -> Bool {
  @all_clients((client, _, _) => @after.passes_spot_check(client))
}

// It's also false if a booking doesn't match its list, since nobody can tell who gets that.
fn State.passes_spot_check(self, client: Str) -> Bool {
  reader = private_rows.read_as(client)
  Client { limits, revision, .. } = @clients.get(client)?.read(reader) else return true
  var all = List<Booked>()
  for row in @bookings.all().under(client).values() {
    booking = row.read(reader) else return false
    list = @lists.get((client, booking.mailing.list_id))?.read(reader) else return false
    if booking.outcome.size() != list.audience.size() { return false }
    all.push(Booked { booking, audience: list.audience })
  }

  spot_check.passes(all, limits, seed: revision)
}

fn Change.keeps_hours(self) -> Bool {
  @all_clients((client, _, _) => @after.is_inside_hours(client))
}

fn State.is_inside_hours(self, client: Str) -> Bool {
  reader = private_rows.read_as(client)
  Client { hours, .. } = @clients.get(client)?.read(reader) else return true
  @bookings.all().under(client).values().all(row => {
    row.read(reader) is some(it) and (it.status is :sent or hours.has(it.mailing.send_at))
  })
}
