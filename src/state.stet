// The stored data, and the rules that it follows. Rows are kept in memory, and each change is
// synced to a log on disk before its response is sent.
part state_rules

import server/private_rows { Private }
import server/saved_state { Tx }
import server/store
import ./audience { Audience }
import ./calendar { Booking }
import ./hours { Hours }
import ./inbox { Limits }
import ./spot_check { Booked }

// The role of the agency's admin in server/members. Everyone else has 0.
pub const admin_role = 1

pub type Name = Text
  where not it.is_blank() and it.char_count() <= 200, "must have 1 to 200 characters"

// `revision` goes up with each change that could spoil a plan for its calendar (changes.stet).
pub data Client {
  name: Name,
  limits: Limits = Limits { min_gap_minutes: 24 * 60, weekly_limit: 3 },
  hours: Hours = hours.always,
  revision: Int = 0,
}

pub fn Client.revised(self) -> Client { Client { ..self, revision: @revision + 1 } }

// What a member is to one client. A planner works for the team with that name.
pub type Seat = manager | planner(Name)

pub data SeatIndexes { member: store.Index<Text> }

pub SeatIndexes is store.Indexes<(Text, Text), Seat> {
  fn add_keys(edit self, key: (Text, Text), _seat: Seat) { @member.add(key.1) }
}

// `team` is the team that uploaded it, or none if a manager did.
pub data MailingList { name: Name, team: Text?, audience: Frozen<Audience> }

// A key of two parts begins with a client's id. That's also the owner of each private row, which
// only access.stet can look inside.
pub type State {
  pub clients: store.Table<Text, Private<Client>> = store.Table(),
  pub seats: store.Table<(Text, Text), Seat, store.InMemory, SeatIndexes> = store.Table(),
  pub lists: store.Table<(Text, Text), Private<MailingList>> = store.Table(),
  pub bookings: store.Table<(Text, Text), Private<Booking>> = store.Table(),
}

pub State is store.Tables

pub const database = saved_state.Database<State>.new()

// The admin is a manager of every client.
pub fn State.seat_of(self, member: Str, role: Int, client: Str) -> Seat? {
  if role >= admin_role { :manager } else { @seats.get((client, member)) }
}

pub State is saved_state.Stored {
  keeps_members = true

  // This runs after every change, whichever route made it. If a rule is broken, nothing is saved.
  // state_rules.stet has each one's condition.
  fn rules(before: State, after: State, edit tx: Tx) {
    // A new table won't compile until it's listed here.
    State { clients: _, seats: _, lists: _, bookings: _ } = after
    change = Change { before, after, member: tx.user_id, role: tx.role, now: tx.now }

    tx.guard_rule("only the admin adds a client", change.adds_clients_as_admin())
    tx.guard_rule(
      "only a client's manager sets its limits",
      change.sets_as_manager(it => it.limits),
    )
    tx.guard_rule("only a client's manager sets its hours", change.sets_as_manager(it => it.hours))
    tx.guard_rule("only a client's manager changes its seats", change.changes_seats_as_manager())

    tx.guard_rule("only a client's people change its lists", change.edits_own_lists())
    tx.guard_rule("a list never changes", change.keeps_lists_fixed())
    tx.guard_rule("a list is kept while a booking uses it", change.keeps_used_lists())

    tx.guard_rule("only a client's people change its bookings", change.edits_own_bookings())
    tx.guard_rule("only a booking's team or a manager moves it", change.moves_as_team())
    tx.guard_rule(
      "a frozen list never changes, and a sent one is kept while it counts",
      change.keeps_final_lists(),
    )
    tx.guard_rule("a booking is sent to the recipients that it had", change.sends_as_booked())
    tx.guard_rule("a booking has a verdict for each person on its list", change.covers_lists())

    tx.guard_rule("a change to a calendar raises its client's revision", change.raises_revision())
    tx.guard_rule("nobody in a sample of recipients is over the limits", change.keeps_limits())
    tx.guard_rule("no unsent booking is outside its client's hours", change.keeps_hours())
  }
}
