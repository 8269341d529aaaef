// One client's bookings, and who gets each. Nothing here uses the store or the clock.
part best_times
part clear_time
part forecast
part list_mail
part promises
part proofs/allocation
part proofs/carrying
part proofs/clear_booking
part proofs/forecasting
part proofs/move_offer

import ./audience { Audience, Identifier }
import ./crowding
import ./hours { Hours, is_inside }
import ./inbox {
  Inbox, Limits, Reason, Span, are_too_close, count_in_week, has_room, is_in_span, is_in_week,
  is_less_busy, is_near, is_right_verdict, is_true_reason,
}
import ./inboxes { have_gained, is_included }
import ./outcome { Outcome }
import ./people { People }
import ./slots { Slot, Window, is_shortlist, rules_out }

// Each client's quotas. The last two bound the work of sharing out the recipients.
const max_bookings = 10_000
const max_unsent_bookings = 1_000
const max_recent_recipients = 20_000_000

pub type Priority = Int where 1 <= it <= 5  // 5 is the highest.

// Only an open booking's recipients can change. A booking counts as sent from its sending time on.
// The cases are in the order in which they get their recipients.
pub type Status = sent | frozen | open

// What a team asks for.
pub data Mailing { list_id: Text, send_at: Moment, priority: Priority }

// `team` is none if a manager booked it. `number` is higher if it was booked or moved later.
pub data Booking {
  name: Text,
  team: Text?,
  mailing: Mailing,
  number: Int,
  status: Status,
  outcome: Frozen<Outcome>,
}

pub fn Booking.status_at(self, now: Moment) -> Status {
  if @mailing.send_at <= now { :sent } else { @status }
}

// Whether any limits could make it count against a mailing that's still to be sent.
pub fn Booking.is_recent(self, now: Moment) -> Bool { now - @mailing.send_at < inbox.longest_reach }

// The calendar is shown in this order.
pub fn Booking.place(self) -> (Moment, Int) { (@mailing.send_at, @number) }

// Of two bookings that contest a recipient, the one with the lower rank keeps them.
fn Booking.rank(self) -> (Int, Int, Int) { (Int(@status), -@mailing.priority, @number) }

// Why a calendar can't do what was asked. refusals.stet has the reply to each.
pub type Refusal =
  | no_such_list
  | in_the_past
  | over_quota
  | still_counts
  | sent
  // The time that was asked for is outside the sending hours.
  | outside_hours(clear_time: Moment)
  // At the time that was asked for, a frozen booking would lose someone whom it includes.
  | move_breaks_freeze(clear_time: Moment)
  // This booking is frozen and unsent, and its recipients don't fit the new limits.
  | limits_break_freeze(booking: Text)
  // These bookings are unsent, and outside the new hours. They're in the calendar's order.
  | hours_leave_out(bookings: List<Text>)

// A move would leave someone out. Unlike a Refusal, the caller can accept that, and `trial` is the
// calendar that it would make.
pub data Reduced { trial: Calendar }

pub type Calendar {
  pub readonly now: Moment,
  pub readonly limits: Limits,
  pub readonly hours: Hours,
  pub readonly lists: Map<Text, Frozen<Audience>>,
  pub readonly bookings: Map<Text, Booking>,
}
  claim every _, booking in @bookings { booking.status is :sent or booking.mailing.send_at > @now }

pub fn Calendar.new(
  now: Moment,
  limits: Limits,
  hours: Hours,
  take lists: Map<Text, Frozen<Audience>>,
  take bookings: Map<Text, Booking>,
) -> Calendar {
  claim identical(result.lists, old lists)

  // The limits only bind unsent bookings, so none may be marked as sent before its time.
  claim every id, was in old bookings {
    result.bookings.get(id)?.status == if was.mailing.send_at <= now { :sent } else { was.status }
  }

  // A sound calendar is still sound at any other time.
  claim every saved: Calendar {
    if saved.is_made_of(limits, hours, old lists, old bookings) and saved.is_sound() {
      result.is_sound()
    }
  }

  for _, edit booking in bookings { booking.status = booking.status_at(now) }
  calendar = Calendar { now, limits, hours, lists, bookings }
  prove every saved: Calendar {
    if saved.is_made_of(limits, hours, old lists, old bookings) and saved.is_sound() {
      calendar.is_sound()
    }
  } by {
    calendar.stays_sound(saved)
  }

  calendar
}

pub fn Calendar.booking(self, id: Str) -> read Booking {
  @bookings.get(id) else panic("there's no such booking")
}

pub fn Calendar.book(edit self, id: Str, name: Str, team: Text?, mailing: Mailing) {
  require not @bookings.has(id)
  claim if succeeds { @is_shared_out() } else { identical(self, old self) }
  claim if succeeds {
    @has_added(old self, id) and @bookings.get(id)?.mailing == mailing
  }

  // At equal priority, it comes after every booking that was made earlier.
  claim if succeeds and @bookings.get(id) is some(new) {
    every _, earlier in (old self).bookings { earlier.number < new.number }
  }

  claim if (old self).is_sound() { @is_sound() }
  claim if succeeds and (old self).is_sound() { @is_next(old self, id, mailing) }
  claim if succeeds
      and (old self).is_sound()
      and (old self).is_clear(mailing.list_id, mailing.send_at) {
    @costs_nothing(old self, id)
  } by {
    @clear_booking_costs_nothing(old self, id)
  }

  // Whatever its priority, it affects as many people as had no room for it, all on its list.
  claim if succeeds and (old self).is_sound() {
    @count_affected(old self, id, mailing.list_id)
        == (old self).count_crowded(mailing.list_id, mailing.send_at)
      and every person: Text { @is_listed(id, person) or not @affects(old self, id, person) }
  } by {
    @affects_the_crowded(old self, id, mailing.list_id)
  }

  size = (@lists.get(mailing.list_id) else fail Refusal.no_such_list).size()
  if mailing.send_at <= @now { fail Refusal.in_the_past }
  if not @hours.has(mailing.send_at) {
    fail Refusal.outside_hours(@clear_time(mailing.list_id, mailing.send_at))
  }

  if not @fits_quotas(size) { fail Refusal.over_quota }

  @put_last(id, name, team, mailing)
  prove if (old self).is_sound() { @has_no_ties() }
}

// Makes this the newest open booking, in place of any that has its id.
fn Calendar.put_last(edit self, id: Str, name: Str, team: Text?, mailing: Mailing) {
  require mailing.send_at > @now
  claim @is_shared_out() and @has_setting_of(old self) and @keeps_bookings(old self, except: id)
  claim @bookings.get(id) is some(new)
    and new.name == name
    and new.team == team
    and new.mailing == mailing
    and new.status is :open
    and every _, earlier in (old self).bookings { earlier.number < new.number }

  number = (@bookings.map((_, it) => it.number).max() else 0) + 1
  outcome = Frozen.of(Outcome.of([]))  // until it's allocated
  @bookings[id] = Booking { name, team, mailing, number, status: :open, outcome }
  @reallocate()
}

// Whether the client's quotas allow one more booking, of a list of this size.
fn Calendar.fits_quotas(self, size: Size) -> Bool {
  recent = @bookings.map((_, it) => if it.is_recent(@now) { it.outcome.size() } else { 0 }).sum()
  @bookings.size < max_bookings
    and @bookings.count((_, it) => it.status is not :sent) < max_unsent_bookings
    and recent + size <= max_recent_recipients
}

// Nobody's recipients change: the booking keeps only those who had room for it beside all the
// others.
pub fn Calendar.freeze(edit self, id: Str) {
  claim @follows(old self)

  // That booking is no longer open, and no other one is touched.
  claim @bookings.get(id) is some(frozen) and frozen.status is not :open
  claim every other: Text {
    other == id or @bookings.get(other) == (old self).bookings.get(other)
  }

  claim if (old self).is_sound() { @is_sound() } by { @stays_sound(old self) }

  edit booking = @bookings.get(id) else panic("there's no such booking")
  if booking.status is :open { booking.status = :frozen }
}

// Cancels a booking that hasn't been sent, or forgets one that can no longer count.
pub fn Calendar.remove(edit self, id: Str) {
  claim if (old self).is_sound() { @is_sound() }
  claim if succeeds {
    not @bookings.has(id)
      and @limits == old @limits
      and @hours == old @hours
      and @keeps_bookings(old self, except: id)
  } else {
    identical(self, old self)
  }

  // A sent booking stays for just as long as the longest gap that a manager could still set.
  claim (old self).bookings.get(id) is some(was)
    and fails == (was.status is :sent and old @now - was.mailing.send_at < 24h * 31)

  is_sent = @booking(id).status is :sent
  if is_sent and @booking(id).is_recent(@now) { fail Refusal.still_counts }
  @bookings.swap_remove(id)
  if not is_sent { @reallocate() }
  prove if is_sent and (old self).is_sound() { @is_sound() } by { @stays_sound(old self) }
}

// The calendar as it would be if that unsent booking were canceled.
pub fn Calendar.without(self, id: Str) -> Calendar {
  claim if @is_sound() { result.has_canceled(self, id) }

  var rest = copy self
  rest.remove(id) catch _ { panic("an unsent booking can be canceled") }
  rest
}

// It's as if the booking were canceled and booked again, but it needs no room in the quotas. A
// frozen list never changes, so it goes only where booking again would keep everyone that it
// includes.
pub fn Calendar.move(edit self, id: Str, send_at: Moment, accept_reduced: Bool) {
  spec is_same_time = send_at == (old self).time_of(id)
  claim if (old self).is_sound() { @is_sound() }
  claim if succeeds { @has_moved(old self, id, send_at) }
  claim if fails or is_same_time { identical(self, old self) }
  claim if succeeds and not is_same_time {
    @is_shared_out() and @is_last(id) and (accept_reduced or @leaves_nobody_out(id))
  }

  // A sent booking never moves. An open one can go to any future time inside the hours.
  claim if (old self).is_unsent(id) and is_same_time { succeeds }
  claim if not (old self).is_unsent(id) { fails }
  claim if (old self).is_open(id) and send_at > @now and is_inside(@hours, send_at) {
    succeeds or not accept_reduced
  }

  // An open booking's move is what `book` claims to make of the calendar once it's canceled.
  claim if succeeds and not is_same_time and (old self).is_sound() and (old self).is_open(id) {
    every canceled: Calendar {
      if canceled.has_canceled(old self, id) and @bookings.get(id) is some(moved) {
        @is_next(canceled, id, moved.mailing)
      }
    }
  }

  was = copy @booking(id)
  if was.status is :sent { fail Refusal.sent }
  if send_at == was.mailing.send_at { return }
  if send_at <= @now { fail Refusal.in_the_past }
  if not @hours.has(send_at) {
    fail Refusal.outside_hours(@without(id).clear_time(was.mailing.list_id, send_at))
  }

  var trial = copy self
  trial.put_last(id, was.name, was.team, Mailing { ..was.mailing, send_at })
  if was.status is :frozen {
    if was.outcome.count_lost(trial.booking(id).outcome) > 0 {
      fail Refusal.move_breaks_freeze(@without(id).clear_time(was.mailing.list_id, send_at))
    }

    trial.bookings[id] = Booking { ..trial.booking(id), status: :frozen, outcome: was.outcome }
    trial.reallocate()
  }

  if trial.booking(id).outcome.omitted() > 0 and not accept_reduced { fail Reduced { trial } }
  self = trial
}

// It's refused if only changing a frozen list could meet the new limits.
pub fn Calendar.set_limits(edit self, limits: Limits) {
  claim if succeeds { @limits == limits and @is_shared_out() } else { identical(self, old self) }
  claim @hours == old @hours and @keeps_bookings(old self, except: none)
  claim if (old self).is_sound() { @is_sound() }

  var draft = Calendar { ..self, limits }
  draft.allocate()
  self = draft
}

// It's refused if an unsent booking would be outside them.
pub fn Calendar.set_hours(edit self, hours: Hours) {
  claim fails == any _, booking in old @bookings { is_left_outside(booking, hours) }

  // Nobody's mail changes.
  claim if succeeds {
    @hours == hours and identical(self, Calendar { ..old self, hours: @hours })
  } else {
    identical(self, old self)
  }

  claim if (old self).is_sound() { @is_sound() }

  outside = @bookings.filter_map((id, it) => {
    if it.status is :sent or hours.has(it.mailing.send_at) { none } else { copy id }
  })

  if not outside.is_empty() {
    fail Refusal.hours_leave_out(outside.sorted_by(id => @booking(id).place()))
  }

  @hours = hours
}

// The ids of the bookings that are still to be sent, or count against one that is, by rank.
pub fn Calendar.ranking(self) -> List<Text> {
  claim @is_ranking(result)

  var ids = List<Text>()
  for id, booking in @bookings {
    invariant ids.all_distinct(it => it)
    invariant every it in ids { @bookings.has(it) and not _rest.has(it) }
    invariant every key, it in @bookings { _rest.has(key) or ids.has(key) or @is_long_gone(it) }

    if @now - booking.mailing.send_at < @limits.reach() { ids.push(id) }
  }

  ids.sorted_by(id => @booking(id).rank())
}

fn Calendar.reallocate(edit self) {
  @allocate() catch _ { panic("a frozen list fits until the limits change") }
}

// Works out every open booking's recipients from scratch, so that none depends on how the calendar
// came to be as it is. Each booking in turn takes everyone who still has room for it.
fn Calendar.allocate(edit self) {
  claim @is_reshared(old self)
  claim if succeeds { @is_shared_out() }

  ranking = @ranking()
  people = People.of(ranking.map(id => @booking(id).mailing.list_id), @lists)
  var all = List.filled(people.count, Inbox())
  for done, id in ranking {
    invariant @is_reshared(old self) and @are_decided(ranking[..done])
    invariant all.size == people.count and @has_filled(all, people, ranking[..done])

    prove ranking[..done + 1] == ranking[..done] + [id]
    @give_turn(id, people, edit all, proof_only(ranking[..done]))
  }

  proof @turns_keep_limits(ranking)
  proof @turns_are_fair(ranking)
}

// `all` has everyone's inbox, with the mail from the bookings whose turn came `earlier`.
fn Calendar.give_turn(
  edit self,
  id: Text,
  people: People,
  edit all: List<Inbox>,
  earlier: ProofOnly<List<Text>>,
) {
  proved require @bookings.get(id) is some(it) and people.knows(it.mailing.list_id, @lists)
  proved require all.size == people.count and @has_filled(all, people, earlier)
  proved require @are_decided(earlier) and not earlier.has(id)
  claim @is_reshared(old self) and all.size == people.count
  claim if succeeds {
    @has_filled(all, people, earlier + [id]) and @are_decided(earlier + [id])
  }

  edit booking = @bookings.get(id) else panic("there's no such booking")
  (on_list, at) = (people.on(booking.mailing.list_id), booking.mailing.send_at)
  match booking.status {
    :sent => inboxes.record(edit all, on_list, booking.outcome, at)
    :frozen => if not inboxes.admit_all(edit all, on_list, booking.outcome, @limits, at) {
      fail Refusal.limits_break_freeze(id)
    }
    :open => booking.outcome = Frozen.of(inboxes.admit_each(edit all, on_list, @limits, at))
  }

  proof @keeps_earlier_turns(old self, earlier, id)
  proof @fills_one_more(all, old all, people, earlier, id, @booking(id))

  // Each inbox had the same times as its person's earlier mail, so it gave the same verdicts.
  prove every n in 0..all.size {
    has_room((old all)[n].times, @limits, at)
        == has_room(@mail(earlier, people.ids[n]), @limits, at)
      and every verdict: Reason? {
        is_right_verdict(verdict, (old all)[n].times, @limits, at)
          == is_right_verdict(verdict, @mail(earlier, people.ids[n]), @limits, at)
      }
  } by {
    inbox.order_is_ignored((old all)[n].times, @mail(earlier, people.ids[n]), @limits, at)
  }

  prove @is_decided(earlier, id)
}
