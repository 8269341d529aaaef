// Why a forecast says what the booking then does.
part of calendar

// The ranking, cut where a new booking with that priority would go.
spec fn Calendar.is_split(self, ahead: [Text], behind: [Text], priority: Int) -> Bool {
  @is_ranking(ahead + behind)
    and (every id in ahead { not @is_below(id, priority) })
    and every id in behind { @is_below(id, priority) }
}

spec fn Calendar.is_below(self, id: Text, priority: Int) -> Bool {
  @bookings.get(id) is some(it) and it.status is :open and it.mailing.priority < priority
}

spec fn admitted(mail: [Moment], limits: Limits, at: Moment) -> [Moment] {
  if has_room(mail, limits, at) { mail + [at] } else { mail }
}

// The mail of someone who starts with some, once each of those bookings has had its turn.
spec fn Calendar.mail_after(self, start: [Moment], among: [Text], person: Text) -> [Moment] {
  id = among.last() else return start
  earlier = @mail_after(start, among[..among.size - 1], person)
  if @is_listed(id, person) { admitted(earlier, @limits, @time_of(id)) } else { earlier }
}

// They get the booking at that place now, and would have no room when its turn came.
spec fn Calendar.would_lose(
  self,
  start: [Moment],
  behind: [Text],
  place: Int,
  person: Text,
) -> Bool {
  0 <= place < behind.size
    and @reaches(behind[place], person)
    and not has_room(@mail_after(start, behind[..place], person), @limits, @time_of(behind[place]))
}

// Their mail from the bookings ahead, and from the new one if they have room.
spec fn Calendar.mail_with(self, ahead: [Text], at: Moment, person: Text) -> [Moment] {
  admitted(@mail(ahead, person), @limits, at)
}

// It has a turn for each of those bookings that lists this person, in order.
spec fn Calendar.are_turns_of(self, turns: [Turn], among: [Text], person: Text) -> Bool {
  (every turn in turns {
    turn.place < among.size
      and @is_listed(among[turn.place], person)
      and turn.is_included == @reaches(among[turn.place], person)
  })
    and (every j in 0..turns.size {
      every i in 0..j { turns[i].place < turns[j].place }
    })
    and every place, id in among {
      if @is_listed(id, person) {
        any turn in turns { turn.place == place }
      }
    }
}

spec fn Calendar.have_turns(self, turns: [List<Turn>], list_id: Text, among: [Text]) -> Bool {
  audience = @lists.get(list_id) else return false
  turns.size == audience.ids.size
    and every position, person in audience.ids { @are_turns_of(turns[position], among, person) }
}

// The forecast is what comes of giving the new booking its turn, and then those behind it.
spec fn Calendar.is_replayed(
  self,
  forecast: Forecast,
  list_id: Text,
  ahead: [Text],
  behind: [Text],
  at: Moment,
) -> Bool {
  audience = @lists.get(list_id) else return false
  forecast.omitted == audience.ids.count(person => not has_room(@mail(ahead, person), @limits, at))
    and forecast.included == audience.ids.size - forecast.omitted
    and (every loss in forecast.losses {
      any place, id in behind {
        loss.booking == id
          and loss.recipients == @count_losing(audience.ids, ahead, at, behind, place) > 0
      }
    })
    and every place, id in behind {
      @count_losing(audience.ids, ahead, at, behind, place) == 0
        or any loss in forecast.losses { loss.booking == id }
    }
}

spec fn Calendar.count_losing(
  self,
  people: [Identifier],
  ahead: [Text],
  at: Moment,
  behind: [Text],
  place: Int,
) -> Int {
  people.count(person => @would_lose(@mail_with(ahead, at, person), behind, place, person))
}

// The person with the number `n` has one more turn just if they're on that list.
spec fn has_added_turn(
  turns: [Turn],
  before: [Turn],
  n: Int,
  on_list: [u32],
  outcome: Outcome,
  place: u16,
) -> Bool {
  ((any it in on_list { it == n }) or turns == before) and every position, it in on_list {
    if it == n {
      turns == before + [Turn { place, is_included: is_included(outcome, position) }]
    }
  }
}

proof fn Calendar.one_more_turn(
  self,
  turns: [Turn],
  before: [Turn],
  among: [Text],
  place: Int,
  booking: Booking,
  people: People,
  n: Int,
) {
  require 0 <= place < among.size, place < 1 << 16, 0 <= n < people.ids.size
  require identical(@bookings.get(among[place]), some(booking)),
    people.knows(booking.mailing.list_id, @lists)
  require @are_turns_of(before, among[..place], people.ids[n])
  require has_added_turn(
    turns,
    before,
    n,
    people.on(booking.mailing.list_id),
    booking.outcome,
    u16(place),
  )
  claim @are_turns_of(turns, among[..place + 1], people.ids[n])
}

proof fn Calendar.skips_unlisted(
  self,
  start: [Moment],
  among: [Text],
  from: Int,
  to: Int,
  person: Text,
) {
  require 0 <= from <= to <= among.size, every i in from..to { not @is_listed(among[i], person) }
  claim @mail_after(start, among[..to], person) == @mail_after(start, among[..from], person)
  decreases to

  if from < to { @skips_unlisted(start, among, from, to - 1, person) }
}

// In a sound calendar, an open booking reaches just those who have room when its turn comes.
proof fn Calendar.reaches_in_turn(self, ranking: [Text], i: Int, person: Text) {
  require @is_sound(), @is_ranking(ranking), 0 <= i < ranking.size, @is_open(ranking[i])
  claim @reaches(ranking[i], person)
    == (@is_listed(ranking[i], person)
      and has_room(@mail(ranking[..i], person), @limits, @time_of(ranking[i])))

  (id, earlier) = (ranking[i], ranking[..i])
  @knows_rivals(id)
  @reaches_if_room(id, person)
  prove every rival in @rivals(id) {
    if is_near(@time_of(rival), @time_of(id), @limits) { earlier.has(rival) }
  }

  less_mail(self, earlier, self, @rivals(id), person, @time_of(id))
  less_mail(self, @rivals(id), self, earlier, person, @time_of(id))
}

// It's `before` with one more booking, which ranks between those.
spec fn Calendar.is_booked_between(
  self,
  before: Calendar,
  ahead: [Text],
  new: Text,
  behind: [Text],
) -> Bool {
  @is_booked_on(before, new)
    and before.is_ranking(ahead + behind)
    and @is_ranking(ahead + [new] + behind)
    and every id in behind { before.is_open(id) }
}

proof fn Calendar.keeps_those_ahead(
  self,
  before: Calendar,
  ahead: [Text],
  new: Text,
  behind: [Text],
  done: Int,
  person: Text,
) {
  require @is_booked_between(before, ahead, new, behind), 0 <= done <= ahead.size
  claim every id in ahead[..done] { @reaches(id, person) == before.reaches(id, person) }
  claim @mail(ahead[..done], person) == before.mail(ahead[..done], person)
  decreases done

  if done == 0 { return }
  (i, id) = (done - 1, ahead[done - 1])
  @keeps_those_ahead(before, ahead, new, behind, i, person)
  prove (ahead + behind)[i] == id and (ahead + behind)[..i] == ahead[..i]
  prove (ahead + [new] + behind)[i] == id and (ahead + [new] + behind)[..i] == ahead[..i]
  if @is_open(id) {
    before.reaches_in_turn(ahead + behind, i, person)
    @reaches_in_turn(ahead + [new] + behind, i, person)
  }

  prove @reaches(id, person) == before.reaches(id, person) and @time_of(id) == before.time_of(id)
  before.mail_with_one_more(ahead[..i], id, person)
}

proof fn Calendar.admits_the_new(
  self,
  before: Calendar,
  ahead: [Text],
  new: Text,
  behind: [Text],
  person: Text,
) {
  require @is_booked_between(before, ahead, new, behind), @is_listed(new, person)
  claim @reaches(new, person) == has_room(before.mail(ahead, person), @limits, @time_of(new))
  claim @mail(ahead + [new], person) == before.mail_with(ahead, @time_of(new), person)

  @keeps_those_ahead(before, ahead, new, behind, ahead.size, person)
  @reaches_in_turn(ahead + [new] + behind, ahead.size, person)
}

proof fn Calendar.replays_those_behind(
  self,
  before: Calendar,
  ahead: [Text],
  new: Text,
  behind: [Text],
  done: Int,
  person: Text,
) {
  require @is_booked_between(before, ahead, new, behind),
    @is_listed(new, person),
    0 <= done <= behind.size
  claim @mail(ahead + [new] + behind[..done], person)
    == before.mail_after(before.mail_with(ahead, @time_of(new), person), behind[..done], person)
  claim done == 0
    or @has_lost(before, behind[done - 1], person)
      == before.would_lose(before.mail_with(ahead, @time_of(new), person), behind, done - 1, person)
  decreases done

  if done == 0 {
    @admits_the_new(before, ahead, new, behind, person)
    return
  }

  (i, id, ranking) = (done - 1, behind[done - 1], ahead + [new] + behind)
  earlier = ahead + [new] + behind[..i]
  @replays_those_behind(before, ahead, new, behind, i, person)
  prove ranking[ahead.size + done] == id and ranking[..ahead.size + done] == earlier
  prove @is_open(id)
    and @time_of(id) == before.time_of(id)
    and @is_listed(id, person) == before.is_listed(id, person)
  @reaches_in_turn(ranking, ahead.size + done, person)
  @mail_with_one_more(earlier, id, person)
}

proof fn Calendar.ranks_between(
  self,
  before: Calendar,
  ahead: [Text],
  new: Text,
  behind: [Text],
  mailing: Mailing,
) {
  require @is_next(before, new, mailing), before.is_split(ahead, behind, mailing.priority)
  claim @is_booked_between(before, ahead, new, behind)

  (was, ranking) = (ahead + behind, ahead + [new] + behind)
  prove every i in 0..ranking.size {
    ranking[i] == if i < ahead.size { was[i] } else if i == ahead.size { new } else { was[i - 1] }
  }

  prove every id in ahead { not @is_ahead(new, id) }
  prove every id in behind { not @is_ahead(id, new) }
  prove every j in 0..was.size {
    every i in 0..j { not @is_ahead(was[j], was[i]) }
  }
}

proof fn Calendar.bears_out_replay(
  self,
  before: Calendar,
  new: Text,
  mailing: Mailing,
  forecast: Forecast,
  ahead: [Text],
  behind: [Text],
) {
  require @is_next(before, new, mailing), before.is_split(ahead, behind, mailing.priority)
  require before.is_replayed(forecast, mailing.list_id, ahead, behind, mailing.send_at)
  claim @bears_out(forecast, before, new, mailing.list_id)

  @ranks_between(before, ahead, new, behind, mailing)
  audience = @lists.get(mailing.list_id) else return
  at = mailing.send_at
  prove every person in audience.ids { @is_listed(new, person) }
  prove every person in audience.ids {
    @reaches(new, person) == has_room(before.mail(ahead, person), before.limits, at)
  } by {
    @admits_the_new(before, ahead, new, behind, person)
  }

  prove every place, id in behind {
    @count_lost(before, id, audience.ids)
      == before.count_losing(audience.ids, ahead, at, behind, place)
  } by {
    prove every person in audience.ids {
      @has_lost(before, id, person)
        == before.would_lose(before.mail_with(ahead, at, person), behind, place, person)
    } by {
      @replays_those_behind(before, ahead, new, behind, place + 1, person)
    }
  }

  prove every id: Text { behind.has(id) or @count_lost(before, id, audience.ids) == 0 } by {
    prove every person: Text { behind.has(id) or not @has_lost(before, id, person) } by {
      @keeps_those_ahead(before, ahead, new, behind, ahead.size, person)
    }
  }
}

proof fn Calendar.replay_foretells(
  self,
  forecast: Forecast,
  mailing: Mailing,
  ahead: [Text],
  behind: [Text],
) {
  require @is_split(ahead, behind, mailing.priority)
  require @is_replayed(forecast, mailing.list_id, ahead, behind, mailing.send_at)
  claim @foretells(forecast, mailing)

  prove every after: Calendar {
    every new: Text {
      if after.is_next(self, new, mailing) { after.bears_out(forecast, self, new, mailing.list_id) }
    }
  } by {
    after.bears_out_replay(self, new, mailing, forecast, ahead, behind)
  }
}
