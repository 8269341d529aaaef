// Why sharing out the recipients keeps a calendar's promises.
part of calendar

// It has each booking that can count against an unsent one, once, and after any that outranks it.
spec fn Calendar.is_ranking(self, ranking: [Text]) -> Bool {
  ranking.all_distinct(id => id)
    and (every id in ranking { @bookings.has(id) })
    and (every id, booking in @bookings { ranking.has(id) or @is_long_gone(booking) })
    and every j in 0..ranking.size {
      every i in 0..j { not @is_ahead(ranking[j], ranking[i]) }
    }
}

// This booking has the right recipients, given the mail from those that had their turn earlier.
spec fn Calendar.is_decided(self, earlier: [Text], id: Text) -> Bool {
  opaque
  booking = @bookings.get(id) else return false
  audience = @lists.get(booking.mailing.list_id) else return false
  at = booking.mailing.send_at
  match booking.status {
    :sent => true
    :frozen => every position, person in audience.ids {
      if is_included(booking.outcome, position) { has_room(@mail(earlier, person), @limits, at) }
    }
    :open => booking.outcome.size() == audience.ids.size
      and every position, person in audience.ids {
        is_right_verdict(booking.outcome.verdict(position), @mail(earlier, person), @limits, at)
      }
  }
}

spec fn Calendar.are_decided(self, ranking: [Text]) -> Bool {
  every i in 0..ranking.size { @is_decided(ranking[..i], ranking[i]) }
}

// The inboxes have the mail from those bookings.
spec fn Calendar.has_filled(self, all: [Inbox], people: People, among: [Text]) -> Bool {
  all.size <= people.ids.size
    and every n in 0..all.size { is_permutation(all[n].times, @mail(among, people.ids[n])) }
}

// All that differs from `before` is who gets that booking.
spec fn Calendar.differs_at(self, before: Calendar, id: Text) -> Bool {
  @is_reshared(before) and every other: Text {
    other == id or identical(@bookings.get(other), before.bookings.get(other))
  }
}

proof fn Calendar.has_each_id_once(self) {
  claim @ids().all_distinct(id => id)
  claim every id: Text { @ids().has(id) == @bookings.has(id) }
}

proof fn Calendar.mail_with_one_more(self, among: [Text], id: Text, person: Text) {
  claim @mail(among + [id], person)
    == if @reaches(id, person) {
      @mail(among, person) + [@time_of(id)]
    } else {
      @mail(among, person)
    }
}

proof fn Calendar.mail_is_from_bookings(self, among: [Text], person: Text) {
  claim every id in among {
    if @reaches(id, person) { @mail(among, person).has(@time_of(id)) }
  }

  claim every time in @mail(among, person) {
    any id in among { @reaches(id, person) and @time_of(id) == time }
  }
}

proof fn Calendar.mail_is_counted(self, among: [Text], person: Text, start: Moment) {
  claim count_in_week(@mail(among, person), start)
    == among.count(id => @reaches(id, person) and is_in_week(@time_of(id), start))
}

proof fn same_mail(a: Calendar, b: Calendar, among: [Text], person: Text) {
  require every id in among {
    a.reaches(id, person) == b.reaches(id, person) and a.time_of(id) == b.time_of(id)
  }

  claim a.mail(among, person) == b.mail(among, person)
}

proof fn count_of_part(part: [Text], whole: [Text], f: fn(Text) -> Bool, g: fn(Text) -> Bool) {
  require part.all_distinct(id => id)
  require every id in part {
    if f(id) { whole.has(id) and g(id) }
  }

  claim part.count(f) <= whole.count(g)

  pigeonhole(part.filter(f), id => id, whole.filter(g))
}

// If each of some bookings that's near a time is among some others, so is its mail.
proof fn less_mail(a: Calendar, few: [Text], b: Calendar, many: [Text], person: Text, at: Moment) {
  require few.all_distinct(id => id)
  require every id in few {
    if a.reaches(id, person) and is_near(a.time_of(id), at, a.limits) {
      many.has(id) and b.reaches(id, person) and b.time_of(id) == a.time_of(id)
    }
  }

  claim is_less_busy(a.mail(few, person), b.mail(many, person), a.limits, at)

  a.mail_is_from_bookings(few, person)
  b.mail_is_from_bookings(many, person)
  prove every start: Moment {
    if is_in_week(at, start) {
      count_in_week(a.mail(few, person), start) <= count_in_week(b.mail(many, person), start)
    }
  } by {
    a.mail_is_counted(few, person, start)
    count_of_part(
      few,
      many,
      id => a.reaches(id, person) and is_in_week(a.time_of(id), start),
      id => b.reaches(id, person) and is_in_week(b.time_of(id), start),
    )
  }
}

// Adding a booking's mail by people's numbers adds it for the people that it reaches.
proof fn Calendar.fills_one_more(
  self,
  all: [Inbox],
  before: [Inbox],
  people: People,
  earlier: [Text],
  id: Text,
  booking: Booking,
) {
  require identical(@bookings.get(id), some(booking)), people.knows(booking.mailing.list_id, @lists)
  require @has_filled(before, people, earlier)
  require have_gained(
    all,
    before,
    people.on(booking.mailing.list_id),
    booking.outcome,
    booking.mailing.send_at,
  )

  claim @has_filled(all, people, earlier + [id])

  prove every n in 0..all.size {
    is_permutation(all[n].times, @mail(earlier + [id], people.ids[n]))
  } by {
    @mail_with_one_more(earlier, id, people.ids[n])
  }
}

// A booking's turn changes nothing about the turns before it.
proof fn Calendar.keeps_earlier_turns(self, before: Calendar, earlier: [Text], id: Text) {
  require @differs_at(before, id), not earlier.has(id), before.are_decided(earlier)
  claim @are_decided(earlier)
  claim every person: Text { @mail(earlier, person) == before.mail(earlier, person) }

  prove every i in 0..earlier.size { @is_decided(earlier[..i], earlier[i]) } by {
    prove every person: Text {
      @mail(earlier[..i], person) == before.mail(earlier[..i], person)
    } by {
      same_mail(self, before, earlier[..i], person)
    }
  }

  prove every person: Text { @mail(earlier, person) == before.mail(earlier, person) } by {
    same_mail(self, before, earlier, person)
  }
}

proof fn Calendar.had_room(self, ranking: [Text], i: Int, person: Text) {
  require @are_decided(ranking), 0 <= i < ranking.size
  require @is_unsent(ranking[i]), @reaches(ranking[i], person)
  claim has_room(@mail(ranking[..i], person), @limits, @time_of(ranking[i]))
}

// The last of a week's mailings to have its turn is unsent if any is, and so it had room.
proof fn Calendar.week_is_within_limit(
  self,
  ranking: [Text],
  done: Int,
  person: Text,
  start: Moment,
) {
  require @is_ranking(ranking), @are_decided(ranking), 0 <= done <= ranking.size
  require any i in 0..done {
    @is_unsent(ranking[i])
      and @reaches(ranking[i], person)
      and is_in_week(@time_of(ranking[i]), start)
  }

  claim count_in_week(@mail(ranking[..done], person), start) <= @limits.weekly_limit
  decreases done

  id = ranking[done - 1]
  @mail_with_one_more(ranking[..done - 1], id, person)
  prove ranking[..done] == ranking[..done - 1] + [id]
  if @reaches(id, person) and is_in_week(@time_of(id), start) {
    @had_room(ranking, done - 1, person)
  } else {
    @week_is_within_limit(ranking, done - 1, person, start)
  }
}

proof fn Calendar.turn_keeps_limits(self, ranking: [Text], i: Int, person: Text) {
  require @is_ranking(ranking), @are_decided(ranking), 0 <= i < ranking.size
  require @is_unsent(ranking[i]), @reaches(ranking[i], person)
  claim @is_within_limits(ranking[i], person)

  at = @time_of(ranking[i])
  prove at > @now
  prove every j in 0..ranking.size {
    if j != i and @reaches(ranking[j], person) {
      not are_too_close(@time_of(ranking[j]), at, @limits)
    }
  } by {
    @had_room(ranking, max(i, j), person)
    @mail_is_from_bookings(ranking[..max(i, j)], person)
    prove ranking[..max(i, j)].has(ranking[min(i, j)])
  }

  @has_each_id_once()
  less_mail(self, @ids(), self, ranking, person, at)
  prove every start: Moment {
    if is_in_week(at, start) {
      count_in_week(@mail(ranking, person), start) <= @limits.weekly_limit
    }
  } by {
    @week_is_within_limit(ranking, ranking.size, person, start)
  }
}

proof fn Calendar.turns_keep_limits(self, ranking: [Text]) {
  require @is_ranking(ranking), @are_decided(ranking)
  claim @keeps_limits()

  prove every i in 0..ranking.size {
    every person: Text {
      if @is_unsent(ranking[i]) and @reaches(ranking[i], person) {
        @is_within_limits(ranking[i], person)
      }
    }
  } by {
    @turn_keeps_limits(ranking, i, person)
  }
}

proof fn Calendar.knows_rivals(self, id: Text) {
  claim @rivals(id).all_distinct(other => other)
  claim every other: Text {
    @rivals(id).has(other) == (@bookings.has(other) and other != id and not @is_ahead(id, other))
  }

  @has_each_id_once()
}

// Those that had their turn earlier are among its rivals, and include all that outrank it.
proof fn Calendar.turn_is_fair(self, ranking: [Text], i: Int, booking: Booking) {
  require @is_ranking(ranking), 0 <= i < ranking.size, @is_decided(ranking[..i], ranking[i])
  require identical(@bookings.get(ranking[i]), some(booking)), booking.status is :open
  claim @has_true_reasons(ranking[i], booking)
  claim @has_gap_first(ranking[i], booking)

  (id, earlier, at) = (ranking[i], ranking[..i], booking.mailing.send_at)
  @knows_rivals(id)
  prove every person: Text {
    is_less_busy(@mail(earlier, person), @mail(@rivals(id), person), @limits, at)
  } by {
    less_mail(self, earlier, self, @rivals(id), person, at)
  }

  prove every other: Text {
    if @is_ahead(other, id) and is_near(@time_of(other), at, @limits) { earlier.has(other) }
  }

  prove every person: Text {
    every other in earlier {
      if @reaches(other, person) { @mail(earlier, person).has(@time_of(other)) }
    }
  } by {
    @mail_is_from_bookings(earlier, person)
  }
}

proof fn Calendar.turns_are_fair(self, ranking: [Text]) {
  require @is_ranking(ranking), @are_decided(ranking)
  claim @is_fair() and @blames_gap_first()

  prove every i in 0..ranking.size {
    if @bookings.get(ranking[i]) is some(booking) and booking.status is :open {
      @has_true_reasons(ranking[i], booking) and @has_gap_first(ranking[i], booking)
    }
  } by {
    if @bookings.get(ranking[i]) is some(it) { @turn_is_fair(ranking, i, it) }
  }
}
