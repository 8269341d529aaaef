// Runs generated steps on the server's routes and on the model. The power fails at each wait and at
// the end, so what's compared has been through the disk.
import json { Json }
import time
import server/scenarios { Reply, move_clock, power_loss, start }
import ./inbox { Reason }
import ./model { Answer, Entry, Model, Offered, Span, Step, Suggested, WeeklyLimit }
import ./scenes {
  Office, expect_error, fetch, log_in, move, open_office, scene_time, search, with_server,
}

data Omitted is Json { id: Text, reason: Text, other_mailing_at: Moment?, full_week_from: Moment? }
data Recipients is Json { included: List<Text>, omitted: List<Omitted> }
data Loss is Json { booking: Text, recipients: Int }

data Offer is Json {
  is_clear: Bool,
  clear_time: Moment,
  takes_from: List<Loss>,
  recipients: Recipients,
}

data Suggestion is Json {
  send_at: Moment,
  affected: Int,
  included: Int,
  omitted: Int,
  takes_from: List<Loss>,
}

data Suggestions is Json { suggestions: List<Suggestion> }

fn Omitted.as_reason(self) -> Reason {
  match (@reason[..], @other_mailing_at, @full_week_from) {
    ("minimum_gap", some(other), none) => :too_close(other)
    ("weekly_limit", none, some(from)) => :full_week(from)
    else => panic("the reason is malformed")
  }
}

fn expect_recipients(plain: Model, entry: Entry, found: Recipients) {
  omitted = found.omitted.map(it => (it.id, it.as_reason()))
  plain.expect_recipients(entry, found.included.join(""), omitted)
}

fn answer_of(reply: Reply) -> Answer {
  if reply.status() == 200 { return :moved }
  match (reply.status(), reply.text_at("error")[..]) {
    (409, "sent") => :sent
    (400, "in_the_past") => :in_the_past
    (409, "frozen_conflict") => :frozen(json.decode<Moment>(reply.json_at("clear_time")))
    (409, "outside_hours") => :outside_hours(json.decode<Moment>(reply.json_at("clear_time")))
    (409, "would_be_reduced") => {
      losses = json.decode<List<Loss>>(reply.json_at("offer.takes_from"))
      :reduced(Offered {
        clear_time: json.decode<Moment>(reply.json_at("offer.clear_time")),
        included: reply.int_at("offer.included"),
        omitted: reply.int_at("offer.omitted"),
        losses: losses.map(it => (it.booking, it.recipients)).sorted(),
      })
    }
    else => panic("a move has no other refusal")
  }
}

// `lists` has the id of each list that has been uploaded, by its name.
data Trial { office: Office, plain: Model, logged_in_at: Moment, lists: Map<Text, Text> = Map() }

fn Trial.path_of(self, entry: Entry) -> Text { "{@office.path}/bookings/{entry.id}" }

// The id of that entry's list, which is uploaded the first time.
fn Trial.list_of(edit self, entry: Entry) -> Text {
  if not @lists.has(entry.list) {
    @lists[entry.list] = @office.upload(entry.list.char_list().map(it => "{it}").join(" "))
  }

  @lists.get(entry.list) else panic("it was just uploaded")
}

fn Trial.offer(edit self, entry: Entry, send_at: Str) -> Reply {
  list = @list_of(entry)
  @office.offer(list, send_at, entry.priority)
}

fn Trial.try_booking(edit self, entry: Entry, accept_reduced: Bool) -> Reply {
  list = @list_of(entry)
  @office.book_as(@office.red, list, "{entry.at}", entry.priority, accept_reduced)
}

fn Trial.book(edit self, wanted: Entry) {
  if wanted.at <= @plain.now {
    expect @try_booking(wanted, true).text_at("error") == "in_the_past"
    return
  }

  if not @plain.is_inside(wanted.at) {
    for refusal in [@offer(wanted, "{wanted.at}"), @try_booking(wanted, true)] {
      expect_error(refusal, 409, "outside_hours")
      expect time.parse(refusal.text_at("clear_time")) == @plain.clear_time(wanted)
    }

    return
  }

  earlier = copy @plain
  @plain.book(wanted)
  entry = copy @plain.entries[earlier.entries.size]

  reply = @offer(wanted, "{wanted.at}")
  offer = json.decode<Offer>(reply.body)
  expect offer.clear_time == earlier.clear_time(wanted)
  expect offer.is_clear == (offer.clear_time == wanted.at)
  expect offer.takes_from.map(it => (it.booking, it.recipients)).sorted()
    == @plain.losses_since(earlier)
  expect_recipients(@plain, entry, offer.recipients)

  // The clear time is still clear when it's sent back as it was written.
  again = @offer(wanted, reply.text_at("clear_time"))
  expect again.json_at("is_clear") == "true" and again.int_at("omitted") == 0
  expect again.json_at("takes_from") == "[]"

  is_reduced = entry.gets != entry.list
  if is_reduced {
    expect @try_booking(wanted, false).text_at("error") == "would_be_reduced"
  }

  id = @try_booking(wanted, is_reduced).text_at("id")
  @plain.entries[earlier.entries.size].id = id
}

// Requests take a little time, so the server's clock runs a few seconds ahead of the model's. No
// sending time is that soon after a whole minute.
fn Trial.catch_up(edit self) {
  power_loss()
  start([])
  move_clock(max(@plain.now - scene_time(), 0s))

  // A session lasts for 30 days.
  if @plain.now - @logged_in_at > 24h * 29 {
    @office.manager = log_in("tea-manager")
    (@office.red, @office.blue) = (log_in("tea-red"), log_in("tea-blue"))
    @logged_in_at = @plain.now
  }
}

fn Trial.take_step(edit self, step: Step) {
  match step {
    :book(list, delay, early, priority) => {
      at = @plain.now + delay.length() - early.by
      @book(Entry { id: "new", list: model.list_name(list), at, priority })
    }
    :freeze(n) => if @plain.pick(n) is some(i) {
      @plain.entries[i].is_frozen = true
      @office.freeze(@path_of(@plain.entries[i]))
    }
    :cancel(n) => if @plain.pick(n) is some(i) {
      status = @office.red.delete(@path_of(@plain.entries[i])).status()
      expect status == if @plain.cancel(i) { 204 } else { 409 }
    }
    :move(n, delay, early, accept_reduced) => if @plain.pick(n) is some(i) {
      at = @plain.now + delay.length() - early.by
      reply = move(@office.red, @path_of(@plain.entries[i]), "{at}", accept_reduced)
      expect answer_of(reply) == @plain.move(i, at, accept_reduced)
    }
    :set_limits(gap, limit) => {
      status = @office.set_limits(gap.length().seconds() / 60, limit).status()
      expect status == if @plain.set_limits(gap.length(), limit) { 200 } else { 409 }
    }
    :set_hours(schedule) => {
      hours = schedule.hours(@plain.now)
      reply = @office.set_hours(json.encode(hours))
      outside = @plain.set_hours(hours)
      if outside.is_empty() {
        expect reply.status() == 200
      } else {
        expect reply.status() == 409 and reply.json_at("bookings") == json.encode(outside)
      }
    }
    :wait(span) => {
      @plain.wait(span.length())
      @catch_up()
    }
  }
}

fn Trial.expect_same(self) {
  @plain.expect_sound()
  expect @office.count_bookings() == @plain.entries.size
  for entry in @plain.entries {
    expect time.parse(@office.blue.get(@path_of(entry)).text_at("send_at")) == entry.at
    reply = fetch(@office.blue, @path_of(entry))
    expect reply.json_at("is_final") == "{entry.is_frozen}"
    expect_recipients(@plain, entry, json.decode<Recipients>(reply.body))
  }
}

// Asks for better times for the last unsent booking, then cancels it and books the worst of them.
fn Trial.rebook_last(edit self) {
  i = @plain.entries.find_last_where(it => it.at > @plain.now) else return
  held = copy @plain.entries[i]
  (from, before) = (held.at - 24h, held.at + 24h)
  list = @lists.get(held.list) else panic("it was booked")
  asked = search(list, "{from}", "{before}", held.priority).put("instead_of", held.id)
  found = json.decode<Suggestions>(@office.suggest(asked).body).suggestions.map(it => Suggested {
    at: it.send_at,
    affected: it.affected,
    included: it.included,
    omitted: it.omitted,
    losses: it.takes_from.map(loss => (loss.booking, loss.recipients)).sorted(),
  })

  @take_step(:cancel(u8(i)))
  wanted = Entry { id: "new", list: held.list, at: held.at, priority: held.priority }
  expect found == @plain.suggestions(wanted, from, before)
  if found.last() is some(worst) { @book(Entry { ..wanted, at: worst.at }) }
}

fn run(steps: [Step]) {
  with_server(() => {
    office = open_office("tea")
    now = scene_time().round_down(1m) + 1m
    var trial = Trial { office, plain: Model { now, gap: 24h, limit: 3 }, logged_in_at: now }
    trial.catch_up()
    for step in steps {
      trial.take_step(step)
      trial.expect_same()
    }

    trial.catch_up()
    trial.expect_same()
    trial.rebook_last()
    trial.expect_same()
  })
}

type Steps = List<Step> where it.size <= 16

test "the server agrees with a plain model" (gap: Span, limit: WeeklyLimit, steps: Steps)
    with scenarios {
  set_time_limit(120s)
  run([Step.set_limits(gap, limit)] + steps)
}

test "a crowded server agrees with a plain model" with scenarios {
  set_time_limit(120s)
  run(model.crowded_steps(each(100..108), 30))
}

test "a crowded server with sending hours agrees with a plain model" with scenarios {
  set_time_limit(120s)
  run(model.crowded_steps_with_hours(each(100..106), 30))
}

test "a crowded server whose bookings move agrees with a plain model" with scenarios {
  set_time_limit(120s)
  run(model.crowded_steps_with_moves(each(100..108), 30))
}
