// Fetching a booking's recipients: what a fetch gives, how long it waits, and that a final list
// stays as it was.
import json { Json }
import random
import tasks
import server/scenarios { Reply, day, move_clock, power_loss, set_disk_fault, start, wait }
import ./calendar { Priority }
import ./scenes {
  Office, expect_error, fetch, freeze, hours_body, march_2027, move, open_office, scene_time,
  with_server,
}

test "each person who is left out has a reason" with scenarios {
  with_server(() => {
    office = open_office("tea")
    _ = office.book(office.upload("near"), march_2027(10, "18:00"))
    busy = office.upload("busy")
    for date in [6, 8, 12] { _ = office.book(busy, march_2027(date)) }

    booked = office.book(office.upload("near free busy"), march_2027(10))
    reply = fetch(office.blue, office.path_of(booked))
    expect reply.json_at("is_final") == "false" and reply.json_at("included") == `["free"]`
    expect reply.int_at("omitted.size") == 2
    expect reply.json_at("omitted.0")
      == `{"id":"busy","reason":"weekly_limit","full_week_from":"2027-03-06T10:00:00+07:00"}`
    expect reply.json_at("omitted.1")
      == `{"id":"near","reason":"minimum_gap","other_mailing_at":"2027-03-10T18:00:00+07:00"}`
  })
}

test "a list isn't called final while a change to it is still being saved" with scenarios {
  with_server(() => {
    office = open_office("tea")
    list = office.upload("a")
    due = scene_time() + 2s
    path = office.path_of(office.book(list, "{due}", 1))

    set_disk_fault(:slow(4s))
    (high, seen) = tasks.all(
      () => office.book(list, "{due + 1h}", 5),
      () => {
        wait(3s)
        fetch(office.blue, path)
      },
    )

    expect high.int_at("included") == 1
    expect seen.json_at("is_final") == "true" and seen.json_at("included") == "[]"
  })
}

test "a list that was handed out as final stays so if the clock is set back" with scenarios {
  with_server(() => {
    office = open_office("tea")
    list = office.upload("a")
    path = office.path_of(office.book(list, march_2027(2), 1))
    move_clock(day)
    sent = fetch(office.red, path)
    expect sent.json_at("is_final") == "true" and sent.json_at("included") == `["a"]`

    power_loss()
    start([])
    move_clock(-day)
    expect office.book(list, march_2027(2), 5).int_at("included") == 0
    expect fetch(office.red, path).body == sent.body
    expect office.red.delete(path).text_at("error") == "sent"
  })
}

// Books that list for the 5th at 17:00, freezes it, and sets the clock to 17:05.
fn Office.freeze_until_due(self, list: Str) -> Text {
  path = @path_of(@book(list, march_2027(5, "17:00")))
  @freeze(path)
  move_clock(day * 4 + 65m)
  path
}

test "a frozen list that was fetched after its time stays sent if the clock is set back"
    with scenarios {
  with_server(() => {
    office = open_office("tea")
    lone = office.upload("c")
    path = office.freeze_until_due(lone)
    sent = fetch(office.red, path)
    expect sent.json_at("is_final") == "true" and sent.json_at("included") == `["c"]`

    move_clock(-10m)
    if each(false, true) {
      power_loss()
      start([])
    }

    expect office.red.get(path).text_at("status") == "sent"
    for refusal in [move(office.red, path, march_2027(20)), office.red.delete(path)] {
      expect_error(refusal, 409, "sent")
    }

    again = office.book_as(office.red, lone, march_2027(5, "19:00"))
    expect_error(again, 409, "would_be_reduced")
  })
}

test "a list stays sent if the clock is set back while its fetch waits" with scenarios {
  with_server(() => {
    office = open_office("tea")
    list = office.upload("a")
    path = office.path_of(office.book(list, "{scene_time() + 2s}"))
    if each(false, true) { office.freeze(path) }

    set_disk_fault(:slow(4s))
    _ = tasks.map_index(3, i => match i {
      0 => { expect office.book(list, march_2027(20)).status() == 201 }
      1 => {
        wait(3s)
        expect fetch(office.blue, path).json_at("is_final") == "true"
      }
      else => {
        wait(3500ms)
        move_clock(-10m)
      }
    })

    expect office.red.get(path).text_at("status") == "sent"
  })
}

test "a frozen list is handed out after its time, whatever is wrong with the disk" with scenarios {
  with_server(() => {
    office = open_office("tea")
    path = office.freeze_until_due(office.upload("c"))
    set_disk_fault(each(:full, :error, :slow(3m)), optional: true)
    planner = office.red.with_timeout(1h)
    for sent in tasks.map_index(3, _ => fetch(planner, path)) {
      expect sent.status() == 200
      expect sent.json_at("is_final") == "true" and sent.json_at("included") == `["c"]`
    }
  })
}

test "while nothing can be saved, only a list that's already frozen is handed out" with scenarios {
  with_server(() => {
    office = open_office("tea")
    open = office.path_of(office.book(office.upload("a"), march_2027(2)))
    frozen = office.path_of(office.book(office.upload("b"), march_2027(2)))
    office.freeze(frozen)
    move_clock(day)

    set_disk_fault(:full)
    expect fetch(office.red, open).status() == 507
    expect fetch(office.red, frozen).json_at("is_final") == "true"

    set_disk_fault(:ok)
    wait(5s)
    expect fetch(office.red, open).json_at("is_final") == "true"
  })
}

// A list that's due mustn't be late because the client's changes are waiting in line. Work takes no
// time in a scene, so a slow disk keeps the first change running while the others line up.

// What a request got, and when.
data Answered { reply: Reply, at: MonotonicTime }

fn after(delay: Duration, send: fn() -> Reply) -> Answered {
  wait(delay)
  reply = send()
  Answered { reply, at: Clock.monotonic() }
}

fn in_a_second() -> Text { "{scene_time() + 1s}" }

test "a list that needs no saving is fetched without waiting for other changes" with scenarios {
  with_server(() => {
    office = open_office("tea")
    list = office.upload("a")
    [sent, frozen, open] = [2, 10, 20].map(
      date => office.path_of(office.book(list, march_2027(date)))
    ) else panic("there are three")

    move_clock(day)
    office.freeze(frozen)

    set_disk_fault(:slow(1s))
    (booked_at, fetched_at) = tasks.all(
      () => tasks.map_index(8, _ => {
        expect office.book(list, march_2027(30)).status() == 201
        Clock.monotonic()
      }),
      () => {
        wait(500ms)
        expect fetch(office.blue, each(sent, frozen, open)).status() == 200
        Clock.monotonic()
      },
    )

    expect booked_at.any(at => at > fetched_at)
  })
}

test "a list that's due doesn't wait behind moves that will be refused" with scenarios {
  with_server(() => {
    office = open_office("tea")
    _ = office.book(office.upload("a"), march_2027(4))
    news = office.upload("a b")
    frozen = office.path_of(office.book(news, march_2027(4)))
    office.freeze(frozen)
    lone = office.path_of(office.book(office.upload("c"), in_a_second()))

    set_disk_fault(:slow(4s))
    answers = tasks.map_index(6, i => match i {
      0 => after(0s, () => office.book(news, march_2027(30)))
      1..=4 => after(500ms, () => move(office.red, frozen, march_2027(20)))
      else => after(2s, () => fetch(office.blue, lone))
    })

    fetched = answers[5]
    expect fetched.reply.json_at("is_final") == "true"
    for moved in answers[1..5] {
      expect moved.reply.text_at("error") == "would_be_reduced"
      expect moved.at >= fetched.at
    }
  })
}

// Each kind of request that waits in line, with the status that it gets when nothing is fetched.
table Change    | status: Int {
  book          | 201
  book_too_soon | 409
  freeze        | 200
  move          | 200
  cancel        | 204
  set_limits    | 200
  set_hours     | 200
  delete_list   | 204
}

// A request, and the list and the booking that it has to itself.
data Waiting { change: Change, delay: Duration, list: Text, spare_list: Text, path: Text }

fn Waiting.send(self, office: Office) -> Reply {
  match @change {
    :book => office.book(@list, march_2027(20))
    :book_too_soon => office.book_as(office.red, @list, march_2027(10))
    :freeze => freeze(office.red, @path)
    :move => move(office.red, @path, march_2027(20))
    :cancel => office.red.delete(@path)
    :set_limits => office.set_limits(1_440, 4)
    :set_hours => office.set_hours(hours_body("mon tue wed thu fri sat", "09:00", "20:00"))
    :delete_list => office.red.delete("{office.path}/lists/{@spare_list}")
  }
}

// The fetches would take longer than the changes may wait, if each had to save.
test "due lists go before every change that's waiting, and make none of them fail" with scenarios {
  set_time_limit(120s)
  var rng = random.new(each(0..10))
  with_server(() => {
    office = open_office("tea")
    waiting = List.filled_by(1 + rng.below(8), n => {
      list = office.upload("{n}")
      Waiting {
        change: Change.all[rng.below(Change.all.size)],
        delay: 100ms * (1 + rng.below(38)),
        spare_list: office.upload("spare"),
        path: office.path_of(office.book(list, march_2027(10))),
        list,
      }
    })

    lone = office.upload("c")
    due = List.filled_by(1 + rng.below(40), _ => {
      path = office.path_of(office.book(lone, in_a_second()))
      if rng.below(2) == 0 { office.freeze(path) }
      (path, 100ms * (11 + rng.below(28)))
    })

    set_disk_fault(:slow(4s))
    (running, (changed, fetched)) = tasks.all(
      () => office.book(lone, march_2027(30)),
      () => tasks.all(
        () => tasks.map(waiting, it => after(it.delay, () => it.send(office))),
        () => tasks.map(due, ((path, delay)) => { after(delay, () => fetch(office.blue, path)) }),
      ),
    )

    expect running.status() == 201
    expect changed.map(it => it.reply.status()) == waiting.map(it => it.change.status)
    for fetch in fetched {
      expect fetch.reply.json_at("is_final") == "true"
      expect changed.all(it => it.at >= fetch.at)
    }
  })
}

// What teams are told is final, they send. So whatever the clock does afterward, such a list has to
// stay as it was, and has to count against every other one. Once it's fetched after its time, it
// has gone, and its booking has to stay where it is too.

type Hour = Int where 0 <= it < 72

type Step =
  | book(Hour, Priority)
  | freeze(u8)
  | fetch(u8)
  | set_clock(Hour)
  | move(u8, Hour)
  | cancel(u8)

data Recipients is Json { is_final: Bool, included: List<Text> }

// `final` is the first reply that called its list final.
data Booked { path: Text, send_at: Moment, final: Text? = none, has_gone: Bool = false }

// Every booking is of the same list of one person.
data Trial { office: Office, list: Text, start: Moment, hour: Hour = 0, booked: List<Booked> = [] }

fn Trial.fetch(edit self, i: Int) {
  edit booked = @booked[i]
  body = fetch(@office.blue, booked.path).body
  if booked.send_at <= @start + 1h * @hour { booked.has_gone = true }
  if booked.final is some(first) {
    expect body == first
    return
  }

  recipients = json.decode<Recipients>(body)
  if not recipients.is_final {
    expect not booked.has_gone
    return
  }

  booked.final = body
}

fn Booked.is_mailed(self) -> Bool {
  @final is some(body) and not json.decode<Recipients>(body).included.is_empty()
}

// Whether that request to move or cancel it was carried out.
fn Booked.was_changed_by(self, reply: Reply) -> Bool {
  if @has_gone { expect_error(reply, 409, "sent") }

  reply.status() < 300
}

fn Trial.take_step(edit self, step: Step) {
  match step {
    :book(hour, priority) => if hour >= @hour {
      send_at = @start + 1h * hour + 30m
      path = @office.path_of(@office.book(@list, "{send_at}", priority))
      @booked.push(Booked { path, send_at })
    }
    :freeze(n) => if not @booked.is_empty() { @office.freeze(@booked[n % @booked.size].path) }
    :fetch(n) => if not @booked.is_empty() { @fetch(n % @booked.size) }
    :set_clock(hour) => {
      move_clock(1h * (hour - @hour))
      @hour = hour
    }
    :move(n, hour) => if not @booked.is_empty() {
      edit booked = @booked[n % @booked.size]
      send_at = @start + 1h * hour + 30m
      reply = move(@office.red, booked.path, "{send_at}", accept_reduced: true)
      if booked.was_changed_by(reply) { booked.send_at = send_at }
    }
    :cancel(n) => if not @booked.is_empty() {
      i = n % @booked.size
      if @booked[i].was_changed_by(@office.red.delete(@booked[i].path)) { _ = @booked.remove(i) }
    }
  }
}

fn run(steps: [Step]) {
  with_server(() => {
    office = open_office("tea")
    var trial = Trial { list: office.upload("a"), office, start: scene_time() }
    for step in steps + [Step.set_clock(71)] { trial.take_step(step) }
    for i in 0..trial.booked.size { trial.fetch(i) }

    times = trial.booked.filter(it => it.is_mailed()).map(it => it.send_at).sorted()
    for i in 1..times.size { expect times[i] - times[i - 1] >= 24h }
  })
}

// The steps are drawn by seed, since generated lists are mostly too short to go back and forth.
test "a final list stays, and counts, wherever the clock is set" with scenarios {
  set_time_limit(120s)
  var rng = random.new(each(0..20))
  run(List.filled_by(40, _ => match rng.below(9) {
    0 | 1 => Step.book(rng.below(72), 1 + rng.below(5))
    2 => :freeze(u8(rng.below(256)))
    3 | 4 | 5 => :fetch(u8(rng.below(256)))
    else => :set_clock(rng.below(72))
  }))
}

// A change saves all that's due as sent, so most of these rounds make none until the clock is back.
test "a booking that was fetched after its time stays sent, wherever the clock is set"
    with scenarios {
  set_time_limit(120s)
  var rng = random.new(each(0..20)), steps = List<Step>()
  for _ in 0..8 {
    (now, n) = (rng.below(24), u8(rng.below(256)))
    steps += [Step.set_clock(now), :book(now + rng.below(48), 1 + rng.below(5))]
    if rng.below(2) == 0 { steps.push(:freeze(n)) }
    steps += [Step.set_clock(rng.below(72)), :fetch(n), :set_clock(rng.below(24))]
    steps.push(if rng.below(2) == 0 { :move(n, rng.below(72)) } else { :cancel(n) })
  }

  run(steps)
}
