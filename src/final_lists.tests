// What teams are told is final, they send. So whatever the clock does afterward, such a list has to
// stay as it was, and has to count against every other one. Once it's fetched after its time, it
// has gone, and its booking has to stay where it is too.
import json { Json }
import random
import server/scenarios { Reply, move_clock }
import ./calendar { Priority }
import ./scenes { Office, fetch, move, open_office, scene_time, with_server }

type Hour = Int where 0 <= it < 72

type Step =
  | book(Hour, Priority)
  | freeze(u8)
  | fetch(u8)
  | set_clock(Hour)
  | move(u8, Hour)
  | cancel(u8)

data Recipients is Json { is_final: Bool, included: List<Text> }

// `final` is the first reply that called its list final.
data Booked { path: Text, send_at: Moment, final: Text? = none, has_gone: Bool = false }

// Every booking is of the same list of one person.
data Trial { office: Office, list: Text, start: Moment, hour: Hour = 0, booked: List<Booked> = [] }

fn Trial.fetch(edit self, i: Int) {
  edit booked = @booked[i]
  body = fetch(@office.blue, booked.path).body
  if booked.send_at <= @start + 1h * @hour { booked.has_gone = true }
  if booked.final is some(first) {
    expect body == first
    return
  }

  recipients = json.decode<Recipients>(body)
  if not recipients.is_final {
    expect not booked.has_gone
    return
  }

  booked.final = body
}

fn Booked.is_mailed(self) -> Bool {
  @final is some(body) and not json.decode<Recipients>(body).included.is_empty()
}

// Whether that request to move or cancel it was carried out.
fn Booked.was_changed_by(self, reply: Reply) -> Bool {
  if @has_gone {
    expect reply.status() == 409 and reply.text_at("error") == "sent"
  }

  reply.status() < 300
}

fn Trial.take_step(edit self, step: Step) {
  match step {
    :book(hour, priority) => if hour >= @hour {
      send_at = @start + 1h * hour + 30m
      path = @office.path_of(@office.book(@list, "{send_at}", priority))
      @booked.push(Booked { path, send_at })
    }
    :freeze(n) => if not @booked.is_empty() { @office.freeze(@booked[n % @booked.size].path) }
    :fetch(n) => if not @booked.is_empty() { @fetch(n % @booked.size) }
    :set_clock(hour) => {
      move_clock(1h * (hour - @hour))
      @hour = hour
    }
    :move(n, hour) => if not @booked.is_empty() {
      edit booked = @booked[n % @booked.size]
      send_at = @start + 1h * hour + 30m
      reply = move(@office.red, booked.path, "{send_at}", accept_reduced: true)
      if booked.was_changed_by(reply) { booked.send_at = send_at }
    }
    :cancel(n) => if not @booked.is_empty() {
      i = n % @booked.size
      if @booked[i].was_changed_by(@office.red.delete(@booked[i].path)) { _ = @booked.remove(i) }
    }
  }
}

fn run(steps: [Step]) {
  with_server(() => {
    office = open_office("tea")
    var trial = Trial { list: office.upload("a"), office, start: scene_time() }
    for step in steps + [Step.set_clock(71)] { trial.take_step(step) }
    for i in 0..trial.booked.size { trial.fetch(i) }

    times = trial.booked.filter(it => it.is_mailed()).map(it => it.send_at).sorted()
    for i in 1..times.size { expect times[i] - times[i - 1] >= 24h }
  })
}

// The steps are drawn by seed, since generated lists are mostly too short to go back and forth.
test "a final list stays, and counts, wherever the clock is set" with scenarios {
  set_time_limit(120s)
  var rng = random.new(each(0..20))
  run(List.filled_by(40, _ => match rng.below(9) {
    0 | 1 => Step.book(rng.below(72), 1 + rng.below(5))
    2 => :freeze(u8(rng.below(256)))
    3 | 4 | 5 => :fetch(u8(rng.below(256)))
    else => :set_clock(rng.below(72))
  }))
}

// A change saves all that's due as sent, so most of these rounds make none until the clock is back.
test "a booking that was fetched after its time stays sent, wherever the clock is set"
    with scenarios {
  set_time_limit(120s)
  var rng = random.new(each(0..20)), steps = List<Step>()
  for _ in 0..8 {
    (now, n) = (rng.below(24), u8(rng.below(256)))
    steps += [Step.set_clock(now), :book(now + rng.below(48), 1 + rng.below(5))]
    if rng.below(2) == 0 { steps.push(:freeze(n)) }
    steps += [Step.set_clock(rng.below(72)), :fetch(n), :set_clock(rng.below(24))]
    steps.push(if rng.below(2) == 0 { :move(n, rng.below(72)) } else { :cancel(n) })
  }

  run(steps)
}
