// What teams are told is final, they send. So whatever the clock does afterward, such a list has to
// stay as it was, and has to count against every other one.
import json { Json }
import random
import server/scenarios { checkpoint, move_clock }
import ./calendar { Priority }
import ./scenes { Office, open_office, with_server }

type Hour = Int where 0 <= it < 72
type Step = book(Hour, Priority) | freeze(u8) | fetch(u8) | set_clock(Hour)

data Recipients is Json { is_final: Bool, included: List<Text> }

// `final` is the first reply that called its list final.
data Booked { path: Text, send_at: Moment, final: Text? = none }

// Every booking is of the same list of one person. `mailed` has the times of their final mailings.
data Trial {
  office: Office,
  list: Text,
  start: Moment,
  hour: Hour = 0,
  booked: List<Booked> = [],
  mailed: List<Moment> = [],
}

fn Trial.fetch(edit self, i: Int) {
  edit booked = @booked[i]
  body = @office.blue.get("{booked.path}/recipients").body
  if booked.final is some(first) {
    expect body == first
    return
  }

  recipients = json.decode<Recipients>(body)
  if not recipients.is_final {
    expect booked.send_at > @start + 1h * @hour
    return
  }

  booked.final = body
  if not recipients.included.is_empty() { @mailed.push(booked.send_at) }
}

fn Trial.take_step(edit self, step: Step) {
  match step {
    :book(hour, priority) => if hour >= @hour {
      send_at = @start + 1h * hour + 30m
      path = @office.path_of(@office.book(@list, "{send_at}", priority))
      @booked.push(Booked { path, send_at })
    }
    :freeze(n) => if not @booked.is_empty() {
      expect @office.red.post("{@booked[n % @booked.size].path}/freeze", "").status() == 200
    }
    :fetch(n) => if not @booked.is_empty() { @fetch(n % @booked.size) }
    :set_clock(hour) => {
      move_clock(1h * (hour - @hour))
      @hour = hour
    }
  }
}

fn run(steps: [Step]) {
  with_server(() => {
    office = open_office("tea")
    var trial = Trial { list: office.upload("a"), office, start: Moment.from_ms(checkpoint().at) }
    for step in steps + [Step.set_clock(71)] { trial.take_step(step) }
    for i in 0..trial.booked.size { trial.fetch(i) }

    times = trial.mailed.sorted()
    for i in 1..times.size { expect times[i] - times[i - 1] >= 24h }
  })
}

// The steps are drawn by seed, since generated lists are mostly too short to go back and forth.
test "a final list stays, and counts, wherever the clock is set" with scenarios {
  set_time_limit(120s)
  var rng = random.new(each(0..20))
  run(List.filled_by(40, _ => match rng.below(9) {
    0 | 1 => Step.book(rng.below(72), 1 + rng.below(5))
    2 => :freeze(u8(rng.below(256)))
    3 | 4 | 5 => :fetch(u8(rng.below(256)))
    else => :set_clock(rng.below(72))
  }))
}
