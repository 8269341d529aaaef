// Runs generated steps on a Calendar and on a slow, plain model, which is written from the spec and
// calls none of the code. The model's times are whole days, so that ties and boundaries are common.
import random
import ./audience { Audience, Identifier }
import ./calendar { Calendar, FrozenConflict, Mailing, Priority }
import ./inbox { Limits }
import ./offer

const persons = ["a", "b", "c"]
const lists = ["a", "b", "ab", "bc", "abc"]

type ListNumber = Int where 0 <= it < lists.size
type Days = Int where 0 <= it <= 9
type WeeklyLimit = Int where 1 <= it <= 3

type Step =
  | book(ListNumber, Days, Priority)
  | freeze(u8)
  | cancel(u8)
  | set_limits(Days, WeeklyLimit)
  | wait(Days)

// `gets` has the letter of each person who is included.
data Entry { id: Text, list: Text, day: Int, priority: Int, is_frozen: Bool, gets: Text }
data Model { today: Int = 0, gap: Int, limit: Int, entries: List<Entry> = [] }

fn Model.days_of(self, person: Str, except: Str = "") -> List<Int> {
  @entries.filter(it => it.id != except and it.gets.contains(person)).map(it => it.day)
}

// Whether someone who gets mail on `others` can have one more on `day`.
fn Model.fits(self, others: [Int], day: Int) -> Bool {
  for start in day - 6..=day {
    if others.count(other => start <= other < start + 7) >= @limit { return false }
  }

  others.all(other => (other - day).abs() >= @gap)
}

fn Model.share_out(edit self) {
  for edit entry in @entries {
    if not entry.is_frozen { entry.gets = "" }
  }

  for priority in reverse 1..6 {
    for i in 0..@entries.size {
      if @entries[i].is_frozen or @entries[i].priority != priority { continue }
      for person in persons {
        if @entries[i].list.contains(person) and @fits(@days_of(person), @entries[i].day) {
          @entries[i].gets.add(person)
        }
      }
    }
  }
}

// The harm: an unsent mailing puts one of its recipients over the limits.
fn Model.keeps_limits(self) -> Bool {
  @entries.all(
    entry => entry.day <= @today or persons.all(person => {
      not entry.gets.contains(person) or @fits(@days_of(person, entry.id), entry.day)
    })
  )
}

// The first day on which booking this would leave nobody out of any mailing.
fn Model.clear_day(self, wanted: Entry) -> Int {
  var day = wanted.day
  loop {
    var trial = copy self
    trial.entries.push(Entry { ..wanted, day })
    trial.share_out()
    if trial.entries.map(it => it.gets) == @entries.map(it => it.gets) + [wanted.list] {
      return day
    }

    day += 1
  }
}

fn moment(day: Int) -> Moment { Moment.epoch() + 24h * day }

fn Model.limits(self) -> Limits {
  Limits { min_gap_minutes: @gap * 1440, weekly_limit: @limit }
}

fn book(edit model: Model, edit calendar: Calendar, entry: Entry) {
  (before, earlier) = (copy calendar, copy model)
  mailing = Mailing { list_id: entry.list, send_at: moment(entry.day), priority: entry.priority }
  calendar.book(entry.id, "", none, mailing)
  model.entries.push(entry)
  model.share_out()

  offered = offer.compare(before, calendar, mailing)
  expect offered.clear_time == moment(earlier.clear_day(entry))
  for i, was in earlier.entries {
    lost = persons.count(it => was.gets.contains(it) and not model.entries[i].gets.contains(it))
    expect offered.losses.filter(it => it.booking == was.id).sum(it => it.recipients) == lost
  }
}

fn take_step(edit model: Model, edit calendar: Calendar, step: Step, id: Text) {
  match step {
    :book(list, days, priority) => {
      day = model.today + 1 + days
      book(edit model, edit calendar, Entry {
        id,
        list: lists[list],
        day,
        priority,
        is_frozen: false,
        gets: "",
      })
    }
    :freeze(n) => if not model.entries.is_empty() {
      edit entry = model.entries[n % model.entries.size]
      entry.is_frozen = true
      calendar.freeze(entry.id)
    }
    :cancel(n) => if not model.entries.is_empty() {
      i = n % model.entries.size
      if model.entries[i].day > model.today { calendar.remove(model.entries.remove(i).id) }
    }
    :set_limits(gap, limit) => {
      var tried = Model { ..model, gap, limit }, draft = copy calendar
      tried.share_out()
      if tried.keeps_limits() {
        calendar.set_limits(tried.limits())
        model = tried
      } else {
        expect draft.set_limits(tried.limits()) fails FrozenConflict { .. }
      }
    }
    :wait(days) => {
      model.today += days
      for edit entry in model.entries {
        if entry.day <= model.today { entry.is_frozen = true }
      }

      calendar = Calendar(moment(model.today), calendar.limits, calendar.lists, calendar.bookings)
    }
  }

  model.share_out()
}

fn expect_same(model: Model, calendar: Calendar) {
  expect model.keeps_limits() and calendar.bookings.size == model.entries.size
  for entry in model.entries {
    audience = calendar.lists.get(entry.list) else panic("no list")
    split = calendar.booking(entry.id).outcome.split(audience)
    expect split.included.join("") == entry.gets

    // A frozen list's reasons were true when it froze, but their mailings may since be canceled.
    if entry.is_frozen { continue }
    for omission in split.omitted {
      times = model.days_of(omission.id).map(moment)
      at = moment(entry.day)
      expect match omission.reason {
        :too_close(other) => times.has(other) and max(other - at, at - other) < 24h * model.gap
        :full_week(start) => start <= at < start + 168h
          and times.count(time => start <= time < start + 168h) >= model.limit
      }
    }
  }
}

fn run(gap: Days, limit: WeeklyLimit, steps: [Step]) {
  audiences = Map.of(lists, list => {
    (Text(list), Frozen.of(Audience.of(list.char_list().map(letter => Identifier("{letter}")))))
  })

  var model = Model { gap, limit }
  var calendar = Calendar(moment(0), model.limits(), audiences, Map())
  for i, step in steps {
    take_step(edit model, edit calendar, step, "{i}")
    expect_same(model, calendar)
  }
}

type Steps = List<Step> where it.size <= 40

test "a calendar agrees with a plain model" (gap: Days, limit: WeeklyLimit, steps: Steps) {
  run(gap, limit, steps)
}

// Generated lists of steps are mostly short, so these keep the calendar crowded for longer.
test "a crowded calendar agrees with a plain model" {
  var rng = random.new(each(0..40)), steps = List<Step>()
  for _ in 0..50 {
    steps.push(match rng.below(10) {
      0 | 1 => :freeze(u8(rng.below(256)))
      2 => :cancel(u8(rng.below(256)))
      3 => :set_limits(rng.below(3), 1 + rng.below(3))
      4 => :wait(rng.below(5))
      else => :book(rng.below(lists.size), rng.below(10), 1 + rng.below(5))
    })
  }

  run(1, 3, steps)
}
