// Calendars whose bookings take the most room to save. Making one through the routes takes ten
// minutes, so these write its rows to the store as the server starts.
import server/private_rows { Private }
import server/rules
import server/saved_state
import server/scenarios { move_clock, power_loss, send_sigterm, start }
import ./audience { Audience, Identifier }
import ./calendar { Booking, Mailing }
import ./inbox { Reason }
import ./main
import ./outcome { Outcome }
import ./scenes { Office, fetch, march_2027, move, open_office }
import ./state { database, MailingList }

// These people have each just had a mailing at a time of their own, from a list of ten.
const mailed = 9_000
const short_size = 10

// The list "all" has them and others. It has this many bookings, for an hour from now, and each
// gives a different reason for each of those people.
const unsent = 999

fn list_of(first: Int, size: Int) -> MailingList {
  ids = List.filled_by(size, i => Identifier((first + i).zero_pad(6)))
  MailingList { name: "List", team: "red", audience: Frozen.of(Audience.of(ids)) }
}

fn lists_for(size: Int) -> Map<Text, MailingList> {
  var lists = Map<Text, MailingList>()
  lists["all"] = list_of(0, size)
  for first in 0..mailed by short_size { lists["{first}"] = list_of(first, short_size) }
  lists
}

fn booking_of(list_id: Str, send_at: Moment, number: Int, outcome: Frozen<Outcome>) -> Booking {
  mailing = Mailing { list_id, send_at, priority: 3 }
  Booking { name: "Sale", team: "red", mailing, number, status: :open, outcome }
}

fn past_bookings(now: Moment) -> List<Booking> {
  List.filled_by(mailed, n => {
    (at, position) = (now - 1h + 100ms * n, n % short_size)
    var verdicts = List.filled(short_size, some(Reason.full_week(at)))
    verdicts[position] = none
    booking_of("{n - position}", at, n, Frozen.of(Outcome.of(verdicts)))
  })
}

// The first one gets all the others on the list.
fn unsent_bookings(size: Int, past: [Booking], at: Moment) -> List<Booking> {
  reasons = past.map(it => some(Reason.too_close(it.mailing.send_at)))
  first = Frozen.of(Outcome.of(reasons + List.filled(size - mailed, none)))
  later = Frozen.of(Outcome.of(reasons + List.filled(size - mailed, some(Reason.too_close(at)))))
  List.filled_by(unsent, i => booking_of("all", at, mailed + i, if i == 0 { first } else { later }))
}

// Fills the only client's calendar, in changes that pass the store's rules and its usual limits. A
// booking's id is its number.
fn fill(size: Int) {
  store = database.open()
  operator = store.operator()
  with saved_state.Store = take store {
    (client, member) = copy database.state().seats.all().keys()[0]
    (lists, past) = (lists_for(size), past_bookings(Clock.now()))
    sent = past.map(it => Booking { ..it, status: :sent })
    batches = unsent_bookings(size, past, Clock.now() + 1h).chunks(250).map(it => copy it)
    for batch in [past, sent] + batches {
      database.change(rules.no_caller(), (state, tx) => {
        tx.act_for(operator, member)
        row = state.clients.get(client)?.read(private_rows.read_as(client)) else panic("no client")
        state.clients.put(client, Private(client, row.revised()))
        for id, list in lists { state.lists.put((client, id), Private(client, list)) }
        for it in batch {
          state.bookings.put((client, "{it.number}"), Private(client, it))
        }
      })
    }

    database.close()
  }
}

// The list "all" has `size` people.
fn with_calendar(size: Int, scene: fn(Office)) {
  scenarios.run(
    () => {
      if Env.get("FILL") == "yes" { fill(size) }
      main.main()
    },
    settings: scenes.settings,
    () => {
      office = open_office("tea")
      send_sigterm()
      start(["FILL=yes"])
      scene(office)
    },
  )
}

test "999 bookings that each give thousands of reasons come due together" with scenarios {
  set_time_limit(5m)
  with_calendar(17_000, office => {
    move_clock(2h)
    first = fetch(office.blue, "{office.path}/bookings/{mailed}")
    expect first.status() == 200 and first.json_at("is_final") == "true"
    expect first.int_at("included.size") == 8_000 and first.int_at("omitted.size") == 9_000
    expect office.book(office.upload("a b c"), march_2027(5)).status() == 201
    expect office.set_limits(1_440, 4).status() == 200
  })
}

// Every booking's reasons name the mailing that comes first, or its week. So each of these changes
// rewrites all of them, on the longest list that leaves the quotas room for one more booking.
test "the largest changes that the quotas allow are saved" with scenarios {
  set_time_limit(10m)
  with_calendar(19_910, office => {
    urgent = office.book("all", march_2027(2), 5)
    expect urgent.status() == 201 and office.book("0", march_2027(5)).text_at("error") == "quota"
    path = office.path_of(urgent)
    expect move(office.red, path, march_2027(2, "11:00"), true).status() == 200
    expect office.red.delete(path).status() == 204
    expect office.set_limits(0, 1).status() == 200

    // The first change after they come due saves them all as sent, whatever else it does.
    move_clock(2h)
    expect office.book("0", march_2027(20)).status() == 201
    power_loss()
    start(["FILL=no"])
    move_clock(-2h)
    last = fetch(office.blue, "{office.path}/bookings/{mailed + unsent - 1}")
    expect last.json_at("is_final") == "true" and last.int_at("omitted.size") == 19_910
  })
}
