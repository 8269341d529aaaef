// A list that's due mustn't be late because the client's changes are waiting for their turns. Work
// takes no time in a scene, so a slow disk keeps the first change running while the others line up.
import random
import tasks
import server/scenarios { Reply, set_disk_fault, wait }
import ./scenes {
  Office, fetch, freeze, hours_body, march_2027, move, open_office, scene_time, with_server,
}

// What a request got, and when.
data Answered { reply: Reply, at: MonotonicTime }

fn after(delay: Duration, send: fn() -> Reply) -> Answered {
  wait(delay)
  reply = send()
  Answered { reply, at: Clock.monotonic() }
}

fn in_a_second() -> Text { "{scene_time() + 1s}" }

test "a list that's due doesn't wait behind moves that will be refused" with scenarios {
  with_server(() => {
    office = open_office("tea")
    _ = office.book(office.upload("a"), march_2027(4))
    news = office.upload("a b")
    frozen = office.path_of(office.book(news, march_2027(4)))
    office.freeze(frozen)
    lone = office.path_of(office.book(office.upload("c"), in_a_second()))

    set_disk_fault(:slow(4s))
    answers = tasks.map_index(6, i => match i {
      0 => after(0s, () => office.book(news, march_2027(30)))
      1..=4 => after(500ms, () => move(office.red, frozen, march_2027(20)))
      else => after(2s, () => fetch(office.blue, lone))
    })

    fetched = answers[5]
    expect fetched.reply.json_at("is_final") == "true"
    for moved in answers[1..5] {
      expect moved.reply.text_at("error") == "would_be_reduced"
      expect moved.at >= fetched.at
    }
  })
}

// Each kind of request that takes a turn, with the status that it gets when nothing is fetched.
table Change    | status: Int {
  book          | 201
  book_too_soon | 409
  freeze        | 200
  move          | 200
  cancel        | 204
  set_limits    | 200
  set_hours     | 200
  delete_list   | 204
}

// A request, and the list and the booking that it has to itself.
data Waiting { change: Change, delay: Duration, list: Text, spare_list: Text, path: Text }

fn Waiting.send(self, office: Office) -> Reply {
  match @change {
    :book => office.book(@list, march_2027(20))
    :book_too_soon => office.book_as(office.red, @list, march_2027(10))
    :freeze => freeze(office.red, @path)
    :move => move(office.red, @path, march_2027(20))
    :cancel => office.red.delete(@path)
    :set_limits => office.set_limits(1_440, 4)
    :set_hours => office.set_hours(hours_body("mon tue wed thu fri sat", "09:00", "20:00"))
    :delete_list => office.red.delete("{office.path}/lists/{@spare_list}")
  }
}

// The fetches would take longer than the changes may wait, if each had to save.
test "due lists go before every change that's waiting, and make none of them fail" with scenarios {
  set_time_limit(120s)
  var rng = random.new(each(0..10))
  with_server(() => {
    office = open_office("tea")
    waiting = List.filled_by(1 + rng.below(8), n => {
      list = office.upload("{n}")
      Waiting {
        change: Change.all[rng.below(Change.all.size)],
        delay: 100ms * (1 + rng.below(38)),
        spare_list: office.upload("spare"),
        path: office.path_of(office.book(list, march_2027(10))),
        list,
      }
    })

    lone = office.upload("c")
    due = List.filled_by(1 + rng.below(40), _ => {
      path = office.path_of(office.book(lone, in_a_second()))
      if rng.below(2) == 0 { office.freeze(path) }
      (path, 100ms * (11 + rng.below(28)))
    })

    set_disk_fault(:slow(4s))
    (running, (changed, fetched)) = tasks.all(
      () => office.book(lone, march_2027(30)),
      () => tasks.all(
        () => tasks.map(waiting, it => after(it.delay, () => it.send(office))),
        () => tasks.map(due, ((path, delay)) => { after(delay, () => fetch(office.blue, path)) }),
      ),
    )

    expect running.status() == 201
    expect changed.map(it => it.reply.status()) == waiting.map(it => it.change.status)
    for fetch in fetched {
      expect fetch.reply.json_at("is_final") == "true"
      expect changed.all(it => it.at >= fetch.at)
    }
  })
}
