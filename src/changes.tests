// Races, repeats and crashes.
import tasks
import server/scenarios { Reply, day, move_clock, power_loss, start }
import ./scenes {
  Office, expect_error, freeze, hours_body, march_2027, march_2030, move, open_office, with_server,
}

test "when several teams book the same slot at once, one gets it" with scenarios {
  with_server(() => {
    office = open_office("tea")
    lists = ["a x", "b x", "c x", "d x"].map(people => office.upload(people))
    statuses = simulate(only: [], () => tasks.map_index(4, i => {
      planner = if i % 2 == 0 { office.red } else { office.blue }
      office.book_as(planner, lists[i], march_2027(10)).status()
    }))

    expect statuses.sorted() == [201, 409, 409, 409]
  })
}

test "a freeze that races with a higher priority is answered with the list that's kept"
    with scenarios {
  with_server(() => {
    office = open_office("tea")
    list = office.upload("a")
    low = office.path_of(office.book(list, march_2027(10), 1))
    (frozen, high) = simulate(only: [], () => {
      tasks.all(() => freeze(office.red, low), () => office.book(list, march_2027(10), 5))
    })

    expect frozen.int_at("included") + high.int_at("included") == 1
    expect office.red.get(low).body == frozen.body
  })
}

test "a list isn't both booked and deleted" with scenarios {
  with_server(() => {
    office = open_office("tea")
    list = office.upload("a")
    statuses = simulate(
      only: [],
      () => tasks.all(
        () => office.book(list, march_2027(10)).status(),
        () => office.red.delete("{office.path}/lists/{list}").status(),
      ),
    )

    expect statuses is (201, 409) | (404, 204)
  })
}

test "of a booking and hours that leave it out, only one is accepted" with scenarios {
  with_server(() => {
    office = open_office("tea")
    list = office.upload("a")
    statuses = simulate(
      only: [],
      () => tasks.all(
        () => office.book(list, march_2027(10)).status(),
        () => office.set_hours(hours_body("wed", "11:00", "20:00")).status(),
      ),
    )

    saved = (office.count_bookings(), office.red.get(office.path).text_at("hours.from") == "11:00")

    expect (statuses, saved) is ((201, 409), (1, false)) | ((409, 200), (0, true))
  })
}

test "a booking that comes due while another is planned is worked out again" with scenarios {
  with_server(() => {
    office = open_office("tea")
    list = office.upload("a")
    low = office.path_of(office.book(list, march_2027(2), 1))
    (high, _) = simulate(only: [], () => {
      tasks.all(() => office.book(list, march_2027(2, "20:00"), 5), () => move_clock(day))
    })

    expect high.int_at("included") + office.red.get(low).int_at("included") == 1
  })
}

test "a booking that comes due while its move is planned is either moved or sent" with scenarios {
  with_server(() => {
    office = open_office("tea")
    path = office.path_of(office.book(office.upload("a"), march_2027(2)))
    if each(true, false) { office.freeze(path) }
    (reply, _) = simulate(only: [], () => {
      tasks.all(() => move(office.red, path, march_2027(10)), () => move_clock(day))
    })

    saved = office.red.get(path)
    if reply.status() == 200 {
      expect saved.body == reply.body and saved.text_at("send_at") == march_2027(10)
    } else {
      expect_error(reply, 409, "sent")
      expect saved.text_at("send_at") == march_2027(2)
    }
  })
}

fn book_once(office: Office, list: Str, i: Int) -> Reply {
  planner = office.red.with_header("idempotency-key", "key-{i}")
  office.book_as(planner, list, march_2027(10), 1 + i, accept_reduced: true)
}

test "a repeat gets the first response, even though the request would now be refused"
    with scenarios {
  with_server(() => {
    office = open_office("tea")
    list = office.upload("a")
    planner = office.red.with_header("idempotency-key", "k")
    first = office.book_as(planner, list, march_2027(2))
    expect first.status() == 201 and office.book_as(planner, list, march_2027(2)).body == first.body
    move_clock(20h)
    expect office.book_as(planner, list, march_2027(2)).body == first.body
  })
}

test "a repeat isn't done again once the caller has lost a seat at another client" with scenarios {
  with_server(() => {
    (tea, silk) = (open_office("tea"), open_office("silk"))
    seat = "{silk.path}/people/tea-red"
    expect silk.manager.put(seat, `{"role":"planner","team":"red"}`).status() == 200
    (list, planner) = (tea.upload("a"), tea.red.with_header("idempotency-key", "k"))
    expect tea.book_as(planner, list, march_2030(5)).status() == 201

    expect silk.manager.delete(seat).status() == 204
    expect_error(tea.book_as(planner, list, march_2030(5)), 409, "already_done")
    expect tea.count_bookings() == 1
  })
}

test "whatever fails, an acknowledged booking is kept, and nobody gets two mailings"
    with scenarios {
  with_server(() => {
    office = open_office("tea")
    list = office.upload("a")
    replies = simulate(() => tasks.map_index(2, i => book_once(office, list, i)))

    saved = office.red.get("{office.path}/bookings")
    for reply in replies {
      if reply.end is :status(201) { expect saved.contains(reply.text_at("id")) }
    }

    count = saved.int_at("bookings.size")
    expect List.filled_by(count, i => saved.int_at("bookings.{i}.included")).sum() == min(count, 1)

    // A client that got no reply can't tell if it has a booking, so it tries again.
    paths = tasks.map_index(2, i => office.path_of(book_once(office, list, i)))
    power_loss()
    start([])
    expect office.count_bookings() == 2
    expect paths.map(path => office.red.get(path).int_at("included")) == [0, 1]
  })
}

test "when several bookings move to the same slot at once, one gets it" with scenarios {
  with_server(() => {
    office = open_office("tea")
    list = office.upload("a")
    dates = [5, 15, 20, 25]
    paths = dates.map(date => office.path_of(office.book(list, march_2027(date))))
    statuses = simulate(only: [], () => tasks.map_index(4, i => {
      move(if i % 2 == 0 { office.red } else { office.manager }, paths[i], march_2027(10)).status()
    }))

    expect statuses.sorted() == [200, 409, 409, 409]
    for i, path in paths {
      saved = office.red.get(path)
      expect saved.text_at("send_at") == march_2027(if statuses[i] == 200 { 10 } else { dates[i] })
      expect saved.int_at("included") == 1
    }
  })
}

test "a move doesn't bring back a booking that's being canceled" with scenarios {
  with_server(() => {
    office = open_office("tea")
    path = office.path_of(office.book(office.upload("a"), march_2027(10)))
    statuses = simulate(only: [], () => {
      tasks.all(
        () => move(office.red, path, march_2027(11)).status(),
        () => office.manager.delete(path).status(),
      )
    })

    expect statuses is (200, 204) | (404, 204)
    expect office.count_bookings() == 0
  })
}

test "of a move and hours that leave it out, only one is accepted" with scenarios {
  with_server(() => {
    office = open_office("tea")
    path = office.path_of(office.book(office.upload("a"), march_2027(10)))
    statuses = simulate(
      only: [],
      () => tasks.all(
        () => move(office.red, path, march_2027(11)).status(),
        () => office.set_hours(hours_body("wed", "09:00", "20:00")).status(),
      ),
    )

    is_moved = office.red.get(path).text_at("send_at") == march_2027(11)
    expect (statuses, is_moved) is ((200, 409), true) | ((409, 200), false)
  })
}

test "whatever fails, a move happens whole or not at all" with scenarios {
  with_server(() => {
    office = open_office("tea")
    list = office.upload("a")
    path = office.path_of(office.book(list, march_2027(10), 5))
    for date in [10, 20] { _ = office.book(list, march_2027(date)) }
    reply = simulate(() => move(office.red, path, march_2027(20)))

    power_loss()
    start([])
    saved = office.red.get("{office.path}/bookings")
    is_moved = office.red.get(path).text_at("send_at") == march_2027(20)
    expect is_moved or reply.end is not :status(200)
    found = List.filled_by(saved.int_at("bookings.size"), i => {
      (saved.text_at("bookings.{i}.send_at"), saved.int_at("bookings.{i}.included"))
    })

    expect found
      == if is_moved {
        [(march_2027(10), 1), (march_2027(20), 0), (march_2027(20), 1)]
      } else {
        [(march_2027(10), 1), (march_2027(10), 0), (march_2027(20), 1)]
      }
  })
}

test "a repeat of a move gets its first response, and doesn't undo a later one" with scenarios {
  with_server(() => {
    office = open_office("tea")
    path = office.path_of(office.book(office.upload("a"), march_2027(10)))
    planner = office.red.with_header("idempotency-key", "k")
    first = move(planner, path, march_2027(11))
    expect first.status() == 200 and move(office.manager, path, march_2027(12)).status() == 200
    expect move(planner, path, march_2027(11)).body == first.body
    expect office.red.get(path).text_at("send_at") == march_2027(12)
  })
}

test "a repeat of a refused move is judged afresh, and needs the caller's seat" with scenarios {
  with_server(() => {
    office = open_office("tea")
    list = office.upload("a")
    (path, rival) =
      (office.path_of(office.book(list, march_2027(10))), office.book(list, march_2027(20)))
    planner = office.red.with_header("idempotency-key", "k")
    expect move(planner, path, march_2027(20)).text_at("error") == "would_be_reduced"
    expect office.manager.delete(office.path_of(rival)).status() == 204
    expect move(planner, path, march_2027(20)).status() == 200
    expect office.manager.delete("{office.path}/people/tea-red").status() == 204
    expect move(planner, path, march_2027(20)).status() == 404
  })
}

test "a booking isn't refused because old lists are being deleted" with scenarios {
  with_server(() => {
    office = open_office("tea")
    list = office.upload("a")
    old_lists = List.filled_by(24, _ => office.upload("b"))
    (deleted, booked) = simulate(
      only: [],
      () => tasks.all(
        () => tasks.map(old_lists, max_tasks: 4, id => {
          office.red.delete("{office.path}/lists/{id}").status()
        }),
        () => List.filled_by(3, _ => office.book(list, march_2027(10)).status()),
      ),
    )

    expect deleted.all(status => status == 204) and booked == [201, 201, 201]
  })
}
