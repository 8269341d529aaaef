import json
import tasks
import server/scenarios { day, move_clock, power_loss, set_disk_fault, start, wait }
import ./scenes { Office, fetch, log_in, march_2027, open_office, scene_time, with_server }

test "a booking is answered in Bangkok's time" with scenarios {
  with_server(() => {
    office = open_office("tea")
    booked = office.book(office.upload("a b"), "2027-03-09T20:00:00Z")
    expect booked.status() == 201 and booked.text_at("send_at") == march_2027(10, "03:00")
    expect booked.int_at("included") == 2 and booked.text_at("team") == "red"
    expect office.blue.get(office.path_of(booked)).body == booked.body
  })
}

test "a higher priority takes the contested recipients from an earlier booking" with scenarios {
  with_server(() => {
    office = open_office("tea")
    low = office.book(office.upload("a b c"), march_2027(10), 1)
    high = office.book(office.upload("c d"), march_2027(10), 5)
    expect high.int_at("included") == 2
    now = office.red.get(office.path_of(low))
    expect now.int_at("included") == 2 and now.int_at("omitted") == 1
  })
}

test "a booking has priority 3 and has to be whole, unless it says otherwise" with scenarios {
  with_server(() => {
    office = open_office("tea")
    list = office.upload("a")
    body =
      json.object().put("name", "Sale").put("list", list).put("send_at", march_2027(10)).finish()
    expect office.red.post("{office.path}/bookings", body).int_at("priority") == 3
    again = office.red.post("{office.path}/bookings", body)
    expect again.status() == 409 and again.text_at("error") == "would_be_reduced"
  })
}

test "the calendar is in order of time, and can be narrowed" with scenarios {
  with_server(() => {
    office = open_office("tea")
    list = office.upload("a")
    for date in [20, 2, 10] { _ = office.book(list, march_2027(date)) }
    wait(day)

    all = office.blue.get("{office.path}/bookings")
    expect [0, 1, 2].map(i => all.text_at("bookings.{i}.send_at"))
      == [2, 10, 20].map(date => march_2027(date))
    expect all.text_at("bookings.0.status") == "sent" and all.text_at("bookings.1.status") == "open"

    period = "from=2027-03-10T03:00:00Z&before=2027-03-20T03:00:00Z"
    some_days = office.blue.get("{office.path}/bookings?{period}")
    expect some_days.int_at("bookings.size") == 1 and some_days.contains(march_2027(10))
  })
}

test "a booking needs one of the client's lists, and a future time with an offset" with scenarios {
  with_server(() => {
    office = open_office("tea")
    list = office.upload("a")
    expect office.book(open_office("silk").upload("a"), march_2027(10)).text_at("error")
      == "no_such_list"
    expect office.book(list, march_2027(1)).text_at("error") == "in_the_past"
    expect office.book(list, "2027-03-10T10:00:00").status() == 400
    expect office.book(list, march_2027(10), 6).status() == 400
    expect office.count_bookings() == 0
  })
}

test "a list can't be deleted while a booking uses it" with scenarios {
  with_server(() => {
    office = open_office("tea")
    list = office.upload("a")
    _ = office.book(list, march_2027(10))
    expect office.red.delete("{office.path}/lists/{list}").text_at("error") == "list_in_use"
  })
}

test "each person who is left out has a reason" with scenarios {
  with_server(() => {
    office = open_office("tea")
    _ = office.book(office.upload("near"), march_2027(10, "18:00"))
    busy = office.upload("busy")
    for date in [6, 8, 12] { _ = office.book(busy, march_2027(date)) }

    booked = office.book(office.upload("near free busy"), march_2027(10))
    reply = fetch(office.blue, office.path_of(booked))
    expect reply.json_at("is_final") == "false" and reply.json_at("included") == `["free"]`
    expect reply.int_at("omitted.size") == 2
    expect reply.json_at("omitted.0")
      == `{"id":"busy","reason":"weekly_limit","full_week_from":"2027-03-06T10:00:00+07:00"}`
    expect reply.json_at("omitted.1")
      == `{"id":"near","reason":"minimum_gap","other_mailing_at":"2027-03-10T18:00:00+07:00"}`
  })
}

test "a list isn't called final while a change to it is still being saved" with scenarios {
  with_server(() => {
    office = open_office("tea")
    list = office.upload("a")
    due = scene_time() + 2s
    path = office.path_of(office.book(list, "{due}", 1))

    set_disk_fault(:slow(4s))
    (high, seen) = tasks.all(
      () => office.book(list, "{due + 1h}", 5),
      () => {
        wait(3s)
        fetch(office.blue, path)
      },
    )

    expect high.int_at("included") == 1
    expect seen.json_at("is_final") == "true" and seen.json_at("included") == "[]"
  })
}

test "only its team or a manager freezes or cancels a booking" with scenarios {
  with_server(() => {
    office = open_office("tea")
    list = office.upload("a")
    for allowed in [office.red, office.manager] {
      path = office.path_of(office.book(list, march_2027(10)))
      expect scenes.freeze(office.blue, path).status() == 403
      expect office.blue.delete(path).status() == 403
      expect scenes.freeze(allowed, path).text_at("status") == "frozen"
      expect fetch(office.blue, path).json_at("is_final") == "true"
      expect allowed.delete(path).status() == 204
      expect allowed.delete(path).status() == 404
    }
  })
}

test "a list freezes at its sending time, and stays so if the clock is set back" with scenarios {
  with_server(() => {
    office = open_office("tea")
    list = office.upload("a")
    path = office.path_of(office.book(list, march_2027(2), 1))
    move_clock(day)
    expect office.book(list, march_2027(2, "20:00"), 5).int_at("included") == 0
    expect office.red.delete(path).text_at("error") == "sent"

    move_clock(-day)
    expect office.book(list, march_2027(2), 5).int_at("included") == 0
    expect office.red.get(path).int_at("included") == 1
  })
}

test "a list that was handed out as final stays so if the clock is set back" with scenarios {
  with_server(() => {
    office = open_office("tea")
    list = office.upload("a")
    path = office.path_of(office.book(list, march_2027(2), 1))
    move_clock(day)
    sent = fetch(office.red, path)
    expect sent.json_at("is_final") == "true" and sent.json_at("included") == `["a"]`

    power_loss()
    start([])
    move_clock(-day)
    expect office.book(list, march_2027(2), 5).int_at("included") == 0
    expect fetch(office.red, path).body == sent.body
    expect office.red.delete(path).text_at("error") == "sent"
  })
}

// Books that list for the 5th at 17:00, freezes it, and sets the clock to 17:05.
fn Office.freeze_until_due(self, list: Str) -> Text {
  path = @path_of(@book(list, march_2027(5, "17:00")))
  @freeze(path)
  move_clock(day * 4 + 65m)
  path
}

test "a frozen list that was fetched after its time stays sent if the clock is set back"
    with scenarios {
  with_server(() => {
    office = open_office("tea")
    lone = office.upload("c")
    path = office.freeze_until_due(lone)
    sent = fetch(office.red, path)
    expect sent.json_at("is_final") == "true" and sent.json_at("included") == `["c"]`

    move_clock(-10m)
    if each(false, true) {
      power_loss()
      start([])
    }

    expect office.red.get(path).text_at("status") == "sent"
    for refusal in [scenes.move(office.red, path, march_2027(20)), office.red.delete(path)] {
      expect refusal.status() == 409 and refusal.text_at("error") == "sent"
    }

    again = office.book_as(office.red, lone, march_2027(5, "19:00"))
    expect again.status() == 409 and again.text_at("error") == "would_be_reduced"
  })
}

test "a list stays sent if the clock is set back while its fetch waits" with scenarios {
  with_server(() => {
    office = open_office("tea")
    list = office.upload("a")
    path = office.path_of(office.book(list, "{scene_time() + 2s}"))
    if each(false, true) { office.freeze(path) }

    set_disk_fault(:slow(4s))
    _ = tasks.map_index(3, i => match i {
      0 => { expect office.book(list, march_2027(20)).status() == 201 }
      1 => {
        wait(3s)
        expect fetch(office.blue, path).json_at("is_final") == "true"
      }
      else => {
        wait(3500ms)
        move_clock(-10m)
      }
    })

    expect office.red.get(path).text_at("status") == "sent"
  })
}

test "a frozen list is handed out after its time, whatever is wrong with the disk" with scenarios {
  with_server(() => {
    office = open_office("tea")
    path = office.freeze_until_due(office.upload("c"))
    set_disk_fault(each(:full, :error, :slow(3m)), optional: true)
    planner = office.red.with_timeout(1h)
    for sent in tasks.map_index(3, _ => fetch(planner, path)) {
      expect sent.status() == 200
      expect sent.json_at("is_final") == "true" and sent.json_at("included") == `["c"]`
    }
  })
}

test "while nothing can be saved, only a list that's already frozen is handed out" with scenarios {
  with_server(() => {
    office = open_office("tea")
    open = office.path_of(office.book(office.upload("a"), march_2027(2)))
    frozen = office.path_of(office.book(office.upload("b"), march_2027(2)))
    office.freeze(frozen)
    move_clock(day)

    set_disk_fault(:full)
    expect fetch(office.red, open).status() == 507
    expect fetch(office.red, frozen).json_at("is_final") == "true"

    set_disk_fault(:ok)
    wait(5s)
    expect fetch(office.red, open).json_at("is_final") == "true"
  })
}

test "a sent booking and its list can be deleted after 31 days" with scenarios {
  with_server(() => {
    office = open_office("tea")
    list = office.upload("a")
    path = office.path_of(office.book(list, march_2027(2)))
    move_clock(day * 32)
    planner = log_in("tea-red")
    expect planner.delete(path).status() == 204
    expect planner.delete("{office.path}/lists/{list}").status() == 204
  })
}
