import json
import server/scenarios { day, move_clock, wait }
import ./scenes { expect_error, fetch, log_in, march_2027, open_office, with_server }

test "a booking is answered in Bangkok's time" with scenarios {
  with_server(() => {
    office = open_office("tea")
    booked = office.book(office.upload("a b"), "2027-03-09T20:00:00Z")
    expect booked.status() == 201 and booked.text_at("send_at") == march_2027(10, "03:00")
    expect booked.int_at("included") == 2 and booked.text_at("team") == "red"
    expect office.blue.get(office.path_of(booked)).body == booked.body
  })
}

test "a reduced list is booked only if it's accepted" with scenarios {
  with_server(() => {
    office = open_office("tea")
    _ = office.book(office.upload("a b"), march_2027(10))
    list = office.upload("b c")

    refusal = office.book_as(office.blue, list, march_2027(10))
    expect_error(refusal, 409, "would_be_reduced")
    expect refusal.int_at("offer.included") == 1 and refusal.int_at("offer.omitted") == 1
    expect office.count_bookings() == 1

    clear = office.book_as(office.blue, list, refusal.text_at("offer.clear_time"))
    expect clear.int_at("included") == 2
  })
}

test "a higher priority takes the contested recipients from an earlier booking" with scenarios {
  with_server(() => {
    office = open_office("tea")
    low = office.book(office.upload("a b c"), march_2027(10), 1)
    high = office.book(office.upload("c d"), march_2027(10), 5)
    expect high.int_at("included") == 2
    now = office.red.get(office.path_of(low))
    expect now.int_at("included") == 2 and now.int_at("omitted") == 1
  })
}

test "a booking has priority 3 and has to be whole, unless it says otherwise" with scenarios {
  with_server(() => {
    office = open_office("tea")
    list = office.upload("a")
    body =
      json.object().put("name", "Sale").put("list", list).put("send_at", march_2027(10)).finish()
    expect office.red.post("{office.path}/bookings", body).int_at("priority") == 3
    again = office.red.post("{office.path}/bookings", body)
    expect_error(again, 409, "would_be_reduced")
  })
}

test "the calendar is in order of time, and can be narrowed" with scenarios {
  with_server(() => {
    office = open_office("tea")
    list = office.upload("a")
    for date in [20, 2, 10] { _ = office.book(list, march_2027(date)) }
    wait(day)

    all = office.blue.get("{office.path}/bookings")
    expect [0, 1, 2].map(i => all.text_at("bookings.{i}.send_at"))
      == [2, 10, 20].map(date => march_2027(date))
    expect all.text_at("bookings.0.status") == "sent" and all.text_at("bookings.1.status") == "open"

    period = "from=2027-03-10T03:00:00Z&before=2027-03-20T03:00:00Z"
    some_days = office.blue.get("{office.path}/bookings?{period}")
    expect some_days.int_at("bookings.size") == 1 and some_days.contains(march_2027(10))
  })
}

test "a booking needs one of the client's lists, and a future time with an offset" with scenarios {
  with_server(() => {
    office = open_office("tea")
    list = office.upload("a")
    expect office.book(open_office("silk").upload("a"), march_2027(10)).text_at("error")
      == "no_such_list"
    expect office.book(list, march_2027(1)).text_at("error") == "in_the_past"
    expect office.book(list, "2027-03-10T10:00:00").status() == 400
    expect office.book(list, march_2027(10), 6).status() == 400
    expect office.count_bookings() == 0
  })
}

test "only its team or a manager freezes or cancels a booking" with scenarios {
  with_server(() => {
    office = open_office("tea")
    list = office.upload("a")
    for allowed in [office.red, office.manager] {
      path = office.path_of(office.book(list, march_2027(10)))
      expect scenes.freeze(office.blue, path).status() == 403
      expect office.blue.delete(path).status() == 403
      expect scenes.freeze(allowed, path).text_at("status") == "frozen"
      expect fetch(office.blue, path).json_at("is_final") == "true"
      expect allowed.delete(path).status() == 204
      expect allowed.delete(path).status() == 404
    }
  })
}

test "a list freezes at its sending time, and stays so if the clock is set back" with scenarios {
  with_server(() => {
    office = open_office("tea")
    list = office.upload("a")
    path = office.path_of(office.book(list, march_2027(2), 1))
    move_clock(day)
    expect office.book(list, march_2027(2, "20:00"), 5).int_at("included") == 0
    expect office.red.delete(path).text_at("error") == "sent"

    move_clock(-day)
    expect office.book(list, march_2027(2), 5).int_at("included") == 0
    expect office.red.get(path).int_at("included") == 1
  })
}

test "a sent booking and its list can be deleted after 31 days" with scenarios {
  with_server(() => {
    office = open_office("tea")
    list = office.upload("a")
    path = office.path_of(office.book(list, march_2027(2)))
    move_clock(day * 32)
    planner = log_in("tea-red")
    expect planner.delete(path).status() == 204
    expect planner.delete("{office.path}/lists/{list}").status() == 204
  })
}
