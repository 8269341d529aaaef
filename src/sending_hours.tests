// Sending hours on the server.
import json
import server/scenarios { Reply, day, move_clock, power_loss, start }
import ./sample_calendar { Sample, weekdays }
import ./scenes {
  expect_error, hours_body, log_in, march_2027, march_2030, open_office, with_server,
}

fn Sample.offer(self, send_at: Str, priority: Int = 3) -> Reply {
  @office.offer(@winback, send_at, priority)
}

test "hours are refused while a booking is outside them, and are kept once set" with scenarios {
  with_server(() => {
    Sample { office, solo, .. } = sample_calendar.book()
    all_week = hours_body("mon tue wed thu fri sat sun", "00:00", "24:00")
    expect office.red.get(office.path).json_at("hours") == all_week

    refusal = office.set_hours(weekdays())
    expect_error(refusal, 409, "hours_conflict")
    expect refusal.json_at("bookings") == json.encode([solo.text_at("id")])
    expect office.red.get(office.path).json_at("hours") == all_week

    expect office.red.delete(office.path_of(solo)).status() == 204
    tidy = hours_body("mon tue wed thu fri", "09:00", "20:00", ["2030-03-11"])
    reply = office.set_hours(weekdays())
    expect reply.status() == 200 and reply.body == tidy

    power_loss()
    start([])
    expect office.red.get(office.path).json_at("hours") == tidy
  })
}

test "only a manager sets the hours, and only valid ones" with scenarios {
  with_server(() => {
    office = open_office("tea")
    expect office.red.put("{office.path}/hours", weekdays()).status() == 403
    for body in [
      hours_body("mon", "09:10", "20:00"),
      hours_body("mon", "20:00", "09:00"),
      hours_body("", "09:00", "20:00"),
      hours_body("mon", "09:00", "20:00", ["2030-02-30"]),
      `{"from":"09:00","before":"20:00","closed_dates":[]}`,
      `{"days":["mon"],"before":"20:00","closed_dates":[]}`,
      `{"days":["mon"],"from":"09:00","closed_dates":[]}`,
      `{"days":["mon"],"from":"09:00","before":"20:00"}`,
    ] {
      expect office.set_hours(body).status() == 400
    }
  })
}

test "a time outside the hours is refused with a clear time, whoever asks" with scenarios {
  with_server(() => {
    scene = sample_calendar.with_hours()
    early = scene.offer(march_2030(4, "08:59"))
    expect_error(early, 409, "outside_hours")
    expect early.text_at("clear_time") == march_2030(4, "09:00")
    expect scene.offer("2030-03-04T02:00:00Z").json_at("is_clear") == "true"

    (root, closing) = (log_in("root"), march_2030(8, "20:00"))
    late = scene.office.book_as(root, scene.winback, closing, 5, accept_reduced: true)
    expect_error(late, 409, "outside_hours")
    expect late.text_at("clear_time") == march_2030(13, "15:00")
    expect scene.offer("2020-03-04T08:00:00+07:00").text_at("error") == "in_the_past"
  })
}

test "a clear time is inside the hours, and needn't be a quarter hour" with scenarios {
  with_server(() => {
    scene = sample_calendar.with_hours()
    friday = scene.offer(march_2030(8, "12:00"), 2)
    expect friday.int_at("included") == 2 and friday.int_at("omitted") == 1
    expect friday.text_at("clear_time") == march_2030(13, "15:00")
    expect scene.offer(march_2030(6, "09:00"), 2).text_at("clear_time") == march_2030(6, "10:05")
  })
}

test "a booking that has gone doesn't stop new hours, even if the clock is set back"
    with scenarios {
  with_server(() => {
    office = open_office("tea")
    path = office.path_of(office.book(office.upload("a"), march_2027(2)))
    move_clock(day)
    expect office.set_hours(hours_body("sun", "09:00", "20:00")).status() == 200
    move_clock(-day)
    expect office.red.get(path).text_at("status") == "sent"
  })
}
