// The whole body of each kind of refusal, so that a field can't come or go unnoticed.
import json
import server/scenarios { Reply, day, move_clock }
import ./scenes { hours_body, march_2027, march_2030, move, open_office, with_server }

fn body_of(code: Str, message: Str) -> json.Writer {
  json.object().put("error", code).put("message", message)
}

fn expect_refusal(reply: Reply, status: Int, take body: json.Writer) {
  expect reply.status() == status and reply.body == body.finish()
}

test "a frozen conflict names a booking if it's about limits, and a clear time if it's about a move"
    with scenarios {
  with_server(() => {
    office = open_office("tea")
    list = office.upload("a")
    (first, second) = (office.book(list, march_2030(5)), office.book(list, march_2030(6)))
    for booked in [first, second] { office.freeze(office.path_of(booked)) }

    limits = body_of(
      "frozen_conflict",
      "A frozen list would break these limits. Cancel it, or wait until it's sent.",
    )

    expect_refusal(office.set_limits(2_880, 3), 409, limits.put("booking", second.text_at("id")))

    moving = body_of(
      "frozen_conflict",
      "Its list is frozen, and would lose recipients. Move it to a clear time, or cancel it.",
    )

    refusal = move(office.red, office.path_of(second), march_2030(5, "12:00"))
    expect_refusal(refusal, 409, moving.put("clear_time", march_2030(6)))
  })
}

test "a refusal about the hours names the bookings outside them, or a clear time" with scenarios {
  with_server(() => {
    office = open_office("tea")
    list = office.upload("a")
    booked = office.book(list, march_2030(5))
    conflict = body_of(
      "hours_conflict",
      "Some bookings would be outside these hours. Cancel them, or wait until they're sent.",
    )

    mondays = office.set_hours(hours_body("mon", "09:00", "20:00"))
    expect_refusal(mondays, 409, conflict.put("bookings", List.filled(1, booked.text_at("id"))))

    expect office.set_hours(hours_body("tue", "09:00", "20:00")).status() == 200
    for refusal in [
      office.offer(list, march_2030(6)),
      office.book(list, march_2030(6)),
      move(office.red, office.path_of(booked), march_2030(6)),
    ] {
      outside = body_of(
        "outside_hours",
        "That's outside the client's sending hours. Book the clear time, or another inside.",
      )

      expect_refusal(refusal, 409, outside.put("clear_time", march_2030(12, "09:00")))
    }
  })
}

// Of a list of two, one person has another mailing on the 5th.
fn reduced_body(advice: Str) -> json.Writer {
  offer = json.object()
    .put("is_clear", false)
    .put("clear_time", march_2030(6))
    .put("included", 1)
    .put("omitted", 1)
    .put("takes_from", List<Text>())

  body_of("would_be_reduced", "Some recipients would be left out. {advice}").object("offer", offer)
}

test "a list that would be reduced gets an offer, and advice that fits the request" with scenarios {
  with_server(() => {
    office = open_office("tea")
    _ = office.book(office.upload("a"), march_2030(5))
    (list, noon) = (office.upload("a b"), march_2030(5, "12:00"))
    advice = "Book the clear time, or set accept_reduced."
    expect_refusal(office.book_as(office.red, list, noon), 409, reduced_body(advice))

    path = office.path_of(office.book(list, march_2030(5)))
    if_open = "Move it to the clear time, or set accept_reduced."
    expect_refusal(move(office.red, path, noon), 409, reduced_body(if_open))

    office.freeze(path)
    if_frozen =
      "Its list is frozen, so accept_reduced covers only those whom it already leaves out."
    expect_refusal(move(office.red, path, noon), 409, reduced_body(if_frozen))
  })
}

test "the other refusals have just a code and a message" with scenarios {
  with_server(() => {
    office = open_office("tea")
    list = office.upload("a")
    path = office.path_of(office.book(list, march_2027(2)))
    move_clock(day)

    no_list = body_of("no_such_list", "This client has no such list.")
    expect_refusal(office.book("unknown", march_2027(5)), 404, no_list)
    past = body_of("in_the_past", "The sending time has passed.")
    expect_refusal(office.book(list, march_2027(2)), 400, past)
    sent = body_of("sent", "That mailing has been sent.")
    expect_refusal(move(office.red, path, march_2027(5)), 409, sent)
    kept = body_of("sent", "A sent mailing is kept for 31 days, to count toward the limits.")
    expect_refusal(office.red.delete(path), 409, kept)
  })
}
