// Moving a booking on the server.
import json
import time
import server/scenarios { Reply, move_clock, power_loss, start }
import ./scenes {
  Office, add_planner, expect_error, fetch, freeze, hours_body, log_in, march_2027, march_2030,
  move, open_office, scene_time, with_server,
}

fn Office.calendar(self) -> Text { @red.get("{@path}/bookings").body }

test "two teams' moves share recipients out afresh, and a refused one changes nothing"
    with scenarios {
  with_server(() => {
    office = open_office("tea")
    crm = add_planner(office.manager, office.path, "crm", "CRM")
    promo = add_planner(office.manager, office.path, "promo", "Promo")
    expect office.set_hours(hours_body("mon tue wed thu fri", "09:00", "20:00")).status() == 200
    bookings = "{office.path}/bookings"
    booked = office.book_as(crm, office.upload("a b c"), march_2030(5))
    news = office.path_of(booked)
    winback = office.path_of(office.book_as(promo, office.upload("a b d"), march_2030(7)))

    // Its old time doesn't count, and nothing else about it changes.
    moved = move(office.manager, news, march_2030(5, "15:00"))
    expect moved.status() == 200
    expect moved.body == booked.body.replace(march_2030(5), march_2030(5, "15:00"))
    expect moved.text_at("team") == "CRM" and moved.int_at("priority") == 3
    expect moved.text_at("status") == "open" and moved.int_at("included") == 3
    power_loss()
    start([])
    expect crm.get(bookings).int_at("bookings.size") == 2 and crm.get(news).body == moved.body

    // A move that would leave someone out is refused.
    reduced = move(crm, news, march_2030(7, "09:00"))
    expect_error(reduced, 409, "would_be_reduced")
    expect reduced.int_at("offer.included") == 1 and reduced.int_at("offer.omitted") == 2
    expect reduced.json_at("offer.takes_from") == "[]"
    expect reduced.text_at("offer.clear_time") == march_2030(8)
    expect crm.get(news).body == moved.body

    // At equal priority, it now comes last.
    expect move(crm, news, march_2030(7, "09:00"), accept_reduced: true).status() == 200
    expect office.includes(news) == `["c"]` and office.includes(winback) == `["a","b","d"]`
    for i, person in ["a", "b"] {
      omission = json.object().put("id", person).put("reason", "minimum_gap")
      expect fetch(crm, news).json_at("omitted.{i}")
        == omission.put("other_mailing_at", march_2030(7)).finish()
    }

    // A move to the time that it has keeps its place.
    expect move(promo, winback, "2030-03-07T03:00:00Z").status() == 200
    expect office.includes(news) == `["c"]` and office.includes(winback) == `["a","b","d"]`

    // Moving away gives recipients back.
    away = move(promo, winback, march_2030(11))
    expect away.status() == 200 and away.int_at("included") == 3
    expect office.includes(news) == `["a","b","c"]`

    // Refusals change nothing.
    before = office.calendar()
    saturday = move(promo, winback, march_2030(9))
    expect_error(saturday, 409, "outside_hours")
    expect saturday.text_at("clear_time") == march_2030(11, "09:00")
    past = move(promo, winback, "2020-03-04T10:00:00+07:00")
    expect_error(past, 400, "in_the_past")
    expect move(promo, news, march_2030(13)).status() == 403
    expect move(promo, "{bookings}/unknown", march_2030(13)).status() == 404
    expect office.calendar() == before

    // A higher priority takes recipients without `accept_reduced`.
    vip = office.book_as(office.manager, office.upload("a"), march_2030(14), 5)
    taking = move(office.manager, office.path_of(vip), march_2030(11, "12:00"))
    expect taking.status() == 200 and taking.int_at("included") == 1
    expect office.includes(winback) == `["b","d"]`

    // A frozen booking moves, until it's sent.
    solo = office.path_of(office.book_as(crm, office.upload("e"), march_2030(12)))
    expect freeze(crm, solo).status() == 200
    frozen = move(crm, solo, march_2030(13))
    expect frozen.status() == 200 and frozen.text_at("status") == "frozen"
    expect frozen.int_at("included") == 1
    due = time.parse(march_2030(13)) else panic("that's a time")
    move_clock(due - scene_time())
    late = move(log_in("crm"), solo, march_2030(15))
    expect_error(late, 409, "sent")
  })
}

test "a move needs a time that a booking could have, and the booking's team" with scenarios {
  with_server(() => {
    office = open_office("tea")
    list = office.upload("a")
    path = office.path_of(office.book(list, march_2027(10)))
    managers = office.book_as(office.manager, list, march_2027(20))
    before = office.calendar()
    for send_at in ["2027-03-11T10:00:00", "9999-01-01T00:00:00Z"] {
      refusal = move(office.red, path, send_at)
      expect refusal.status() == 400 and refusal.body == office.book(list, send_at).body
    }

    expect office.red.post("{path}/move", `{"accept_reduced":true}`).status() == 400
    expect move(office.blue, path, march_2027(10)).status() == 403
    expect move(office.red, office.path_of(managers), march_2027(21)).status() == 403
    expect office.calendar() == before
  })
}

test "a list that was handed out as final is the same wherever it's moved" with scenarios {
  with_server(() => {
    office = open_office("tea")
    _ = office.book(office.upload("a"), march_2027(10))
    path = office.path_of(office.book(office.upload("a b"), march_2027(10)))
    _ = office.book(office.upload("b"), march_2027(20))
    office.freeze(path)
    (final, before) = (fetch(office.red, path).body, office.calendar())

    // Booking it again on the 20th would gain a, and lose b.
    expect move(office.red, path, march_2027(20)).text_at("error") == "frozen_conflict"
    refusal = move(office.red, path, march_2027(20), accept_reduced: true)
    expect_error(refusal, 409, "frozen_conflict")
    expect refusal.text_at("message").contains("frozen")

    // The 15th is clear, but a stays left out.
    reduced = move(office.red, path, march_2027(15))
    expect reduced.text_at("error") == "would_be_reduced" and reduced.int_at("offer.omitted") == 1
    expect office.calendar() == before
    expect move(office.red, path, march_2027(15), accept_reduced: true).text_at("send_at")
      == march_2027(15)
    power_loss()
    start([])
    expect fetch(office.red, path).body == final
  })
}

// Pair is on the 5th, so News freezes with just c. Returns News's path.
fn Office.freeze_news(self) -> Text {
  _ = @book(@upload("a b"), march_2030(5))
  news = @path_of(@book(@upload("a b c"), march_2030(5, "12:00")))
  @freeze(news)
  expect @includes(news) == `["c"]`
  news
}

fn expect_frozen_conflict(reply: Reply, clear_time: Str) {
  expect_error(reply, 409, "frozen_conflict")
  expect reply.text_at("clear_time") == clear_time and not reply.contains(`"offer"`)
}

test "a frozen list that would lose a recipient gets a clear time, and no offer" with scenarios {
  with_server(() => {
    office = open_office("tea")
    news = office.freeze_news()
    lone = office.path_of(office.book(office.upload("c"), march_2030(20)))
    for accept_reduced in [false, true] {
      refusal = move(office.red, news, march_2030(20, "12:00"), accept_reduced)
      expect_frozen_conflict(refusal, march_2030(21))
    }

    expect move(office.red, news, march_2030(21), accept_reduced: true).status() == 200
    expect office.includes(news) == `["c"]` and office.includes(lone) == `["c"]`
  })
}

test "a frozen list that would keep its recipients gets an offer that holds" with scenarios {
  with_server(() => {
    office = open_office("tea")
    news = office.freeze_news()
    _ = office.book(office.upload("a b"), march_2030(20))
    reduced = move(office.red, news, march_2030(20, "12:00"))
    expect_error(reduced, 409, "would_be_reduced")
    expect reduced.int_at("offer.included") == 1 and reduced.int_at("offer.omitted") == 2
    expect reduced.json_at("offer.takes_from") == "[]"
    expect move(office.red, news, march_2030(20, "12:00"), accept_reduced: true).status() == 200
    expect office.includes(news) == `["c"]`
  })
}

test "a whole frozen list moves in on a lower priority, and not on an equal one" with scenarios {
  with_server(() => {
    office = open_office("tea")
    (lone, priority) = (office.upload("c"), each(3, 1))
    frozen = office.path_of(office.book(lone, march_2030(5)))
    office.freeze(frozen)
    second = office.path_of(office.book(lone, march_2030(10), priority))
    reply = move(office.red, frozen, march_2030(10, "12:00"))
    if priority == 3 {
      expect_frozen_conflict(reply, march_2030(11))
    } else {
      expect reply.status() == 200 and office.includes(second) == "[]"
    }
  })
}
