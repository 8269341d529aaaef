// Suggestions on the server.
import json
import server/scenarios { Reply, day, move_clock }
import ./sample_calendar { Sample }
import ./scenes { expect_error, log_in, march_2027, march_2030, open_office, search, with_server }

// Each suggestion's time, and how many it affects, includes and omits.
fn summary(reply: Reply) -> List<(Text, Int, Int, Int)> {
  List.filled_by(reply.int_at("suggestions.size"), i => {
    it = "suggestions.{i}"
    (
      reply.text_at("{it}.send_at"),
      reply.int_at("{it}.affected"),
      reply.int_at("{it}.included"),
      reply.int_at("{it}.omitted"),
    )
  })
}

// For Winback, from one midnight to another.
fn Sample.search(self, from: Int, before: Int, priority: Int) -> json.Writer {
  search(@winback, march_2030(from, "00:00"), march_2030(before, "00:00"), priority)
}

test "the five best days are suggested, by fewest affected and then earliest" with scenarios {
  with_server(() => {
    scene = sample_calendar.with_hours()
    reply = scene.office.suggest(scene.search(5, 13, priority: 2))
    expect summary(reply) == [
      (march_2030(6, "10:15"), 0, 3, 0),
      (march_2030(7, "09:00"), 0, 3, 0),
      (march_2030(8, "09:00"), 1, 2, 1),
      (march_2030(12, "09:00"), 1, 2, 1),
      (march_2030(5, "09:00"), 2, 1, 2),
    ]

    for i in 0..5 { expect reply.json_at("suggestions.{i}.takes_from") == "[]" }

    clear = [
      march_2030(4, "09:00"),
      march_2030(6, "10:15"),
      march_2030(7, "09:00"),
      march_2030(13, "15:00"),
      march_2030(14, "09:00"),
    ]
    expect summary(scene.office.suggest(scene.search(4, 16, priority: 2)))
      == clear.map(time => (copy time, 0, 3, 0))
  })
}

test "a suggestion counts those who would lose another mailing, and saves nothing" with scenarios {
  with_server(() => {
    scene = sample_calendar.with_hours()
    reply = scene.office.suggest(scene.search(5, 6, priority: 5))
    expect summary(reply) == [(march_2030(5, "09:00"), 2, 3, 0)]
    expect reply.int_at("suggestions.0.takes_from.size") == 1
    expect reply.text_at("suggestions.0.takes_from.0.booking") == scene.news.text_at("id")
    expect reply.int_at("suggestions.0.takes_from.0.recipients") == 2
    expect scene.office.red.get(scene.office.path_of(scene.news)).int_at("included") == 3
  })
}

test "a window may have no time inside the hours, and lasts for up to 31 days" with scenarios {
  with_server(() => {
    Sample { office, winback, .. } = sample_calendar.with_hours()
    closed = office.suggest(search(winback, march_2030(9, "00:00"), march_2030(12, "09:00")))
    expect closed.status() == 200 and closed.json_at("suggestions") == "[]"

    from = march_2030(1, "00:00")
    expect office.suggest(search(winback, from, "2030-04-01T00:00:00+07:00")).status() == 200
    for before in ["2030-04-01T00:00:01+07:00", from, "2030-02-28T00:00:00+07:00"] {
      expect office.suggest(search(winback, from, before)).status() == 400
    }
  })
}

test "a better time for a booking is found as if it were canceled, and it isn't" with scenarios {
  with_server(() => {
    scene = sample_calendar.with_hours()
    office = scene.office
    held = office.book(scene.winback, march_2030(6, "09:00"), 2)
    path = office.path_of(held)
    expect office.includes(path) == `["d"]`
    if each(false, true) { office.freeze(path) }

    expect summary(office.suggest(scene.search(6, 7, priority: 2)))
      == [(march_2030(6, "10:15"), 1, 2, 1)]
    instead = scene.search(6, 7, priority: 2).put("instead_of", held.text_at("id"))
    expect summary(office.suggest(instead)) == [(march_2030(6, "10:15"), 0, 3, 0)]
    expect office.includes(path) == `["d"]`
  })
}

test "suggestions need the client's own list, and replace only its own unsent booking"
    with scenarios {
  with_server(() => {
    (office, silk) = (open_office("tea"), open_office("silk"))
    (list, theirs) = (office.upload("a"), silk.upload("a"))
    expect office.suggest(search(theirs, march_2027(10), march_2027(11))).text_at("error")
      == "no_such_list"

    asked = search(list, march_2027(10), march_2027(11))
    unknown = silk.book(theirs, march_2027(10)).text_at("id")
    expect office.suggest(search(list, march_2027(10), march_2027(11)).put("instead_of", unknown))
        .status()
      == 404

    // After 31 days it could be deleted, but it's no less sent.
    sent = office.book(list, march_2027(2)).text_at("id")
    move_clock(day * each(1, 40))
    reply =
      log_in("tea-red").post("{office.path}/suggestions", asked.put("instead_of", sent).finish())
    expect_error(reply, 409, "sent")
  })
}

test "only a time that can be booked is suggested" with scenarios {
  with_server(() => {
    office = open_office("tea")
    list = office.upload("a")
    expect summary(office.suggest(search(list, "2027-02-20T00:00:00Z", "2027-03-01T17:00:00Z")))
      == [("2027-03-01T16:15:00+07:00", 0, 1, 0)]
    expect summary(office.suggest(search(list, "9998-12-31T23:40:00Z", "9999-01-20T00:00:00Z")))
      == [("9999-01-01T06:45:00+07:00", 0, 1, 0)]
    for (from, before) in [
      ("0000-01-01T00:00:00Z", "0000-01-02T00:00:00Z"),
      ("9999-12-30T00:00:00Z", "9999-12-31T23:59:59Z"),
    ] {
      expect summary(office.suggest(search(list, from, before))) == []
    }
  })
}
