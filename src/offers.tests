import json
import server/scenarios
import ./scenes { march_2027, march_2030, open_office, search, with_server }

test "an offer has a reduced list and a clear time, and books nothing" with scenarios {
  with_server(() => {
    office = open_office("tea")
    _ = office.book(office.upload("a b"), march_2027(10))
    list = office.upload("b c")

    reply = office.offer(list, march_2027(10))
    expect reply.json_at("is_clear") == "false" and reply.text_at("clear_time") == march_2027(11)
    expect reply.json_at("recipients.included") == `["c"]` and reply.json_at("takes_from") == "[]"
    expect reply.text_at("recipients.omitted.0.id") == "b"

    later = office.offer(list, march_2027(11))
    expect later.json_at("is_clear") == "true" and later.int_at("included") == 2
    expect office.count_bookings() == 1
  })
}

test "an offer says what a higher priority would take from others" with scenarios {
  with_server(() => {
    office = open_office("tea")
    low = office.book(office.upload("a b c"), march_2027(10))
    reply = office.offer(office.upload("b c d"), march_2027(10), 5)
    expect reply.int_at("omitted") == 0 and reply.json_at("is_clear") == "false"
    expect reply.text_at("takes_from.0.booking") == low.text_at("id")
    expect reply.int_at("takes_from.0.recipients") == 2
    expect office.red.get(office.path_of(low)).int_at("included") == 3
  })
}

test "a time is refused if its clear time could be too late to write down" with scenarios {
  with_server(() => {
    office = open_office("tea")
    list = office.upload("a")
    expect office.book(list, "9999-12-31T10:00:00Z").status() == 400

    last = "9998-12-31T23:59:59Z"
    expect office.book(list, last).status() == 201
    reply = office.offer(list, last)
    expect reply.text_at("clear_time") == "9999-01-02T06:59:59+07:00"
  })
}

test "an offer and a suggestion name what they take from, by priority" with scenarios {
  with_server(() => {
    office = open_office("tea")
    low = office.book_as(office.red, office.upload("a b"), march_2030(5), 1, name: "Low")
    mid = office.book_as(office.red, office.upload("c"), march_2030(5, "11:00"), 2, name: "Mid")
    losses = [(mid, "Mid", 1), (low, "Low", 2)].map(((booked, name, recipients)) => {
      json.object()
        .put("booking", booked.text_at("id"))
        .put("name", name)
        .put("recipients", recipients)
        .finish()
    })

    (list, noon) = (office.upload("a b c d"), march_2030(5, "12:00"))
    offered = office.offer(list, noon)
    expect offered.int_at("included") == 4 and offered.json_at("is_clear") == "false"
    expect offered.text_at("clear_time") == march_2030(6, "11:00")
    expect offered.json_at("takes_from") == "[{losses.join(",")}]"

    found = office.suggest(search(list, noon, march_2030(5, "12:15")))
    expect found.int_at("suggestions.size") == 1 and found.text_at("suggestions.0.send_at") == noon
    expect found.int_at("suggestions.0.affected") == 3
      and found.int_at("suggestions.0.included") == 4
    expect found.json_at("suggestions.0.takes_from") == offered.json_at("takes_from")
  })
}
