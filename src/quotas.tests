// Quotas that are filled through the routes.
import time
import server/scenarios
import ./scenes { expect_error, hours_body, march_2030, open_office, search, with_server }

test "a calendar with 1,000 unsent bookings is full, unless a suggestion replaces one"
    with scenarios {
  set_time_limit(5m)
  with_server(() => {
    office = open_office("tea")
    expect office.set_hours(hours_body("mon tue wed thu fri", "09:00", "20:00")).status() == 200
    list = office.upload("a")
    monday = time.parse(march_2030(4)) else panic("that's a time")
    ids = List.filled_by(1_000, n => office.book(list, "{monday + 168h * n}").text_at("id"))

    (from, before) = (march_2030(6), march_2030(6, "11:00"))
    expect_error(office.book(list, from), 409, "quota")
    expect_error(office.offer(list, from), 409, "quota")
    expect_error(office.suggest(search(list, from, before)), 409, "quota")
    instead = office.suggest(search(list, from, before).put("instead_of", ids[0]))
    expect instead.int_at("suggestions.size") == 1
      and instead.text_at("suggestions.0.send_at") == from

    saturday = office.book(list, march_2030(9))
    expect_error(saturday, 409, "outside_hours")
    expect saturday.text_at("clear_time") == march_2030(12)
  })
}

test "a client with 1,000 lists has room for another once it deletes one" with scenarios {
  set_time_limit(5m)
  with_server(() => {
    office = open_office("tea")
    ids = List.filled_by(1_000, _ => office.upload("a"))
    expect_error(office.try_upload("a"), 409, "quota")
    expect office.red.delete("{office.path}/lists/{ids[0]}").status() == 204
    expect office.try_upload("a").status() == 201
  })
}
