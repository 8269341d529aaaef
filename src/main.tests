// Tests that find each route by themselves.
import server/access_test { Customer }
import server/request_search
import server/scenarios
import server/two_worlds
import ./scenes {
  Office, add_planner, hours_body, log_in, march_2027, move, open_office, search, sign_up,
  with_server,
}

fn office_hours() -> Text {
  hours_body("mon tue wed thu fri sat sun", "09:00", "20:00", ["2027-04-13", "2027-04-14"])
}

fn set_up_customer(name: Str) -> Customer {
  office = open_office(name)
  for day in "mon tue wed thu fri sat sun".words() {
    expect office.set_hours(hours_body(day, "09:00", "20:00")).status() == 200
  }

  expect office.set_hours(office_hours()).status() == 200
  _ = office.upload("{name}-a {name}-b")
  list = office.upload("{name}-b {name}-c")
  booking = office.book(list, march_2027(10)).text_at("id")
  expect move(office.red, "{office.path}/bookings/{booking}", march_2027(11)).status() == 200
  asked = search(list, march_2027(10), march_2027(11)).put("instead_of", booking)
  expect office.red.post("{office.path}/suggestions", asked.finish()).status() == 200
  spare = add_planner(office.manager, office.path, "{name}-spare", "red")
  removal = office.manager.new_request("DELETE", "{office.path}/people/{name}-spare", "")
  Customer {
    people: [office.manager, office.red],
    staff: [log_in("root")],
    staff_only: ["POST /clients"],
    leavers: [(spare, removal)],
    refused: [
      (office.red, "PUT DELETE /clients/:client/people/*"),
      (office.red, "PUT /clients/:client/limits"),
      (office.red, "PUT /clients/:client/hours"),
    ],
  }
}

test "each route keeps clients apart" with scenarios {
  set_time_limit(5m)

  // Accounts belong to the agency, so one person can be given a seat at several clients.
  exceptions: List<access_test.Exception> = [
    :shared_input("PUT /clients/:client/people/:name", "name"),
  ]
  access_test.run(with_server, set_up_customer, exceptions)
}

// The two clients share their identifiers, so a limit that reached across them would show too. The
// test tries each pair of the scene's words in each route, so the scene is kept small.
test "another client can't tell that there's a booking" with scenarios {
  set_time_limit(5m)
  two_worlds.run(with_server, worlds => {
    (root, ann) = (log_in("root"), sign_up("ann"))
    [tea, silk] = [root, ann].map(member => {
      path = "/clients/{root.post("/clients", `{"name":"a"}`).text_at("id")}"
      Office { path, manager: member, red: member, blue: member }
    }) else panic("there are two")

    expect root.put("{silk.path}/people/ann", `{"role":"manager"}`).status() == 200
    expect silk.set_hours(office_hours()).status() == 200
    _ = worlds.secretly(
      owner: root,
      outsiders: [ann],
      () => tea.book(tea.upload("a"), march_2027(10)),
    )
    list = silk.upload("a")
    expect silk.suggest(search(list, march_2027(10), march_2027(11)))
        .text_at("suggestions.0.send_at")
      == march_2027(10)
    expect silk.book(list, march_2027(10)).int_at("included") == 1
  })
}

// This fails if a generated request breaks a rule in state.stet, causes a panic or gets a 500.
test "no sequence of requests breaks a rule" (seed: request_search.Seed) with scenarios {
  request_search.run(with_server, seed, set_up_customer)
}
