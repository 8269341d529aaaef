// Tests that find each route by themselves, and tests of crashes and races.
import server/access_test { Customer }
import server/request_search
import server/scenarios
import ./scenes { add_planner, log_in, march, open_office, with_server }

fn set_up_customer(name: Str) -> Customer {
  office = open_office(name)
  _ = office.upload("{name}-a {name}-b")
  _ = office.book(office.upload("{name}-b {name}-c"), march(10))
  spare = add_planner(office.manager, office.path, "{name}-spare", "red")
  removal = office.manager.new_request("DELETE", "{office.path}/people/{name}-spare", "")
  Customer {
    people: [office.manager, office.red],
    staff: [log_in("root")],
    staff_only: ["POST /clients"],
    leavers: [(spare, removal)],
    refused: [
      (office.red, "PUT DELETE /clients/:client/people/*"),
      (office.red, "PUT /clients/:client/limits"),
    ],
  }
}

test "each route keeps clients apart" with scenarios {
  set_time_limit(5m)

  // Accounts belong to the agency, so one person can be given a seat at several clients.
  exceptions: List<access_test.Exception> = [
    :shared_input("PUT /clients/:client/people/:name", "name"),
  ]
  access_test.run(with_server, set_up_customer, exceptions)
}

// This fails if a generated request breaks a rule in state.stet, causes a panic or gets a 500.
test "no sequence of requests breaks a rule" (seed: request_search.Seed) with scenarios {
  request_search.run(with_server, seed, set_up_customer)
}
