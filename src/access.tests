import server/scenarios
import ./scenes { expect_error, freeze, hours_body, march_2030, move, open_office, with_server }

test "a planner is told whether they're in the wrong team, or not a manager" with scenarios {
  with_server(() => {
    office = open_office("tea")
    (list, outsider) = (office.upload("a"), office.blue)
    path = office.path_of(office.book(list, march_2030(5)))
    for refusal in [
      freeze(outsider, path),
      move(outsider, path, march_2030(6)),
      outsider.delete(path),
      outsider.delete("{office.path}/lists/{list}"),
    ] {
      expect_error(refusal, 403, "not_your_team")
    }

    for refusal in [
      outsider.put("{office.path}/limits", `{"min_gap_minutes":0,"weekly_limit":1}`),
      outsider.put("{office.path}/hours", hours_body("tue", "09:00", "20:00")),
      outsider.put("{office.path}/people/tea-blue", `{"role":"manager"}`),
    ] {
      expect_error(refusal, 403, "not_manager")
    }
  })
}
