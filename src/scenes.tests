// Helpers for the tests that run the real server on a simulated network, disk and clock. A scene
// starts on Monday 2027-03-01, just after 16:00 in Bangkok.
import json
import server/scenarios { Reply, TestClient, anonymous, as_user, checkpoint }
import ./main

pub const settings = ["ADMIN_NAME=root", "ADMIN_PASSWORD=root password"]

pub fn with_server(scene: fn()) { scenarios.run(main.main, settings: settings, scene) }

pub fn scene_time() -> Moment { Moment.from_ms(checkpoint().at) }

pub fn sign_up(name: Str) -> TestClient { enter("/join", name) }

pub fn log_in(name: Str) -> TestClient { enter("/login", name) }

fn enter(path: Str, name: Str) -> TestClient {
  as_user(name).with_login(anonymous().post(path, "name={name}&password={name}+password", :form))
}

// A client with a manager, and a planner in each of two teams. Its routes are below `path`.
pub data Office { path: Text, manager: TestClient, red: TestClient, blue: TestClient }

pub fn open_office(name: Str) -> Office {
  root = log_in("root")
  path = "/clients/{root.post("/clients", json.object().put("name", name).finish()).text_at("id")}"
  manager = sign_up("{name}-manager")
  expect root.put("{path}/people/{name}-manager", `{"role":"manager"}`).status() == 200
  Office {
    path,
    red: add_planner(manager, path, "{name}-red", "red"),
    blue: add_planner(manager, path, "{name}-blue", "blue"),
    manager,
  }
}

pub fn add_planner(manager: TestClient, path: Str, name: Str, team: Str) -> TestClient {
  planner = sign_up(name)
  seat = json.object().put("role", "planner").put("team", team).finish()
  expect manager.put("{path}/people/{name}", seat).status() == 200
  planner
}

// Uploads a list for the red team, from identifiers with spaces between them.
pub fn Office.try_upload(self, people: Str) -> Reply {
  ids: List<Text> = people.words().map(id => Text(id))
  body = json.object().put("name", people).put("recipients", ids).finish()
  @red.post("{@path}/lists", body)
}

// The same, for an upload that has to work. Returns the list's id.
pub fn Office.upload(self, people: Str) -> Text { @try_upload(people).text_at("id") }

// A time in Bangkok, in the month in which a scene starts.
pub fn march_2027(date: Int, time: Str = "10:00") -> Text { in_march(2027, date, time) }

// A time in Bangkok, in a month that's years ahead of a scene's start. The 4th is a Monday.
pub fn march_2030(date: Int, time: Str = "10:00") -> Text { in_march(2030, date, time) }

fn in_march(year: Int, date: Int, time: Str) -> Text {
  "{year}-03-{date.zero_pad(2)}T{time}:00+07:00"
}

fn mailing(list: Str, send_at: Str, priority: Int) -> json.Writer {
  json.object().put("list", list).put("send_at", send_at).put("priority", priority)
}

// Asks for the blue team.
pub fn Office.offer(self, list: Str, send_at: Str, priority: Int = 3) -> Reply {
  @blue.post("{@path}/offers", mailing(list, send_at, priority).finish())
}

pub fn Office.book_as(
  self,
  planner: TestClient,
  list: Str,
  send_at: Str,
  priority: Int = 3,
  accept_reduced: Bool = false,
  name: Str = "Sale",
) -> Reply {
  body = mailing(list, send_at, priority).put("name", name).put("accept_reduced", accept_reduced)
  planner.post("{@path}/bookings", body.finish())
}

// Books for the red team, even if the list is reduced.
pub fn Office.book(self, list: Str, send_at: Str, priority: Int = 3) -> Reply {
  @book_as(@red, list, send_at, priority, accept_reduced: true)
}

pub fn Office.count_bookings(self) -> Int { @blue.get("{@path}/bookings").int_at("bookings.size") }

// The helpers for one booking take this path.
pub fn Office.path_of(self, booked: Reply) -> Text { "{@path}/bookings/{booked.text_at("id")}" }

pub fn fetch(planner: TestClient, path: Str) -> Reply { planner.get("{path}/recipients") }

// Who is included, in JSON.
pub fn Office.includes(self, path: Str) -> Text { fetch(@red, path).json_at("included") }

pub fn freeze(planner: TestClient, path: Str) -> Reply { planner.post("{path}/freeze", "") }

// Freezes it for the red team, which has to work.
pub fn Office.freeze(self, path: Str) { expect freeze(@red, path).status() == 200 }

pub fn move(planner: TestClient, path: Str, send_at: Str, accept_reduced: Bool = false) -> Reply {
  var body = json.object().put("send_at", send_at)
  if accept_reduced { body = body.put("accept_reduced", true) }
  planner.post("{path}/move", body.finish())
}

pub fn Office.set_limits(self, min_gap_minutes: Int, weekly_limit: Int) -> Reply {
  body = json.object().put("min_gap_minutes", min_gap_minutes).put("weekly_limit", weekly_limit)
  @manager.put("{@path}/limits", body.finish())
}

pub fn hours_body(days: Str, from: Str, before: Str, closed_dates: List<Text> = []) -> Text {
  names: List<Text> = days.words().map(day => Text(day))
  json.object()
    .put("days", names)
    .put("from", from)
    .put("before", before)
    .put("closed_dates", closed_dates)
    .finish()
}

pub fn Office.set_hours(self, body: Str) -> Reply { @manager.put("{@path}/hours", body) }

pub fn search(list: Str, from: Str, before: Str, priority: Int = 3) -> json.Writer {
  json.object().put("list", list).put("from", from).put("before", before).put("priority", priority)
}

// Asks for the blue team.
pub fn Office.suggest(self, take asked: json.Writer) -> Reply {
  @blue.post("{@path}/suggestions", asked.finish())
}

pub fn expect_error(reply: Reply, status: Int, code: Str) {
  expect reply.status() == status and reply.text_at("error") == code
}
