// Tries the built server on the longest list of the longest identifiers, and kills it halfway.
// It also sends bursts of offers and suggestions, which take no time in a simulation.
// slow/full_quota.py fills a whole client's quotas.
import exec
import json { Json }
import settings
import tasks
import web

data Login is Json { name: Text, password: Text }
data Session is Json { token: Text }
data Made is Json { id: Text }
data Booked is Json { id: Text, included: Int, omitted: Int }
data Omission is Json { id: Text, reason: Text }
data Recipients is Json { included: List<Text>, omitted: List<Omission> }
data Offer is Json { clear_time: Text, recipients: Recipients }
data Suggestion is Json { send_at: Text, affected: Int, included: Int }
data Suggestions is Json { suggestions: List<Suggestion> }

const admin = Login { name: "root", password: "a long password" }
const list_size = 250_000
const overlap = 200_000
const burst_size = 20
const month_end = "2999-04-10T00:00:00+07:00"

// Starts the server, and waits until it says that it's ready.
fn start() -> exec.Child {
  program = settings.program("PROGRAM") else panic("PROGRAM isn't set")
  options = exec.Start {
    output: :pipe,
    error: :inherit,
    env: [
      exec.Variable { name: "ADMIN_NAME", value: admin.name },
      exec.Variable { name: "ADMIN_PASSWORD", value: admin.password },
    ],
    overrides: exec.any_environment(),
  }

  :started(server) = exec.start(program, options) else panic("the server didn't start")
  if Exec.stream(server, :output)?.next() is none { panic("the server didn't start") }
  server
}

fn people(first: Int, count: Size) -> List<Text> {
  List.filled_by(count, i => (first + i).zero_pad(128))
}

fn upload(api: web.Client, client: Str, ids: [Text]) -> Text {
  body = json.object().put("name", "Everyone").put("recipients", ids.reversed()).finish()
  api.post_json<Made>("/clients/{client}/lists", body).id
}

fn mailing(list: Str) -> json.Writer {
  json.object().put("list", list).put("send_at", "2999-03-10T10:00:00+07:00")
}

fn search(list: Str, before: Str) -> json.Writer {
  json.object().put("list", list).put("from", "2999-03-10T00:00:00+07:00").put("before", before)
}

fn suggest(api: web.Client, client: Str, list: Str, before: Str) -> List<Suggestion> {
  body = search(list, before).finish()
  api.post_json<Suggestions>("/clients/{client}/suggestions", body).suggestions
}

fn book(api: web.Client, client: Str, list: Str) -> Booked {
  body = mailing(list).put("name", "Sale").put("accept_reduced", true).finish()
  api.post_json<Booked>("/clients/{client}/bookings", body)
}

fn check_reduced(recipients: Recipients) {
  if recipients.included != people(list_size, list_size - overlap) {
    panic("wrong people are included")
  }

  if recipients.omitted.map(it => it.id) != people(list_size - overlap, overlap) {
    panic("wrong people are omitted")
  }
}

// Each offer shares out the whole calendar, and each request for suggestions reads all of it, so
// these keep the client busy for seconds.
fn check_holds_nobody_up(api: web.Client, client: Str, route: Str, asking: fn(Str) -> json.Writer) {
  list = upload(api, client, [copy route])
  id = book(api, client, list).id
  body = asking(list).finish()
  (asked_at, answered_at) = tasks.all(
    () => tasks.map_index(burst_size, max_tasks: burst_size, _ => {
      _ = api.post_json<json.RawJson>("/clients/{client}/{route}", body)
      Clock.monotonic()
    }),
    () => {
      _ = tasks.sleep(200ms)  // so that the burst is first in line
      _ = api.post_json<Booked>("/clients/{client}/bookings/{id}/freeze", "\{}")
      _ = api.get_json<Recipients>("/clients/{client}/bookings/{id}/recipients")
      Clock.monotonic()
    },
  )

  if asked_at.count(at => at < answered_at) > burst_size * 3 / 4 {
    panic("a freeze and its final list waited for the {route}")
  }
}

fn check_suggestions(api: web.Client, client: Str, list: Str) {
  month = suggest(api, client, list, month_end)
  clear = Suggestion { send_at: "2999-03-11T10:00:00+07:00", affected: 0, included: list_size }
  if month.size != 5 or month[0] != clear { panic("the month's best time is wrong") }

  reduced = Suggestion {
    send_at: "2999-03-10T00:00:00+07:00",
    affected: overlap,
    included: list_size - overlap,
  }

  if suggest(api, client, list, "2999-03-11T00:00:00+07:00") != [reduced] {
    panic("the day's best time is wrong")
  }
}

fn main() {
  url = settings.url("URL") else panic("URL isn't set")
  var api = web.Client { site: web.site(url), timeout: 120s }, server = start()
  token = api.post_json<Session>("/login", json.encode(admin)).token
  api.auth = web.bearer_from_secret(copy token, url)
  client = api.post_json<Made>("/clients", `{"name":"Siam Tea"}`).id

  _ = book(api, client, upload(api, client, people(0, list_size)))
  second = upload(api, client, people(list_size - overlap, list_size))
  asking = web.Request {
    method: "POST",
    body: :bytes("application/json", mailing(second).finish().into_bytes()),
    max_body: 100 << 20,
  }

  offer = json.decode<Offer>(api.request("/clients/{client}/offers", asking).body)
  if offer.clear_time != "2999-03-11T10:00:00+07:00" { panic("the clear time is wrong") }
  check_reduced(offer.recipients)
  check_suggestions(api, client, second)
  booked = book(api, client, second)
  _ = api.post_json<Booked>("/clients/{client}/bookings/{booked.id}/freeze", "\{}")

  // Its list is frozen, so it gains nobody at a clear time.
  later = `{"send_at":"2999-03-20T10:00:00+07:00","accept_reduced":true}`
  moved = api.post_json<Booked>("/clients/{client}/bookings/{booked.id}/move", later)
  if moved != booked { panic("the moved list is wrong") }

  _ = exec.stop(server, :kill, 0s)
  server = start()
  reply = api.request("/clients/{client}/bookings/{booked.id}/recipients", web.Request {
    max_body: 100 << 20,
  })

  check_reduced(json.decode<Recipients>(reply.body))
  check_holds_nobody_up(api, client, "offers", mailing)
  check_holds_nobody_up(api, client, "suggestions", list => search(list, month_end))

  if exec.stop(server, :term, 10s) is not :exited(0) { panic("the server didn't stop cleanly") }
}
