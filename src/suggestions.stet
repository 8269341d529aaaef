// The route that finds the best times for a mailing, and saves nothing.
import error
import json { Json }
import time { Timestamp }
import server/http { Request, Response, SignedIn }
import server/verbs { Verbs }
import ./access
import ./bookings { end_of_bookings, usual_priority }
import ./calendar { Priority, Refusal }
import ./costs
import ./queues
import ./refusals
import ./slots { Window }
import ./state { database }
import ./views { SuggestionView }

pub fn add_routes(edit router: http.Router<Text>) {
  router.with(
    queues.limits_for_work,
    group => group.read("POST /clients/:client/suggestions", suggest),
  )
}

data Search is Json {
  list: Text,
  from: Timestamp,
  before: Timestamp,
  priority: Priority = usual_priority,
  instead_of: Text? = none,
}

data SuggestionsView is Json { suggestions: List<SuggestionView> }

fn Search.window(self) -> Window {
  (from, before) = (@from.moment(), @before.moment())
  if not (0s < before - from <= 24h * 31) {
    fail error.with_field(
      error.bad_request("must be later than from, by 31 days at most"),
      "before",
    )
  }

  Window { from, before: min(before, end_of_bookings) }
}

fn suggest(caller: SignedIn<Text>, request: Request, client: Str, search: Search) -> Response {
  window = search.window()
  queues.after_other_offers(caller, client, () => {
    now = Clock.now()
    database.read(request, state => {
      var calendar = access.viewer_for(state, caller, client).calendar(state, now)
      found = {
        if search.instead_of is some(id) {
          if error.found(calendar.bookings.get(id)).status is :sent { fail Refusal.sent }
          calendar.remove(id)
        }

        costs.suggest(calendar, search.list, search.priority, window)
      } catch Refusal(refusal) {
        return refusals.reply(refusal)
      }

      suggestions = found.map(it => views.of_suggestion(calendar, it))
      http.json_of(200, SuggestionsView { suggestions })
    })
  })
}
