// The route that says what a booking would do, and saves nothing.
import format
import json { Json }
import server/http { Request, Response, SignedIn }
import server/verbs { Verbs }
import ./access
import ./bookings { SendTime, usual_priority }
import ./calendar { Mailing, Priority }
import ./queues
import ./refusals
import ./state { database }
import ./views { OfferView, SplitView }

pub fn add_routes(edit router: http.Router<Text>) {
  router.with(
    queues.limits_for_work,
    group => group.read("POST /clients/:client/offers", make_offer),
  )
}

data Inquiry is Json { list: Text, send_at: SendTime, priority: Priority = usual_priority }
data FullOfferView is Json { offer: format.Flat<OfferView>, recipients: SplitView }

// Books on a copy of the calendar, and reports what happened.
fn make_offer(caller: SignedIn<Text>, request: Request, client: Str, inquiry: Inquiry) -> Response {
  mailing = Mailing {
    list_id: inquiry.list,
    send_at: inquiry.send_at.moment(),
    priority: inquiry.priority,
  }

  queues.after_other_offers(caller, client, () => {
    now = Clock.now()
    database.read(request, state => {
      viewer = access.viewer_for(state, caller, client)
      before = viewer.calendar(state, now)
      var after = copy before
      after.book("trial", "", none, mailing) catch refusal { return refusals.reply(refusal) }
      split = after.booking("trial").outcome.split(viewer.list(state, inquiry.list).audience)
      http.json_of(200, FullOfferView {
        offer: format.Flat(views.of_offer(before, after, "trial")),
        recipients: views.of_split(split),
      })
    })
  })
}
