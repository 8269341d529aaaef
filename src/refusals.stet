// The reply to each request that a calendar refuses.
import error
import json { Json }
import server/http { Response }
import ./calendar { Refusal }
import ./views { OfferView }

// A refusal that has just a code and a message fails, like any other error, and the server writes
// its body. The server's format has no room for a clear time or a booking, so a refusal that has
// one is returned instead. Either way nothing is saved.
pub fn reply(refusal: Refusal) -> Response {
  match refusal {
    :no_such_list => fail error.new(404, "This client has no such list.", code: "no_such_list")
    :in_the_past => fail error.bad_request("The sending time has passed.", code: "in_the_past")
    :over_quota => fail error.conflict("This client's calendar is full.", code: "quota")
    :still_counts => fail error.conflict(
      "A sent mailing is kept for 31 days, to count toward the limits.",
      code: "sent",
    )
    :sent => fail error.conflict("That mailing has been sent.", code: "sent")
    :outside_hours(clear_time) => respond(Conflict {
      error: "outside_hours",
      message: "That's outside the client's sending hours. Book the clear time, or another inside.",
      clear_time: views.in_bangkok(clear_time),
    })
    :move_breaks_freeze(clear_time) => respond(Conflict {
      error: "frozen_conflict",
      message: "Its list is frozen, and would lose recipients. Move it to a clear time, or cancel it.",
      clear_time: views.in_bangkok(clear_time),
    })
    :limits_break_freeze(booking) => respond(Conflict {
      error: "frozen_conflict",
      message: "A frozen list would break these limits. Cancel it, or wait until it's sent.",
      booking,
    })
    :hours_leave_out(bookings) => respond(Conflict {
      error: "hours_conflict",
      message: "Some bookings would be outside these hours. Cancel them, or wait until they're sent.",
      bookings,
    })
  }
}

// For a booking or a move that needs `accept_reduced`. `advice` says what the caller can do.
pub fn would_be_reduced(offer: OfferView, advice: Str) -> Response {
  message = "Some recipients would be left out. {advice}"
  respond(Conflict { error: "would_be_reduced", message, offer })
}

// The server's usual error, with one of the optional fields.
data Conflict is Json {
  error: Text,
  message: Text,
  clear_time: Text? = none,
  booking: Text? = none,
  bookings: List<Text>? = none,
  offer: OfferView? = none,
}

fn respond(conflict: Conflict) -> Response { http.json(409, json.encode(conflict)) }
