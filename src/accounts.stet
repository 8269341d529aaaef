// Signing up, logging in and logging out. An account gives no access until it has a seat at a
// client.
import error
import server/account
import server/http { Anyone, NoLimit, Request, Response, SignedIn }
import server/members
import server/verbs { Verbs }
import ./state { database }

pub fn add_routes(edit router: http.Router<Text>) {
  router.write("POST /logout", log_out)

  // These hash a password, so they get a longer time limit.
  router.with(members.slow, group => {
    group.write("POST /join", join)
    group.write("POST /login", log_in)
  })
}

// server/members limits the rate of these two itself.
fn join(_: Anyone<NoLimit>, request: Request) -> Response {
  login = members.Login(account.text_in(request, "name"), account.password_in(request))
  members.sign_up_and_log_in(request, login, database, (_, member) => {
    // A manager can't find an address by name until it's confirmed, and nothing here can do that.
    if member.unconfirmed {
      fail error.with_field(error.bad_request("can't look like an email address"), "name")
    }

    member.to_member().to_response()
  })
}

fn log_in(_: Anyone<NoLimit>, request: Request) -> Response {
  members.log_in_by_name(request, database)
}

fn log_out(caller: SignedIn<Text>, request: Request) -> Response {
  members.log_out(request, caller, database)
}
