// A calendar that reserves times for marketing emails, so that nobody who is on several lists gets
// too many. NOTES.md has the rules that must always hold.

import cores
import settings
import system
import server/auth
import server/config
import server/http
import server/members
import server/private_rows
import server/saved_state
import ./access
import ./accounts
import ./bookings
import ./changes
import ./clients
import ./lists
import ./offers
import ./queues
import ./state { admin_role, database }
import ./suggestions

// With the claim in access.stet, a client's private rows can only be read for the admin or someone
// who has a seat there. The store's rules read them too, but return nothing.
claim never uses private_rows.read_as except [access.viewer_for, state.State.rules]

// Only a change may join the line of changes, since it holds up all that are behind it.
claim never uses queues.after_other_changes except [changes.change, changes.remove_list]

// Only a fetch may go ahead of the changes that are waiting.
claim never uses queues.before_waiting_changes except [changes.save_if_sent]

// Raising a client's revision spoils any plan that's under way, so it's done only by the three
// functions above, which wait in line first.
claim never uses state.Client.revised except [
  changes.change,
  changes.save_if_sent,
  changes.remove_list,
]

// One change may have to rewrite all of a client's unsent bookings, and the client is stuck if
// that's refused. Its quotas bound the size instead, at about 250 MB.
const store_options = saved_state.Options { max_change_bytes: system.no_limit }

fn add_routes(edit router: http.Router<Text>) {
  accounts.add_routes(edit router)
  clients.add_routes(edit router)
  lists.add_routes(edit router)
  bookings.add_routes(edit router)
  offers.add_routes(edit router)
  suggestions.add_routes(edit router)
  router.health("/healthz", () => true)
}

fn sign_in(request: http.SignInRequest) -> auth.SignIn<Text> {
  members.identify_caller(request, database.members())
}

fn main() {
  system.private_file_modes()  // so that this machine's other users can't read what it saves
  host = settings.host("HOST") else "127.0.0.1"
  port = settings.port("PORT") else 8080
  http_config = http.Config {
    max_body: 65_536,
    staff_role: admin_role,
    logged_params: ["client", "id"],
  }

  // Check the settings first, since opening the data may upgrade it, and that can't be undone.
  http_config.validate(host)
  with saved_state.Store = database.open(store_options), queues.Lines = queues.Semaphores() {
    members.add_admin_from_env("ADMIN_NAME", "ADMIN_PASSWORD", database, admin_role)
    cores.each(config.core_count(port), _ => {
      http.serve(
        host,
        port,
        http_config,
        sign_in,
        http.coded_errors,
        add_routes,
        store: database.upkeep(),
      )
    })
  }
}
