// The routes for lists of recipients. A list never changes once it's uploaded.
import error
import json { Json }
import server/http { Created, Later, Reply, Request, Response, SignedIn }
import server/private_rows { Private }
import server/verbs { Verbs }
import ./access { Viewer }
import ./audience { Audience, Identifier }
import ./changes
import ./queues
import ./state { database, MailingList, Name, State }

const max_list_size = 250_000

// Each client's quotas.
const max_lists = 1_000
const max_identifiers = 5_000_000

pub fn add_routes(edit router: http.Router<Text>) {
  router.read("GET /clients/:client/lists", list)
  router.with(
    queues.limits_for_work,
    group => group.write("DELETE /clients/:client/lists/:id", changes.remove_list),
  )

  // These fit the longest list of the longest identifiers.
  large = http.Options { max_body: 40 << 20, memory: 512 << 20, cpu: 5s }
  router.with(large, group => group.write("POST /clients/:client/lists", upload))
}

type Recipients = List<Identifier> where 1 <= it.size <= max_list_size
data NewList is Json { name: Name, recipients: Recipients }

data Uploaded is Json { id: Text, name: Text, size: Int, duplicates: Int }
data ListView is Json { id: Text, name: Text, team: Text?, size: Int }
data ListsView is Json { lists: List<ListView> }

fn views(state: State, viewer: Viewer) -> List<ListView> {
  viewer.lists(state).map(((id, row)) => {
    ListView { id, name: row.name, team: row.team, size: row.audience.size() }
  })
}

fn list(caller: SignedIn<Text>, request: Request, client: Str) -> ListsView {
  database.read(request, state => {
    ListsView { lists: views(state, access.viewer_for(state, caller, client)) }
  })
}

fn fits_quotas(sizes: [Int], new_size: Size) -> Bool {
  sizes.size < max_lists and sizes.sum() + new_size <= max_identifiers
}

fn upload(caller: SignedIn<Text>, request: Request, client: Str, body: Later<NewList>) -> Response {
  // Refuse a stranger before doing any work on a large body.
  database.read(request, state => { _ = access.viewer_for(state, caller, client) })
  (name, sent, audience) = request.compute(() => {
    NewList { name: given, recipients } = body.read()
    (given, recipients.size, Frozen.of(Audience.of(recipients)))
  })

  size = audience.size()
  database.write(request, caller, (state, tx) => {
    viewer = access.viewer_for(state, caller, client)
    if not fits_quotas(views(state, viewer).map(it => it.size), size) {
      fail error.conflict("This client has no room for the list. Delete an old one.", code: "quota")
    }

    id = tx.new_id()
    row = MailingList { name, team: viewer.team(), audience }
    state.lists.insert(viewer.key(id), Private(client, row))
    Created(Uploaded { id, name, size, duplicates: sent - size }).respond()
  })
}

expect fits_quotas(List.filled(999, 1), 1) and not fits_quotas(List.filled(1_000, 1), 1)
expect fits_quotas([4_999_998], 2) and not fits_quotas([4_999_998], 3)
