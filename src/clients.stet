// The routes for the agency's clients.
import json { Json }
import server/http { Created, Reply, Request, Response, Staff }
import server/private_rows { Private }
import server/verbs { Verbs }
import ./state { Client, database, Name }

pub fn add_routes(edit router: http.Router<Text>) { router.write("POST /clients", create) }

data NewClient is Json { name: Name }
data ClientView is Json { id: Text, name: Text }

fn create(admin: Staff<Text>, request: Request, new: NewClient) -> Response {
  database.write(request, admin, (state, tx) => {
    id = tx.new_id()
    state.clients.insert(id, Private(id, Client { name: new.name }))
    Created(ClientView { id, name: new.name }).respond()
  })
}
