import server/scenarios { anonymous }
import ./scenes { with_server }

test "an email address is refused as a name, since it could never be given a seat" with scenarios {
  with_server(() => {
    reply = anonymous().post("/join", `{"name":"pim@agency.co.th","password":"a long password"}`)
    expect reply.status() == 400 and reply.text_at("field") == "name"
  })
}
