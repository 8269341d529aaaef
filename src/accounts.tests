import server/scenarios { anonymous }
import ./scenes { open_office, with_server }

test "an email address is refused as a name, since it could never be given a seat" with scenarios {
  with_server(() => {
    reply = anonymous().post("/join", `{"name":"pim@agency.co.th","password":"a long password"}`)
    expect reply.status() == 400 and reply.text_at("field") == "name"
  })
}

test "logging out ends just that session" with scenarios {
  with_server(() => {
    _ = open_office("tea")
    (first, second) = (scenes.log_in("tea-red"), scenes.log_in("tea-red"))
    expect first.post("/logout", "").status() == 204
    expect first.get("/clients").status() == 401 and second.get("/clients").status() == 200
  })
}
