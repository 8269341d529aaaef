import server/scenarios { anonymous }
import ./scenes { log_in, sign_up, with_server }

test "only the admin adds a client" with scenarios {
  with_server(() => {
    body = `{"name":"Siam Tea"}`
    expect anonymous().post("/clients", body).status() == 401
    expect sign_up("ann").post("/clients", body).status() == 403
    expect log_in("root").post("/clients", body).text_at("name") == "Siam Tea"
    expect log_in("root").post("/clients", `{"name":" "}`).status() == 400
  })
}
