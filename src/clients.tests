import server/scenarios { anonymous }
import ./scenes { log_in, open_office, sign_up, with_server }

test "only the admin adds a client" with scenarios {
  with_server(() => {
    body = `{"name":"Siam Tea"}`
    expect anonymous().post("/clients", body).status() == 401
    expect sign_up("ann").post("/clients", body).status() == 403
    expect log_in("root").post("/clients", body).text_at("name") == "Siam Tea"
    expect log_in("root").post("/clients", `{"name":" "}`).status() == 400
  })
}

test "a member sees only the clients where they have a seat" with scenarios {
  with_server(() => {
    (tea, silk) = (open_office("tea"), open_office("silk"))
    listed = tea.red.get("/clients")
    expect listed.int_at("clients.size") == 1 and listed.text_at("clients.0.name") == "tea"
    expect tea.manager.get(silk.path).status() == 404
    expect log_in("root").get("/clients").int_at("clients.size") == 2
    expect log_in("root").get("/clients/nothing").status() == 404
  })
}

test "a manager gives seats and takes them away" with scenarios {
  with_server(() => {
    office = open_office("tea")
    people = "{office.path}/people"
    expect office.red.get(people).json_at("people.0")
      == `{"name":"tea-blue","role":"planner","team":"blue"}`
    expect office.red.put("{people}/tea-red", `{"role":"manager"}`).status() == 403
    expect office.red.delete("{people}/tea-blue").status() == 403
    expect office.manager.put("{people}/tea-red", `{"role":"planner"}`).status() == 400
    expect office.manager.put("{people}/nobody", `{"role":"manager"}`).status() == 404

    expect office.manager.delete("{people}/tea-red").status() == 204
    expect office.manager.delete("{people}/tea-red").status() == 404
    expect office.red.get(office.path).status() == 404
  })
}
