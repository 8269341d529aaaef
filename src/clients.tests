import server/scenarios { anonymous, as_user }
import ./scenes { log_in, march_2027, open_office, sign_up, with_server }

test "only the admin adds a client" with scenarios {
  with_server(() => {
    body = `{"name":"Siam Tea"}`
    expect anonymous().post("/clients", body).status() == 401
    expect sign_up("ann").post("/clients", body).status() == 403
    expect log_in("root").post("/clients", body).text_at("name") == "Siam Tea"
    expect log_in("root").post("/clients", `{"name":" "}`).status() == 400
  })
}

test "a member sees only the clients where they have a seat" with scenarios {
  with_server(() => {
    (tea, silk) = (open_office("tea"), open_office("silk"))
    listed = tea.red.get("/clients")
    expect listed.int_at("clients.size") == 1 and listed.text_at("clients.0.name") == "tea"
    expect tea.manager.get(silk.path).status() == 404
    expect log_in("root").get("/clients").int_at("clients.size") == 2
    expect log_in("root").get("/clients/nothing").status() == 404
  })
}

test "a manager gives seats and takes them away" with scenarios {
  with_server(() => {
    office = open_office("tea")
    people = "{office.path}/people"
    expect office.red.get(people).json_at("people.0")
      == `{"name":"tea-blue","role":"planner","team":"blue"}`
    expect office.red.put("{people}/tea-red", `{"role":"manager"}`).status() == 403
    expect office.red.delete("{people}/tea-blue").status() == 403
    expect office.manager.put("{people}/tea-red", `{"role":"planner"}`).status() == 400
    expect office.manager.put("{people}/nobody", `{"role":"manager"}`).status() == 404

    expect office.manager.delete("{people}/tea-red").status() == 204
    expect office.manager.delete("{people}/tea-red").status() == 404
    expect office.red.get(office.path).status() == 404
  })
}

test "only a manager sets the limits, and open bookings follow them" with scenarios {
  with_server(() => {
    office = open_office("tea")
    expect office.red.get(office.path).json_at("limits")
      == `{"min_gap_minutes":1440,"weekly_limit":3}`
    list = office.upload("a")
    _ = office.book(list, march_2027(10))
    second = office.path_of(office.book(list, march_2027(11)))

    strict = `{"min_gap_minutes":0,"weekly_limit":1}`
    expect office.red.put("{office.path}/limits", strict).status() == 403
    expect office.set_limits(-1, 1).status() == 400 and office.set_limits(0, 0).status() == 400
    expect office.red.get(second).int_at("included") == 1

    expect office.set_limits(0, 1).body == strict
    expect office.red.get(office.path).json_at("limits") == strict
    expect office.red.get(second).int_at("included") == 0
  })
}

test "limits that a frozen list would break are refused, and nothing changes" with scenarios {
  with_server(() => {
    office = open_office("tea")
    list = office.upload("a")
    booked = [10, 11].map(date => office.book(list, march_2027(date)))
    for it in booked { office.freeze(office.path_of(it)) }

    refusal = office.set_limits(0, 1)
    expect refusal.status() == 409 and refusal.text_at("booking") == booked[1].text_at("id")
    expect office.red.get(office.path).int_at("limits.weekly_limit") == 3
  })
}

const name_parts: List<Text> = [
  "", "Pim", "พิม", "ß", "@", "＠", "@agency.co.th", ".", "/", "\\", " ", "%2F", "+", "?", "#", ";",
]

test "whoever can join can be given a seat, and lose it" with scenarios {
  set_time_limit(120s)
  first = each(name_parts)
  with_server(() => {
    root = log_in("root")
    client = "/clients/{root.post("/clients", `{"name":"Tea"}`).text_at("id")}"
    for name in name_parts.map(second => first + second) {
      login = json.object().put("name", name).put("password", "a long password").finish()
      joined = anonymous().post("/join", login)
      if joined.status() == 400 { continue }

      member = as_user(name).with_login(joined)
      seat = "{client}/people/{joined.text_at("name").percent_encode()}"
      expect root.put(seat, `{"role":"manager"}`).status() == 200
      expect member.get(client).status() == 200
      expect root.delete(seat).status() == 204 and member.get(client).status() == 404
    }
  })
}
