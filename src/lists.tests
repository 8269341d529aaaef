import server/scenarios
import ./scenes { march_2027, march_2030, open_office, with_server }

test "an upload counts each person once" with scenarios {
  with_server(() => {
    office = open_office("tea")
    reply = office.red.post("{office.path}/lists", `{"name":"VIP","recipients":["b","a","b"]}`)
    expect reply.status() == 201 and reply.int_at("size") == 2 and reply.int_at("duplicates") == 1

    listed = office.blue.get("{office.path}/lists")
    expect listed.text_at("lists.0.team") == "red" and listed.int_at("lists.0.size") == 2
  })
}

test "an identifier keeps its case, and has up to 128 characters" with scenarios {
  with_server(() => {
    office = open_office("tea")
    longest = "x".repeat(128)
    reply = office.try_upload("b a B a {longest}")
    expect reply.status() == 201 and reply.int_at("size") == 4 and reply.int_at("duplicates") == 1

    path = office.path_of(office.book(reply.text_at("id"), march_2030(5)))
    expect office.includes(path) == "[\"B\",\"a\",\"b\",\"{longest}\"]"
    expect office.try_upload("{longest}x").status() == 400
  })
}

test "an empty list or an email address is refused" with scenarios {
  with_server(() => {
    office = open_office("tea")
    for body in [`{"name":"A","recipients":[]}`, `{"name":"A","recipients":["ann@example.com"]}`] {
      expect office.red.post("{office.path}/lists", body).status() == 400
    }

    expect office.red.get("{office.path}/lists").int_at("lists.size") == 0
  })
}

test "a list is deleted only by its team or a manager" with scenarios {
  with_server(() => {
    office = open_office("tea")
    for deleter in [office.red, office.manager] {
      path = "{office.path}/lists/{office.upload("a")}"
      expect office.blue.delete(path).status() == 403
      expect deleter.delete(path).status() == 204
      expect deleter.delete(path).status() == 404
    }
  })
}

test "a list can't be deleted while a booking uses it" with scenarios {
  with_server(() => {
    office = open_office("tea")
    list = office.upload("a")
    _ = office.book(list, march_2027(10))
    expect office.red.delete("{office.path}/lists/{list}").text_at("error") == "list_in_use"
  })
}
