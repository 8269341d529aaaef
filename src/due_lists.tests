// A list that's due mustn't be late because the client's changes are waiting for their turns. Work
// takes no time in a scene, so a slow disk keeps the first change running while the others line up.
import tasks
import server/scenarios { Reply, checkpoint, set_disk_fault, wait }
import ./scenes { march, move, open_office, with_server }

// What a request got, and when.
data Answered { reply: Reply, at: MonotonicTime }

fn after(delay: Duration, send: fn() -> Reply) -> Answered {
  wait(delay)
  reply = send()
  Answered { reply, at: Clock.monotonic() }
}

fn in_a_second() -> Text { "{Moment.from_ms(checkpoint().at) + 1s}" }

test "a list that's due doesn't wait behind moves that will be refused" with scenarios {
  with_server(() => {
    office = open_office("tea")
    _ = office.book(office.upload("a"), march(4))
    news = office.upload("a b")
    frozen = office.path_of(office.book(news, march(4)))
    expect office.red.post("{frozen}/freeze", "").status() == 200
    lone = office.path_of(office.book(office.upload("c"), in_a_second()))

    set_disk_fault(:slow(4s))
    answers = tasks.map_index(6, i => match i {
      0 => after(0s, () => office.book(news, march(30)))
      1..=4 => after(500ms, () => move(office.red, frozen, march(20)))
      else => after(2s, () => office.blue.get("{lone}/recipients"))
    })

    fetched = answers[5]
    expect fetched.reply.json_at("is_final") == "true"
    for moved in answers[1..5] {
      expect moved.reply.text_at("error") == "would_be_reduced"
      expect moved.at >= fetched.at
    }
  })
}
