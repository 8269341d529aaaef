// Finds where lists overlap, by giving each person one number across all of them.
import ./audience { Audience }

// `count` people are numbered from 0, in the order that they were first seen.
pub type People { pub readonly count: Size, by_list: Map<Text, List<u32>> }

// Numbers everyone on the lists with these ids, which may repeat.
pub fn People.of(list_ids: [Text], lists: Map<Text, Frozen<Audience>>) -> People {
  var numbers = Map<Str, u32>(), by_list = Map<Text, List<u32>>()
  for list_id in list_ids {
    if by_list.has(list_id) { continue }
    audience = lists.get(list_id) else panic("a booking's list is never deleted")

    var on_list = List<u32>()
    for id in audience.ids {
      next = u32(numbers.size)
      on_list.push(numbers.get_or_insert(id, next))
    }

    by_list[list_id] = on_list
  }

  People { count: numbers.size, by_list }
}

// The number of the person at each position in that list.
pub fn People.on(self, list_id: Str) -> [u32] {
  @by_list.get(list_id) else panic("the list wasn't numbered")
}

test "someone who is on two lists has one number" {
  var lists = Map<Text, Frozen<Audience>>()
  lists["x"] = Frozen.of(Audience.of(["b", "c"]))
  lists["y"] = Frozen.of(Audience.of(["a", "c"]))
  people = People.of(["x", "y", "x"], lists)
  expect people.count == 3 and people.on("x") == [0, 1] and people.on("y") == [2, 1]
}
