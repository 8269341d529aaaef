// Finds where lists overlap, by giving each person one number across all of them.
import ./audience { Audience, Identifier }

// `count` people are numbered from 0, in the order that they were first seen. `ids` has the
// identifier that each number stands for.
pub type People {
  pub readonly count: Size,
  by_list: Map<Text, List<u32>>,
  pub readonly ids: ProofOnly<List<Text>>,
}
  // Nobody has two numbers.
  claim @ids.size == @count and @ids.all_distinct(id => id)
  claim every _, on_list in @by_list { on_list.all_distinct(n => n) }

// Numbers everyone on the lists with these ids, which may repeat.
pub fn People.of(list_ids: [Text], lists: Map<Text, Frozen<Audience>>) -> People {
  // Everyone on those lists has the number that stands for their identifier.
  claim every list_id in list_ids { result.knows(list_id, lists) }
  claim starts_with_first(result.ids, list_ids, lists)

  var numbers = Map<Str, u32>(), by_list = Map<Text, List<u32>>()
  spec var ids = List<Text>()
  for done, list_id in list_ids {
    // `numbers` and `ids` are each other's inverse, so nobody gets two numbers.
    invariant is_index(numbers, ids)
    invariant if done == 0 {
      ids.is_empty() and by_list.is_empty()
    } else {
      starts_with_first(ids, list_ids, lists)
    }

    invariant every i in 0..done { by_list.has(list_ids[i]) }
    invariant every known, on_list in by_list {
      lists.get(known) is some(audience) and stand_for(on_list, audience.ids, ids)
    }

    if by_list.has(list_id) { continue }
    audience = lists.get(list_id) else panic("a booking's list is never deleted")

    var on_list = List<u32>()
    spec earlier = ids
    proof audience.has_nobody_twice()
    for position, id in audience.ids {
      invariant is_index(numbers, ids) and earlier.is_prefix_of(ids)
      invariant stand_for(on_list, audience.ids[..position], ids)
      invariant if done == 0 {
        ids.size == position and every i in 0..position { ids[i] == audience.ids[i] }
      }

      spec ids = if numbers.has(id) { ids } else { ids + [id] }
      next = u32(numbers.size)
      on_list.push(numbers.get_or_insert(id, next))
    }

    by_list[list_id] = on_list
  }

  People { count: numbers.size, by_list, ids: proof_only(ids) }
}

// The number of the person at each position in that list.
pub fn People.on(self, list_id: Str) -> [u32] {
  @by_list.get(list_id) else panic("the list wasn't numbered")
}

pub spec fn People.knows(self, list_id: Str, lists: Map<Text, Frozen<Audience>>) -> Bool {
  @by_list.get(list_id) is some(on_list)
    and lists.get(list_id) is some(audience)
    and stand_for(on_list, audience.ids, @ids)
}

pub spec fn stand_for(numbers: [u32], people: [Identifier], ids: [Text]) -> Bool {
  numbers.size == people.size and every position in 0..numbers.size {
    numbers[position] < ids.size and ids[numbers[position]] == people[position]
  }
}

// The people on the first list have the lowest numbers, in its order.
pub spec fn starts_with_first(
  ids: [Text],
  list_ids: [Text],
  lists: Map<Text, Frozen<Audience>>,
) -> Bool {
  first = list_ids.first() else return true
  audience = lists.get(first) else return false
  audience.ids.size <= ids.size and every position, id in audience.ids { ids[position] == id }
}

spec fn is_index(numbers: Map<Str, u32>, ids: [Text]) -> Bool {
  numbers.size == ids.size
    and (every n in 0..ids.size { numbers.get(ids[n]) is some(number) and number == n })
    and every id, n in numbers { n < ids.size and ids[n] == id }
}

test "someone who is on two lists has one number" {
  var lists = Map<Text, Frozen<Audience>>()
  lists["x"] = Frozen.of(Audience.of(["b", "c"]))
  lists["y"] = Frozen.of(Audience.of(["a", "c"]))
  people = People.of(["x", "y", "x"], lists)
  expect people.count == 3 and people.on("x") == [0, 1] and people.on("y") == [2, 1]
}
