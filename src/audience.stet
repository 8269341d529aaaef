// The people on a list.
import server/store

// Printable ASCII, so that an identifier has one spelling. Without an @, an email address can't be
// uploaded by mistake.
pub type Identifier = Text
  where 1 <= it.size <= 128 and it.bytes.all(b => '!' <= b <= '~' and b != '@'),
    "must be 1 to 128 printable ASCII characters, with no space or @"

pub type Audience { pub readonly ids: List<Identifier> }
  // They're in order, and nobody is there twice.
  claim every i in 1..@ids.size { @ids[i - 1] < @ids[i] }

pub Audience is store.Row

pub fn Audience.of(take ids: List<Identifier>) -> Audience {
  claim every id in old ids { result.ids.has(id) }
  claim every id in result.ids { (old ids).has(id) }

  ids.sort()
  ids.dedup()
  Audience { ids }
}

pub fn Audience.size(self) -> Size { @ids.size }

pub proof fn Audience.has_nobody_twice(self) { claim @ids.all_distinct(id => id) }

expect Audience.of(["b", "a", "b", "B"]).ids == ["B", "a", "b"]
expect ["", "ann@example.com", "a b", "ก"].all(id => Identifier.of(id) is none)
