// Who on a list gets a mailing, and why the others don't.
import server/store
import ./audience { Audience, Identifier }
import ./inbox { Reason }

// It has a verdict for each position in an Audience. Many people share a reason, so each has just a
// code: 0 if they're included, and otherwise the number of their reason.
pub type Outcome { reasons: List<Reason> = [], codes: List<u16> = [] }
  claim every code in @codes { code <= @reasons.size }

pub Outcome is store.Row

// A verdict is none for someone who is included. A reason names the time of a booking, and a client
// has too few of those to run out of codes.
pub fn Outcome.of(verdicts: [Reason?]) -> Outcome {
  claim result.size() == verdicts.size
  claim every position, verdict in verdicts { result.verdict(position) == verdict }

  var reasons = List<Reason>(), codes = List<u16>(), known = Map<Reason, u16>()
  for verdict in verdicts {
    invariant every reason, code in known {
      1 <= code <= reasons.size and reasons[code - 1] == reason
    }

    codes.push(match verdict {
      none => 0
      some(reason) => known.get(reason) else {
        reasons.push(reason)
        known[reason] = u16(reasons.size)
        u16(reasons.size)
      }
    })
  }

  Outcome { reasons, codes }
}

pub fn Outcome.size(self) -> Size { @codes.size }

pub fn Outcome.verdict(self, position: Int) -> Reason? {
  require 0 <= position < @size()

  decoded(@reasons, @codes[position])
}

fn decoded(reasons: [Reason], code: u16) -> Reason? {
  if code == 0 { none } else { reasons[code - 1] }
}

pub fn Outcome.includes(self, position: Int) -> Bool { @verdict(position) is none }

pub fn Outcome.omitted(self) -> Size { @codes.count(code => code != 0) }

pub fn Outcome.included(self) -> Int { @size() - @omitted() }

// How many people it includes whom a later outcome for the same list doesn't.
pub fn Outcome.count_lost(self, later: Outcome) -> Int {
  var lost = 0
  for position in 0..@size() {
    if @includes(position) and not later.includes(position) { lost += 1 }
  }

  lost
}

pub data Omission { id: Identifier, reason: Reason }
pub data Split { included: List<Identifier>, omitted: List<Omission> }

pub fn Outcome.split(self, audience: Audience) -> Split {
  require @size() == audience.size()

  // Together they have everyone on the list once, and nobody else.
  claim every id: Identifier {
    result.included.count(it => it == id) + result.omitted.count(it => it.id == id)
      == Int(audience.ids.has(id))
  }

  claim every position, id in audience.ids {
    match @verdict(position) {
      none => result.included.has(id)
      some(reason) => result.omitted.has(Omission { id, reason })
    }
  }

  var included = List<Identifier>(), omitted = List<Omission>()
  for position, id in audience.ids {
    match @verdict(position) {
      none => included.push(id)
      some(reason) => omitted.push(Omission { id, reason })
    }
  }

  Split { included, omitted }
}

test "a list is split by its verdicts" {
  reason = Reason.full_week(Moment.epoch())
  outcome = Outcome.of([reason, none, reason])
  expect outcome.included() == 1 and outcome.omitted() == 2 and outcome.reasons.size == 1
  expect outcome.split(Audience.of(["a", "b", "c"])) == Split {
    included: ["b"],
    omitted: [Omission { id: "a", reason }, Omission { id: "c", reason }],
  }
}
