// That a move's offer holds. It takes two calls to say that, so it's the claim of a function that
// only the prover runs.
part of calendar

// A move that fails with an offer works once that's accepted, and makes just the calendar that the
// offer was read from.
pub fn Calendar.keeps_offer(take self, id: Str, send_at: Moment) -> ProofOnly<Bool> {
  claim succeeds and result

  @move(id, send_at, accept_reduced: false) catch failure {
    Reduced(offered) = failure else return proof_only(true)
    @move(id, send_at, accept_reduced: true)
    return proof_only(identical(self, offered.trial))
  }

  proof_only(true)
}
