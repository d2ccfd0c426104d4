// What privacy.stet, request_privacy.stet and independence.stet share. Each of their proofs makes
// one call on two States, and claims that it ends in the same way on both.
import ../state { State }

pub type Outcome<T, E> = replied(T) | refused(E)

pub fn outcome<T, E>(call: fn() -> T fails E) -> Outcome<T, E> {
  :replied(call() catch failure { return :refused(failure) })
}

pub fn reply_alike<T, E>(
  db: State,
  other: State,
  query: fn(State) -> T fails E,
) -> ProofOnly<Bool> {
  (first, second) = (outcome(() => query(db)), outcome(() => query(other)))
  proof_only(identical(first, second))
}

pub fn answer_alike<E>(
  edit db: State,
  edit other: State,
  mutation: fn(edit State) fails E,
) -> ProofOnly<Bool> {
  (first, second) = (outcome(() => mutation(edit db)), outcome(() => mutation(edit other)))
  proof_only(identical(first, second))
}
