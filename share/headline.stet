// The sentence at the top of a desk, which is also a morning mail's subject.

// An id may come twice, since a chair may both rate and lock. Returns none if nothing is waiting.
pub fn of(waiting_ids: [Text]) -> Text? {
  count = Set.of(waiting_ids).size
  if count == 0 { return none }
  "{count.with_noun("recommendation is", "recommendations are")} waiting for you"
}

expect of([]) is none
expect of(["gold", "gold"]) == "1 recommendation is waiting for you"
expect of(["gold", "yen", "gold"]) == "2 recommendations are waiting for you"
