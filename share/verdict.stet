// How a decision is judged: its reasoning by the ratings alone, and its result by the figure alone.
import ./figures { Figure }
import ./proposal { Direction, Target }

pub table Verdict      | label: Str             | nickname: Str | is_sound: Bool | is_success: Bool {
  sound_and_successful | "Sound and successful" | "Good call"   | true           | true
  sound_but_unlucky    | "Sound but unlucky"    | "Bad luck"    | true           | false
  weak_but_lucky       | "Weak but lucky"       | "Good luck"   | false          | true
  weak_and_failed      | "Weak and failed"      | "Bad call"    | false          | false
}

// How many raters approved the reasoning, and how many didn't.
pub data Tally { approvals: Size, objections: Size }

pub fn tally(votes: [Bool]) -> Tally {
  claim result.approvals == votes.count(approves => approves)
  claim result.approvals + result.objections == votes.size

  approvals = votes.count(approves => approves)
  Tally { approvals, objections: votes.size - approvals }
}

pub fn Tally.raters(self) -> Int { @approvals + @objections }

pub fn Tally.is_sound(self) -> Bool {
  claim result == (2 * @approvals > @approvals + @objections)

  @approvals > @objections
}

pub fn meets(target: Target, actual: Figure) -> Bool {
  claim if actual == target.figure { result }
  claim if actual.amount > target.figure.amount { result == (target.direction == :at_least) }
  claim if actual.amount < target.figure.amount { result == (target.direction == :at_most) }

  match target.direction {
    :at_least => actual.amount >= target.figure.amount
    :at_most => actual.amount <= target.figure.amount
  }
}

pub fn judge(votes: Tally, target: Target, actual: Figure) -> Verdict {
  claim result.is_sound == votes.is_sound()
  claim result.is_success == meets(target, actual)

  match (votes.is_sound(), meets(target, actual)) {
    (true, true) => :sound_and_successful
    (true, false) => :sound_but_unlucky
    (false, true) => :weak_but_lucky
    (false, false) => :weak_and_failed
  }
}

// ## What must never happen

pub proof fn luck_never_changes_how_reasoning_is_judged(
  votes: Tally,
  target: Target,
  one: Figure,
  other: Figure,
) {
  claim judge(votes, target, one).is_sound == judge(votes, target, other).is_sound
}

pub proof fn ratings_never_change_whether_it_succeeded(
  one: Tally,
  other: Tally,
  target: Target,
  actual: Figure,
) {
  claim judge(one, target, actual).is_success == judge(other, target, actual).is_success
}

pub proof fn winning_more_approval_never_hurts(less: Tally, more: Tally) {
  claim if less.is_sound()
      and more.approvals >= less.approvals
      and more.objections <= less.objections {
    more.is_sound()
  }
}

pub proof fn reasoning_that_nobody_approved_is_never_sound(votes: Tally) {
  claim if votes.approvals == 0 { not votes.is_sound() }
}
