// What a run of verdicts adds up to, overall and quarter by quarter.
import time
import ./verdict { Verdict }

// A recommendation that has been judged.
pub data Decision { key id: Text, title: Text, check_on: time.Date, verdict: Verdict }

pub data Share { part: Size, whole: Size } where part <= whole

// Rounds to the nearest. It's none if there's nothing to take a share of.
pub fn Share.percent(self) -> Int? {
  if @whole == 0 { none } else { (Int(@part) * 100 + @whole / 2) / @whole }
}

pub fn count(decisions: [Decision], verdict: Verdict) -> Int {
  decisions.count(it => it.verdict == verdict)
}

pub fn sound(decisions: [Decision]) -> Share {
  Share { part: decisions.count(it => it.verdict.is_sound), whole: decisions.size }
}

pub fn successful(decisions: [Decision]) -> Share {
  Share { part: decisions.count(it => it.verdict.is_success), whole: decisions.size }
}

// How often the target was met, among the decisions whose reasoning was sound, or else was weak.
pub fn successful_when(decisions: [Decision], is_sound: Bool) -> Share {
  successful(decisions.filter(it => it.verdict.is_sound == is_sound))
}

// ## Over time

// The two shares cover every decision up to the quarter's end.
pub data Quarter {
  year: Int,
  number: Int,
  decisions: List<Decision>,
  sound_so_far: Share,
  successful_so_far: Share,
}

// Every quarter from the first check date to the last, including those with no decisions.
pub fn by_quarter(decisions: [Decision]) -> List<Quarter> {
  indexes = decisions.map(quarter_index)
  first = indexes.min() else return []
  last = indexes.max() else return []
  List.filled_by(last - first + 1, i => quarter(decisions, first + i))
}

fn quarter_index(decision: Decision) -> Int {
  decision.check_on.year * 4 + (decision.check_on.month - 1) / 3
}

fn quarter(decisions: [Decision], index: Int) -> Quarter {
  so_far = decisions.filter(it => quarter_index(it) <= index)
  Quarter {
    year: index / 4,
    number: index % 4 + 1,
    decisions: so_far.filter(it => quarter_index(it) == index),
    sound_so_far: sound(so_far),
    successful_so_far: successful(so_far),
  }
}

// ## In words

// Fewer decisions than this say more about chance than about the adviser.
const enough_to_read = 5

pub fn reading(decisions: [Decision]) -> Text {
  if decisions.size < enough_to_read { return "It's too early to read much into this." }
  (lucky, unlucky) = (count(decisions, :weak_but_lucky), count(decisions, :sound_but_unlucky))
  counts = "{lucky.with_noun("weak call", "weak calls")} came off, and {unlucky.with_noun("sound one", "sound ones")} didn't."
  if lucky > unlucky {
    return "Results have been better than the reasoning: {counts}"
  }

  if lucky < unlucky {
    return "The reasoning has been better than the results: {counts}"
  }

  if lucky == 0 {
    "Every result has matched its reasoning."
  } else {
    "Luck has evened out: {counts}"
  }
}
