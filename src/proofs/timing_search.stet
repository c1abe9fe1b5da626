// Why the search ends, and loses no answer on the way.
part of timing_search

spec fn is_within(some_of: [List<Timing>], choices: [List<Timing>]) -> Bool {
  some_of.size == choices.size and every at in 0..choices.size {
    every timing in some_of[at] { choices[at].has(timing) }
  }
}

// Whether all of each steak's timings are for the same order and patches.
pub spec fn differ_only_in_seconds(choices: [List<Timing>]) -> Bool {
  every timings in choices {
    every a in timings {
      every b in timings { a.id == b.id and a.start == b.start and a.finish == b.finish }
    }
  }
}

spec fn is_settled(timings: [Timing], step: StepKind) -> Bool {
  every a in timings {
    every b in timings { a.second_of(step) == b.second_of(step) }
  }
}

spec fn is_between(timings: [Timing], step: StepKind, second: Int) -> Bool {
  (any timing in timings { is_by(timing, step, second) })
    and any timing in timings { not is_by(timing, step, second) }
}

spec fn Split.divides(self, choices: [List<Timing>]) -> Bool {
  @steak < choices.size and is_between(choices[@steak], @step, @by_second)
}

// There's no answer once the steaks that clash have no other seconds to try.
proof fn a_settled_clash_stays(choices: [List<Timing>], firsts: [Timing], clashing: [Int]) {
  require differ_only_in_seconds(choices), firsts.size == choices.size
  require every at in 0..choices.size { choices[at].has(firsts[at]) }
  require every at in clashing {
    0 <= at < choices.size and every step: StepKind { is_settled(choices[at], step) }
  }

  require any a in clashing {
    any b in clashing { a != b and clash(firsts[a], firsts[b]) }
  }

  claim every other: BookedTimings { not is_answer(other, choices) }
}

spec fn total(choices: [List<Timing>]) -> Int {
  claim result >= 0

  choices.sum(timings => timings.size)
}

// Whether what's left of the choices has a timing for each steak, and all the answers.
spec fn is_narrowing(left: [List<Timing>], choices: [List<Timing>]) -> Bool {
  is_within(left, choices)
    and total(left) <= total(choices)
    and (every timings in left { timings.size > 0 })
    and every other: BookedTimings {
      if is_answer(other, choices) { is_answer(other, left) }
    }
}

// A limit on the tries that it takes to search this many timings.
spec fn most_tries(timings: Int) -> Int {
  claim result >= 1

  if timings <= 0 { 1 } else { 1 + 2 * most_tries(timings - 1) }
}

proof fn halves_take_fewer_tries(early: Int, late: Int, whole: Int) {
  require 0 <= early < whole, 0 <= late < whole
  decreases whole

  claim most_tries(early) + most_tries(late) < most_tries(whole)

  if early < whole - 1 { halves_take_fewer_tries(early, early, whole - 1) }
  if late < whole - 1 { halves_take_fewer_tries(late, late, whole - 1) }
}
