// Why the search ends, and loses no answer on the way.
part of timetable

spec fn is_within(some_of: [List<Timing>], choices: [List<Timing>]) -> Bool {
  some_of.size == choices.size and every at in 0..choices.size {
    every timing in some_of[at] { choices[at].has(timing) }
  }
}

spec fn total(choices: [List<Timing>]) -> Int {
  claim result >= 0

  choices.sum(timings => timings.size)
}

// Whether what's left of the choices has a timing for each steak, and all the answers.
spec fn is_narrowing(left: [List<Timing>], choices: [List<Timing>]) -> Bool {
  is_within(left, choices)
    and total(left) <= total(choices)
    and (every timings in left { timings.size > 0 })
    and every other: Timetable {
      if is_answer(other, choices) { is_answer(other, left) }
    }
}

// A limit on the tries that it takes to search this many timings.
spec fn most_tries(timings: Int) -> Int {
  claim result >= 1

  if timings <= 0 { 1 } else { 1 + 2 * most_tries(timings - 1) }
}

proof fn halves_take_fewer_tries(early: Int, late: Int, whole: Int) {
  require 0 <= early < whole, 0 <= late < whole
  decreases whole

  claim most_tries(early) + most_tries(late) < most_tries(whole)

  if early < whole - 1 { halves_take_fewer_tries(early, early, whole - 1) }
  if late < whole - 1 { halves_take_fewer_tries(late, late, whole - 1) }
}
