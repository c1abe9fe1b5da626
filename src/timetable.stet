// Chooses a timing for each steak, so that no two clash. Five steaks can have thousands of timings
// each, which is far too many to try in every combination.
import ./needs { clash, needs_of, needs_of_all }
import ./timings { Timing }

part proofs/timetable

// For each steak, the timings that it may still be given.
pub type Choices = List<List<Timing>>

// One timing for each steak.
pub type Timetable = List<Timing>

// Whether the timetable gives each steak one of its choices, and no two of them clash.
pub spec fn is_answer(timetable: [Timing], choices: [List<Timing>]) -> Bool {
  timetable.size == choices.size
    and (every at in 0..choices.size { choices[at].has(timetable[at]) })
    and every a in 0..timetable.size {
      every b in 0..timetable.size { a == b or not clash(timetable[a], timetable[b]) }
    }
}

// Whether `other` is the same as the timetable up to this steak, and sooner for it.
pub spec fn beats_at(other: [Timing], timetable: [Timing], steak: Int) -> Bool {
  0 <= steak < min(other.size, timetable.size)
    and other[steak].is_sooner(timetable[steak])
    and every at in 0..steak { other[at] == timetable[at] }
}

// Of the timetables with no clash, returns the one with the soonest timing for the first steak,
// then for the second, and so on.
pub fn soonest(take choices: Choices) -> Timetable? {
  claim never panics
  claim terminates
  claim if result is some(best) { is_answer(best, old choices) }
  claim every other: Timetable {
    if is_answer(other, old choices) {
      result is some(best) and every steak in 0..best.size { not beats_at(other, best, steak) }
    }
  }

  var best = try find(choices)
  for steak in 0..choices.size {
    invariant every at in 0..steak { choices[at] == [best[at]] }
    invariant every other: Timetable {
      if is_answer(other, old choices) {
        every at in 0..steak { not beats_at(other, best, at) }
      }
    }

    spec before = best
    best = soonest_for(steak, choices, best)
    prove every at in 0..steak { best[at] == before[at] }
    choices[steak] = [best[steak]]
  }

  best
}

// Improves on a timetable until no other is sooner for this steak.
fn soonest_for(steak: Size, choices: Choices, take best: Timetable) -> Timetable {
  proved require steak < choices.size and is_answer(best, choices)

  claim is_answer(result, choices)
  claim every other: Timetable {
    if is_answer(other, choices) { not other[steak].is_sooner(result[steak]) }
  }

  loop {
    invariant is_answer(best, choices)
    decreases (
      (best[steak].move_at else -1) + 1,
      best[steak].rest_at,
      (best[steak].turn_at else -1) + 1,
    )

    var sooner = copy choices
    sooner[steak].retain(timing => timing.is_sooner(best[steak]))
    prove every other: Timetable {
      if is_answer(other, choices) and other[steak].is_sooner(best[steak]) {
        is_answer(other, sooner)
      }
    }

    best = find(sooner) else return best
  }
}

// Returns any timetable with no clash. It tries the first choice for each steak, and if those
// clash, it splits one steak's choices in two and searches each half.
pub fn find(choices: Choices) -> Timetable? {
  claim never panics
  claim terminates
  claim if result is some(found) { is_answer(found, choices) }
  claim if result is none {
    every other: Timetable { not is_answer(other, choices) }
  }

  // A steak is listed in `dead_ends` once for each time that the search has been stuck on it.
  var dead_ends = List<Int>(), pending: List<Choices> = [choices]
  while pending.pop() is some(next) {
    invariant every part in pending { is_within(part, choices) }
    invariant every other: Timetable {
      if is_answer(other, choices) {
        any part in pending { is_answer(other, part) }
      }
    }

    decreases pending.sum(part => most_tries(total(part)))

    spec size = total(next)
    left = narrowed(next) catch stuck {
      dead_ends.extend(stuck.steaks)
      continue
    }

    firsts = left.map(timings => timings[0])
    clashing = clashing_steaks(firsts)
    if clashing.is_empty() { return firsts }

    // Splitting a steak that's no trouble would lead to the same dead ends in both halves.
    splittable = clashing.filter(at => left[at].size > 1)
    steak = splittable.max_by(at => dead_ends.count(each => each == at)) else continue
    (early, late) = halves(left, steak)
    proof halves_take_fewer_tries(total(early), total(late), size)
    pending.push(late)
    pending.push(early)
  }

  none
}

fn clashing_steaks(timetable: [Timing]) -> List<Int> {
  claim every at in result { 0 <= at < timetable.size }
  claim every at in 0..timetable.size {
    result.has(at)
      == any other in 0..timetable.size { other != at and clash(timetable[at], timetable[other]) }
  }

  steaks = List.filled_by(timetable.size, at => at)
  steaks.filter(at => steaks.any(other => other != at and clash(timetable[at], timetable[other])))
}

fn halves(choices: Choices, steak: Size) -> (Choices, Choices) {
  proved require steak < choices.size and choices[steak].size > 1

  claim is_within(result.0, choices) and total(result.0) < total(choices)
  claim is_within(result.1, choices) and total(result.1) < total(choices)
  claim every other: Timetable {
    if is_answer(other, choices) { is_answer(other, result.0) or is_answer(other, result.1) }
  }

  timings = choices[steak]
  var early = copy choices, late = copy choices
  early[steak] = copy timings[..timings.size / 2]
  late[steak] = copy timings[timings.size / 2..]
  (early, late)
}

// The steaks have no timings left that could go together.
data Stuck { steaks: List<Int> }

// Drops each timing that clashes with what another steak needs in any case, until there are none.
fn narrowed(take choices: Choices) -> Choices {
  claim if succeeds {
    is_within(result, old choices) and total(result) <= total(old choices)
  }

  claim if succeeds {
    every timings in result { timings.size > 0 }
  }

  claim every other: Timetable {
    if is_answer(other, old choices) { succeeds and is_answer(other, result) }
  }

  if choices.any(timings => timings.is_empty()) { fail Stuck { steaks: [] } }
  loop {
    invariant is_narrowing(choices, old choices)
    decreases total(choices)

    spec before = total(choices)
    var has_dropped = false
    for rival in 0..choices.size {
      invariant is_narrowing(choices, old choices) and total(choices) + Int(has_dropped) <= before

      spec rivals = choices[rival]
      certain = needs_of_all(choices[rival])
      for steak in 0..choices.size {
        invariant is_narrowing(choices, old choices) and total(choices) + Int(has_dropped) <= before
        invariant choices[rival] == rivals

        if steak == rival { continue }
        kept = choices[steak].filter(timing => not needs_of(timing).clashes(certain))
        prove every other: Timetable {
          if is_answer(other, choices) { kept.has(other[steak]) }
        }

        if kept.is_empty() { fail Stuck { steaks: [rival, steak] } }
        if kept.size < choices[steak].size { has_dropped = true }
        choices[steak] = kept
      }
    }

    if not has_dropped { return choices }
  }
}
