// Chooses a timing for each steak, so that no two clash. Five steaks can have thousands of timings
// each, which is far too many to try in every combination.
import ./clashes { clash, clashes_with_step, footprint_of, shared_footprint }
import ./timings { StepKind, Timing, left_out }

part proofs/timing_search

// For each steak, the timings that it may still be given.
pub type Choices = List<List<Timing>>

// One timing for each booked steak, in number order. The player knows it as their schedule, but
// unlike a `Schedule`, it's listed by steak and not by step.
pub type BookedTimings = List<Timing>

// Whether the chosen timings give each steak one of its choices, and no two of them clash.
pub spec fn is_answer(chosen: [Timing], choices: [List<Timing>]) -> Bool {
  chosen.size == choices.size
    and (every at in 0..choices.size { choices[at].has(chosen[at]) })
    and every a in 0..chosen.size {
      every b in 0..chosen.size { a == b or not clash(chosen[a], chosen[b]) }
    }
}

// Whether `other` is the same as `chosen` up to this steak, and sooner for it.
pub spec fn beats_at(other: [Timing], chosen: [Timing], steak: Int) -> Bool {
  0 <= steak < min(other.size, chosen.size)
    and other[steak].is_sooner(chosen[steak])
    and every at in 0..steak { other[at] == chosen[at] }
}

// Of the answers, returns the one with the soonest timing for the first steak,
// then for the second, and so on.
pub fn soonest(take choices: Choices) -> BookedTimings? {
  proved require differ_only_in_seconds(choices)

  claim never panics
  claim terminates
  claim if result is some(best) { is_answer(best, old choices) }
  claim every other: BookedTimings {
    if is_answer(other, old choices) {
      result is some(best) and every steak in 0..best.size { not beats_at(other, best, steak) }
    }
  }

  var best = try find(choices)
  for steak in 0..choices.size {
    invariant every at in 0..steak { choices[at] == [best[at]] }
    invariant every other: BookedTimings {
      if is_answer(other, old choices) {
        every at in 0..steak { not beats_at(other, best, at) }
      }
    }

    spec before = best
    best = soonest_for(steak, choices, best)
    prove every at in 0..steak { best[at] == before[at] }
    choices[steak] = [best[steak]]
  }

  best
}

// Improves on an answer until no other is sooner for this steak.
fn soonest_for(steak: Size, choices: Choices, take best: BookedTimings) -> BookedTimings {
  proved require steak < choices.size
    and is_answer(best, choices)
    and differ_only_in_seconds(choices)

  claim is_answer(result, choices)
  claim every other: BookedTimings {
    if is_answer(other, choices) { not other[steak].is_sooner(result[steak]) }
  }

  loop {
    invariant is_answer(best, choices)
    decreases (
      best[steak].sort_key(:move) - left_out,
      best[steak].rest_at,
      best[steak].sort_key(:turn) - left_out,
    )

    var sooner = copy choices
    sooner[steak].retain(timing => timing.is_sooner(best[steak]))
    prove every other: BookedTimings {
      if is_answer(other, choices) and other[steak].is_sooner(best[steak]) {
        is_answer(other, sooner)
      }
    }

    best = find(sooner) else return best
  }
}

// Divides a steak's timings by whether they have this step by the second `by_second`.
data Split { steak: Size, step: StepKind, by_second: Int }

// Choices that are still to be searched, and the split that led to them.
data Branch { choices: Choices, split: Split? = none }

// Returns any answer. It tries the first choice for each steak, and if those
// clash, it splits one steak's choices in two and searches each half.
pub fn find(choices: Choices) -> BookedTimings? {
  proved require differ_only_in_seconds(choices)

  claim never panics
  claim terminates
  claim if result is some(found) { is_answer(found, choices) }
  claim if result is none {
    every other: BookedTimings { not is_answer(other, choices) }
  }

  // A split is listed in `dead_ends` once for each of its halves that the search has been stuck on.
  var dead_ends = List<Split>(), pending: List<Branch> = [Branch { choices }]
  while pending.pop() is some(next) {
    invariant every part in pending { is_within(part.choices, choices) }
    invariant every other: BookedTimings {
      if is_answer(other, choices) {
        any part in pending { is_answer(other, part.choices) }
      }
    }

    decreases pending.sum(part => most_tries(total(part.choices)))

    spec size = total(next.choices)
    left = narrowed(next.choices) catch _ {
      if next.split is some(split) { dead_ends.push(split) }
      continue
    }

    firsts = left.map(timings => timings[0])
    clashing = clashing_steaks(firsts)
    if clashing.is_empty() { return firsts }

    split = best_split(left, clashing, dead_ends) else {
      proof a_settled_clash_stays(left, firsts, clashing)
      continue
    }

    (early, late) = halves(left, split)
    proof halves_take_fewer_tries(total(early), total(late), size)
    pending.push(Branch { choices: late, split })
    pending.push(Branch { choices: early, split })
  }

  none
}

// Splitting on a step that's no trouble would lead to the same dead ends in both halves. So this
// prefers a step that clashes, and then the one with the most dead ends for the seconds that it
// spans.
fn best_split(choices: Choices, clashing: [Int], dead_ends: [Split]) -> Split? {
  proved require every steak in clashing { 0 <= steak < choices.size and choices[steak].size > 0 }

  claim if result is some(split) {
    split.divides(choices)
  } else {
    every steak in clashing {
      every step: StepKind { is_settled(choices[steak], step) }
    }
  }

  var best: Split? = none, most = (false, 0)
  for steak in clashing {
    for step in StepKind.all {
      (by_second, spread) = midpoint(choices[steak], step) else continue
      is_clashing = clashing.any(other => {
        other != steak and clashes_with_step(choices[other][0], choices[steak][0], step)
      })

      times_stuck = dead_ends.count(split => split.steak == steak and split.step == step)
      trouble = (is_clashing, 100 * (1 + times_stuck) / spread)
      if best is none or trouble > most {
        best = Split { steak, step, by_second }
        most = trouble
      }
    }
  }

  best
}

// Where to split the timings on this step, and how many seconds it spans, unless they all have it
// in the same second. Those that go without it are split off first.
fn midpoint(timings: [Timing], step: StepKind) -> (Int, Int)? {
  claim if result is some((second, spread)) {
    spread > 0 and is_between(timings, step, second)
  } else {
    is_settled(timings, step)
  }

  seconds = timings.filter_map(timing => timing.second_of(step))
  first = try seconds.min()
  last = try seconds.max()
  if timings.any(timing => timing.second_of(step) is none) { return (left_out, last - first + 1) }
  if first < last { ((first + last) / 2, last - first + 1) } else { none }
}

fn clashing_steaks(chosen: [Timing]) -> List<Int> {
  claim every at in result { 0 <= at < chosen.size }
  claim every at in 0..chosen.size {
    result.has(at)
      == any other in 0..chosen.size { other != at and clash(chosen[at], chosen[other]) }
  }

  steaks = List.filled_by(chosen.size, at => at)
  steaks.filter(at => steaks.any(other => other != at and clash(chosen[at], chosen[other])))
}

fn halves(choices: Choices, split: Split) -> (Choices, Choices) {
  proved require split.divides(choices)

  claim is_within(result.0, choices) and total(result.0) < total(choices)
  claim is_within(result.1, choices) and total(result.1) < total(choices)
  claim every other: BookedTimings {
    if is_answer(other, choices) { is_answer(other, result.0) or is_answer(other, result.1) }
  }

  timings = choices[split.steak]
  var early = copy choices, late = copy choices
  early[split.steak] = timings.filter(timing => is_by(timing, split.step, split.by_second))
  late[split.steak] = timings.filter(timing => not is_by(timing, split.step, split.by_second))
  (early, late)
}

fn is_by(timing: Timing, step: StepKind, second: Int) -> Bool { timing.sort_key(step) <= second }

// The steaks have no timings left that could go together.
data Stuck {}

// Drops each timing that clashes with what another steak takes up in any case, until there are
// none.
fn narrowed(take choices: Choices) -> Choices {
  claim if succeeds {
    is_within(result, old choices) and total(result) <= total(old choices)
  }

  claim if succeeds {
    every timings in result { timings.size > 0 }
  }

  claim every other: BookedTimings {
    if is_answer(other, old choices) { succeeds and is_answer(other, result) }
  }

  if choices.any(timings => timings.is_empty()) { fail Stuck {} }
  loop {
    invariant is_narrowing(choices, old choices)
    decreases total(choices)

    spec before = total(choices)
    var has_dropped = false
    for rival in 0..choices.size {
      invariant is_narrowing(choices, old choices) and total(choices) + Int(has_dropped) <= before

      spec rivals = choices[rival]
      certain = shared_footprint(choices[rival])
      for steak in 0..choices.size {
        invariant is_narrowing(choices, old choices) and total(choices) + Int(has_dropped) <= before
        invariant choices[rival] == rivals

        if steak == rival { continue }
        kept = choices[steak].filter(timing => not footprint_of(timing).overlaps(certain))
        prove every other: BookedTimings {
          if is_answer(other, choices) { kept.has(other[steak]) }
        }

        if kept.is_empty() { fail Stuck {} }
        if kept.size < choices[steak].size { has_dropped = true }
        choices[steak] = kept
      }
    }

    if not has_dropped { return choices }
  }
}
