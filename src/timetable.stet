// Chooses a timing for each steak, so that no two clash. Five steaks can have thousands of timings
// each, which is far too many to try in every combination.
import ./needs { clash, needs_of }
import ./timings { Timing }

// For each steak, the timings that it may still be given.
pub type Choices = List<List<Timing>>

// One timing for each steak.
pub type Timetable = List<Timing>

// Of the timetables with no clash, returns the one with the soonest timing for the first steak,
// then for the second, and so on.
pub fn soonest(take choices: Choices) -> Timetable? {
  var best = try find(choices)
  for steak in 0..choices.size {
    loop {
      var sooner = copy choices
      sooner[steak].retain(timing => timing.is_sooner(best[steak]))
      best = find(sooner) else break
    }

    choices[steak] = [best[steak]]
  }

  best
}

// Returns any timetable with no clash. It tries the first choice for each steak, and if those
// clash, it splits one steak's choices in two and searches each half.
pub fn find(take choices: Choices) -> Timetable? {
  var dead_ends = List.filled(choices.size, 0), pending = [choices] + List<Choices>()
  while pending.pop() is some(next) {
    left = narrowed(next) catch stuck {
      dead_ends[stuck.steak] += 1
      dead_ends[stuck.rival] += 1
      continue
    }

    firsts = left.map(timings => timings[0])
    clashing = clashing_steaks(firsts)
    if clashing.is_empty() { return firsts }

    // Splitting a steak that's no trouble would lead to the same dead ends in both halves.
    steak = clashing.filter(at => left[at].size > 1).max_by(at => dead_ends[at]) else continue
    half = left[steak].size / 2
    var early = copy left, late = copy left
    early[steak].truncate(half)
    late[steak].remove_range(0, half)
    pending.push(late)
    pending.push(early)
  }

  none
}

fn clashing_steaks(timetable: [Timing]) -> List<Int> {
  steaks = List.filled_by(timetable.size, at => at)
  steaks.filter(at => steaks.any(other => other != at and clash(timetable[at], timetable[other])))
}

// The steak has no timing left that could go with its rival's.
data Stuck { steak: Int, rival: Int }

// Drops each timing that clashes with what another steak needs in any case, until there are none.
fn narrowed(take choices: Choices) -> Choices {
  if choices.find_where(timings => timings.is_empty()) is some(steak) {
    fail Stuck { steak, rival: steak }
  }

  loop {
    var has_dropped = false
    for rival in 0..choices.size {
      var certain = needs_of(choices[rival][0])
      for timing in choices[rival] { certain = certain.shared(needs_of(timing)) }
      for steak in 0..choices.size {
        if steak == rival { continue }
        had = choices[steak].size
        choices[steak].retain(timing => not needs_of(timing).clashes(certain))
        if choices[steak].is_empty() { fail Stuck { steak, rival } }
        if choices[steak].size < had { has_dropped = true }
      }
    }

    if not has_dropped { return choices }
  }
}
