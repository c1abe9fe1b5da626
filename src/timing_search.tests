import random
import ./grill { Patch }

fn resting(id: Int, rest_at: Int) -> Timing {
  Timing { id, start: Patch.all[id], finish: Patch.all[id], move_at: none, turn_at: none, rest_at }
}

// The soonest rests for steaks that may each be rested in any of these seconds.
fn rests(seconds: [List<Int>]) -> List<Int>? {
  choices = List.filled_by(seconds.size, id => seconds[id].map(at => resting(id, at)))
  soonest(choices).map(chosen => chosen.map(timing => Int(timing.rest_at)))
}

expect rests([]) == []
expect rests([[10], []]) is none
expect rests([[10, 14], [10, 14]]) == [10, 14]
expect rests([[14, 10], [18, 14, 10]]) == [10, 14]
expect rests([[10, 14], [10]]) == [14, 10]
expect rests([[10, 14], [10, 14], [10, 14]]) is none

test "three steaks that can't go together are found out, however loose the others are" {
  loose = List.filled_by(900, at => 100 + at)
  expect rests([loose, loose, [10, 14], [10, 14], [10, 14]]) is none
}

// Four steaks that each move to the patch of the one before. They all want one of their steps in
// the same `seconds`, and have a dozen of their own for each of the other two.
fn crowded(tight_step: Int, seconds: Int) -> Choices {
  List.filled_by(4, id => {
    options = List.filled_by(3, step => {
      if step == tight_step {
        List.filled_by(seconds, at => 100 * step + at)
      } else {
        List.filled_by(12, at => 100 * step + 20 * id + at)
      }
    })

    options[0].flat_map(move_at => {
      options[2].flat_map(rest_at => {
        options[1].map(turn_at => Timing {
          ..resting(id + 1, rest_at),
          finish: Patch.all[id],
          move_at,
          turn_at,
        })
      })
    })
  })
}

// A search that tries the other steps' seconds in turn would take hours.
test "the moves, the turns or the rests are found not to fit, however loose the other steps are" {
  (step, length) = each((0, 3), (1, 2), (2, 4))
  seconds = each(1..=3 * length + 2)
  expect (soonest(crowded(step, seconds)) is not none) == (seconds > 3 * length)
}

// Tries every combination, in the order that they're listed.
fn first_by_trial(choices: [List<Timing>], chosen: BookedTimings) -> BookedTimings? {
  timings = choices.get(chosen.size) else return chosen
  for timing in timings {
    if chosen.any(other => clash(timing, other)) { continue }
    if first_by_trial(choices, chosen + [timing]) is some(found) { return found }
  }

  none
}

fn random_timings(id: Int, edit rng: random.Rng) -> List<Timing> {
  finish = Patch.all[rng.below(5)]
  timings = List.filled_by(1 + rng.below(12), _ => {
    move_at = rng.below(40)
    rest_at = move_at + 5 + rng.below(12)
    Timing {
      ..resting(id, rest_at),
      finish,
      move_at: if finish == Patch.all[id] { none } else { move_at },
      turn_at: if rng.below(3) == 0 { none } else { move_at + 3 },
    }
  })

  timings.sorted_by(timing => (timing.move_at else 0, timing.rest_at, timing.turn_at else 0))
}

test "the search gives the same answer as trying every combination" (seed: Int) {
  var rng = random.new(seed)
  choices = List.filled_by(2 + rng.below(4), id => random_timings(id, edit rng))
  expected = first_by_trial(choices, [])
  expect soonest(choices) == expected
  expect soonest(choices.map(timings => timings.reversed())) == expected
}
