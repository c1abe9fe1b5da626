// Whether two steaks' timings clash over the things that they compete for: the cook's hands and the
// patches.
import ./grill { Patch }
import ./kitchen { Action, seconds_for }
import ./orders { Second }
import ./timings { StepKind, Timing }
import ./workable { is_orderly, makes_way }

// The seconds from one to another, including both. `from` may be the later: see `Footprint.shared`.
data Span { from: Int, to: Int }

const no_span = Span { from: Int.max_value(), to: Int.min_value() }

fn Span.meets(self, other: Span) -> Bool { @from <= other.to and other.from <= @to }

fn Span.shared(self, other: Span) -> Span {
  Span { from: max(@from, other.from), to: min(@to, other.to) }
}

// When a timing takes up the hands, for its move, its turn and its rest, and when it takes up each
// patch.
pub type Footprint { hands: [Span; 3], patches: [Span; 5] }

pub fn footprint_of(timing: Timing) -> Footprint {
  var patches = [no_span; 5]
  patches[Int(timing.start)] = Span { from: 0, to: timing.move_at else timing.rest_at }
  if timing.move_at is some(at) {
    patches[Int(timing.finish)] = Span { from: at, to: timing.rest_at }
  }

  hands = [
    busy(timing.move_at, :move(timing.id, timing.finish)),
    busy(timing.turn_at, :turn(timing.id)),
    busy(timing.rest_at, :rest(timing.id)),
  ]
  Footprint { hands, patches }
}

fn busy(at: Second?, action: Action) -> Span {
  from = at else return no_span
  Span { from, to: from + seconds_for(action) - 1 }
}

pub fn Footprint.overlaps(self, other: Footprint) -> Bool {
  @hands.any(span => other.hands.any(others => span.meets(others)))
    or Patch.all.any(patch => @patches[Int(patch)].meets(other.patches[Int(patch)]))
}

// What's taken up whichever of the two is chosen. Two spans with a gap between them share one that
// runs backward. That isn't empty, since whatever covers the whole gap still meets them both.
fn Footprint.shared(self, other: Footprint) -> Footprint {
  claim every third: Footprint {
    if third.overlaps(result) { third.overlaps(self) and third.overlaps(other) }
  }

  var both = self
  for at in 0..3 { both.hands[at] = @hands[at].shared(other.hands[at]) }
  for at in 0..5 { both.patches[at] = @patches[at].shared(other.patches[at]) }
  both
}

// What's taken up whichever of the timings is chosen.
pub fn shared_footprint(timings: [Timing]) -> Footprint {
  proved require timings.size > 0

  claim every other: Footprint {
    if other.overlaps(result) {
      every timing in timings { other.overlaps(footprint_of(timing)) }
    }
  }

  var certain = footprint_of(timings[0])
  for timing in timings { certain = certain.shared(footprint_of(timing)) }

  certain
}

pub fn clash(a: Timing, b: Timing) -> Bool { footprint_of(a).overlaps(footprint_of(b)) }

// Whether `other` takes up the hands during this step of the timing, or a patch that the step takes
// or gives up.
pub fn clashes_with_step(other: Timing, timing: Timing, step: StepKind) -> Bool {
  mine = footprint_of(timing)
  theirs = footprint_of(other)
  start = Int(timing.start)
  finish = Int(timing.finish)
  theirs.hands.any(span => span.meets(mine.hands[Int(step)]))
    or (step == :move and mine.patches[start].meets(theirs.patches[start]))
    or (step != :turn and mine.patches[finish].meets(theirs.patches[finish]))
}

// Two steaks' timings clash just when one of them doesn't make way for the other.
pub proof fn a_clash_is_not_making_way(a: Timing, b: Timing) {
  require is_orderly(a, 0), is_orderly(b, 0), a.start != b.start

  claim clash(a, b) == not (makes_way(a, b) and makes_way(b, a))
}
